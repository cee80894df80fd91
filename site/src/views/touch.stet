// Tells a finger that's dragging sideways from one that's scrolling the page.

// How many pixels a finger can stray before Chromium decides whether it's scrolling the page.
const wobble = 15.0

// What a finger or a pen is doing. Until it has gone sideways, it may be starting a scroll.
pub type Touch = lifted | landed(x: F64, y: F64) | dragging

pub fn Touch.press(edit self, pointer: PointerEvent) {
  if pointer.touch or pointer.pen { self = :landed(pointer.x, pointer.y) }
}

pub fn Touch.move(edit self, pointer: PointerEvent) {
  if self is :landed(x, y) and (pointer.x - x).abs() > max(wobble, (pointer.y - y).abs()) {
    self = :dragging
  }
}
