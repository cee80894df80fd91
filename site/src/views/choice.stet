// A row of buttons, of which one is chosen.
pub view Choice<T: Equal + Owned + Copy>(
  name: Str,
  options: [T],
  chosen: T,
  on.choose: T,
  label: view(T),
) {
  <div class="segmented" role="group" aria-label={name}>
    for i, option in options key i {
      <button aria-pressed={option == chosen} on.click={on.choose(option)}>label(option)</button>
    }
  </div>
}
