// Steps and questions that the page's tests share.
import test_tabs { BrowserTab, css, open_tab }

// A new page, with its clock paused at once and then this many weeks finished.
pub fn paused_after(weeks: Int) -> BrowserTab {
  tab = open_tab("/")
  tab.click("Pause")
  finish_weeks(tab, weeks)
  tab
}

pub fn finish_weeks(tab: BrowserTab, weeks: Int) {
  for _ in 0..weeks { tab.click("Finish week") }
}

// Chooses a plant, and presses each of these buttons for it.
pub fn give(tab: BrowserTab, plant: Str, buttons: [Str]) {
  tab.click(css(".label.{plant}"))
  for button in buttons { tab.click(button) }
}

// The words of all that matches, with a space between one element's and the next's.
pub fn text(tab: BrowserTab, selector: Str) -> Text { tab.texts(css(selector)).join(" ") }

pub fn time(tab: BrowserTab) -> Text { text(tab, ".time > *") }
pub fn caption(tab: BrowserTab) -> Text { text(tab, ".leaf-panel figcaption") }

// The store, the water and the week's sugar, as they're shown under the cutaway.
pub fn gauges(tab: BrowserTab) -> List<Text> { tab.texts(css(".gauges dd")) }

// The chosen plant's watering and shade, and the window.
pub fn controls(tab: BrowserTab) -> List<Text> { tab.texts(css(".care [aria-pressed=true]")) }

// The ways to stop the clock that change no plant.
pub type Stop = pause | guide | start_over | look_back | trial

pub fn stop_by(tab: BrowserTab, stop: Stop) {
  match stop {
    :pause => {
      if tab.is_visible("Play") { tab.click("Play") }
      tab.click("Pause")
    }
    :guide => {
      tab.click("How it works")
      tab.press("escape")
    }
    :start_over => {
      tab.click("Start over")
      tab.click("Keep growing")
    }
    :look_back => tab.type("Look back", if tab.value("Look back") == "-1" { "-2" } else { "-1" })
    :trial => {
      tab.click("Try this week")
      tab.click("Close trial")
    }
  }
}
