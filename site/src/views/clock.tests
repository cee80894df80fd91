import test_tabs { BrowserTab, css, open_tab, wait }

import ../page_helpers { caption, paused_after, time }

with test_tabs

test "the clock runs from the start, pauses, and can go faster" {
  tab = open_tab("/")
  expect time(tab) == "22:00 Week 1, night 2"
  wait(1700ms)
  expect tab.count(css(".page.playing")) == 1
  tab.click("Pause")
  expect tab.count(css(".page.playing")) == 0
  wait(1m)
  expect time(tab) == "00:00 Week 1, night 2"
  tab.click("Fast")
  tab.click("Play")
  wait(1700ms)
  expect time(tab) == "10:00 Week 1, day 2"
}

test "the clock skips to dawn, to dusk and to the end of the week" {
  tab = open_tab("/")
  tab.click("To dawn")
  expect time(tab) == "06:00 Week 1, day 2"
  tab.click("To dusk")
  expect time(tab) == "18:00 Week 1, night 3"
  tab.click("Finish week")
  expect time(tab) == "18:00 Week 2, night 1"
}

test "a double click finishes one week, and a click a second later finishes another" {
  tab = open_tab("/")
  tab.click("Pause")
  tab.double_click("Finish week")
  expect time(tab) == "18:00 Week 2, night 1"
  expect tab.attribute(css(".verdicts"), "aria-label") == "How week 1 went"
  wait(1s)
  tab.click("Finish week")
  expect time(tab) == "18:00 Week 3, night 1"
}

test "both clicks of a double click on the way to dawn count" {
  tab = paused_after(0)
  expect tab.is_visible("The soil is damp.")
  tab.double_click(css(".twilight"))
  expect time(tab) == "18:00 Week 1, night 3" and tab.is_visible("The soil is dry.")
  expect caption(tab)
    == "Its pores are shut against the day. The store is empty, but it can bear this light."
}

fn weeks_ended(tab: BrowserTab) -> Int { tab.count(css(".forecast .past")) }

// What a person may mean as one press.
type Burst = double_click | double_tap | slow_double_tap | triple_tap

fn press_in_a_burst(tab: BrowserTab, target: Str, burst: Burst) {
  if burst == :double_click { return tab.double_click(target) }
  for _ in 0..(if burst == :triple_tap { 3 } else { 2 }) {
    tab.tap(target)
    wait(if burst == :double_tap { 100ms } else { 450ms })
  }
}

test "no burst of presses on any of the clock's buttons ends more than one week" {
  (burst, is_nearly_over) = (each(Burst.all), each(false, true))
  tab = open_tab("/")
  tab.click("Pause")
  for place in 1..=tab.count(css(".clock > button")) {
    if is_nearly_over {
      while not tab.is_visible("Week {weeks_ended(tab) + 1}, day 7") { tab.press("d") }
    }

    before = weeks_ended(tab)
    press_in_a_burst(tab, css(".clock > button:nth-of-type({place})"), burst)
    expect weeks_ended(tab) <= before + 1
    wait(1s)
  }
}

type Press = click | tap | burst(Burst) | enter | shortcut

fn press_finish(tab: BrowserTab, press: Press) {
  match press {
    :click => tab.click("Finish week")
    :tap => tab.tap("Finish week")
    :burst(burst) => press_in_a_burst(tab, "Finish week", burst)
    :enter => tab.press_in("Finish week", "enter")
    :shortcut => tab.press("f")
  }
}

test "presses a second apart each finish one week, and keys do so however quick they are" {
  presses: List<Press> = [
    :click, :tap, :burst(:double_click), :burst(:double_tap), :enter, :shortcut,
  ]
  first = each(presses)
  tab = open_tab("/")
  tab.click("Pause")
  for i, second in presses {
    wait(1s)
    press_finish(tab, first)
    if second is not (:enter | :shortcut) { wait(1s) }
    press_finish(tab, second)
    expect weeks_ended(tab) == 2 * (i + 1)
  }
}
