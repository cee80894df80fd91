// When the clock runs, and what stops it. Its buttons are tested in views/clock.tests.
import random
import test_tabs { BrowserTab, css, open_blank_tab, open_tab, wait }

import ../page_helpers { Stop, controls, stop_by, time }

with test_tabs

test "the clock waits at the end of a week until it's started again" {
  tab = open_tab("/")
  wait(10m)
  expect time(tab) == "18:00 Week 2, night 1"
  tab.click("Play")
  wait(900ms)
  expect time(tab) == "19:00 Week 2, night 1"
}

test "two tabs share one garden, and its clock never runs double" {
  first = open_tab("/")
  wait(900ms)
  second = open_tab("/")
  second.click("Play")
  wait(8100ms)
  expect time(first) == "09:00 Week 1, day 2" and time(second) == time(first)

  first.click("Linen")
  second.click("Twice")
  expect controls(first) == ["Twice", "Linen", "Ajar"]
}

test "reopening a trial, or Play and then Pause, stops a clock that another tab started" {
  first = open_tab("/")
  for key in ["t", "p"] { first.press(key) }
  second = open_tab("/")
  second.click("Reopen trial")
  wait(2m)
  expect time(first) == "22:00 Week 1, night 2" and time(second) == time(first)
  expect first.is_visible("Play") and second.is_visible("Play")
  expect second.count(css(".result")) == 4

  first.click("Play")
  second.click("Play")
  second.click("Pause")
  wait(2m)
  expect time(first) == "22:00 Week 1, night 2" and first.is_visible("Play")
}

test "a breath that's refused in one tab doesn't stop the clock in another" {
  first = open_tab("/")
  first.press("b")
  open_tab("/").press("b")
  wait(1700ms)
  expect time(first) == "00:00 Week 1, night 2" and first.is_visible("36 of 72")
}

test "hiding a tab stops its clock until Play is pressed" {
  tab = open_tab("/")
  tab.hide()
  wait(2m)
  tab.show()
  wait(2m)
  expect time(tab) == "22:00 Week 1, night 2"
  tab.click("Play")
  wait(900ms)
  expect time(tab) == "23:00 Week 1, night 2"
}

fn open_hidden() -> BrowserTab {
  tab = open_blank_tab()
  tab.hide()
  tab.visit("/")
  tab
}

test "a first visit that opens hidden starts playing when it's first shown, and only then" {
  tab = open_hidden()
  wait(2m)
  tab.show()
  expect time(tab) == "22:00 Week 1, night 2" and tab.is_visible("Pause")
  tab.hide()
  tab.show()
  expect tab.is_visible("Play")
}

test "a first visit that opens hidden stays stopped if a garden is saved meanwhile, even unheard" {
  elsewhere = open_tab("/", browser: "another")
  elsewhere.click("Finish week")
  (text, shown) = each(
    (elsewhere.stored(:local, "windowsill"), "18:00 Week 2, night 1"),
    (some(Text("not a garden")), "22:00 Week 1, night 2"),
  )
  tab = open_hidden()
  tab.store(:local, "windowsill", text, is_heard: each(true, false))
  tab.show()
  wait(2m)
  expect time(tab) == shown and tab.stored(:local, "windowsill") == text
}

test "a tab that missed a stop neither starts by itself nor is stopped by it later" {
  tab = open_hidden()
  tab.store(:local, "windowsill.stops", "1", is_heard: false)
  tab.show()
  expect tab.is_visible("Play")
  tab.store(:local, "windowsill.stops", "2", is_heard: false)
  tab.click("Play")
  wait(900ms)
  expect time(tab) == "23:00 Week 1, night 2"
}

test "the clock starts and stops when its count of stops is damaged, or can't be saved" {
  (first, second) = (open_tab("/"), open_tab("/"))
  first.click("Pause")
  first.store(:local, "windowsill.stops", each("many", "9223372036854775807"))
  first.click("Play")
  stop_by(second, :guide)
  expect first.is_visible("Play")

  first.set_storage_full(true)
  first.click("Play")
  wait(900ms)
  first.click("Pause")
  wait(2s)
  expect time(first) == "23:00 Week 1, night 2"
}

test "a clock that's stopped in its first hour stays stopped, in every tab and in a new one" {
  (waiting, first, second) = (open_hidden(), open_tab("/"), open_tab("/"))
  stop_by(second, each(Stop.all))
  waiting.show()
  later = open_tab("/")
  wait(2s)
  for tab in [waiting, first, second, later] {
    expect time(tab) == "22:00 Week 1, night 2" and tab.is_visible("Play")
  }
}

test "an hour passes just when Play was pressed last, in a tab that has shown ever since" {
  set_time_limit(120s)
  tabs = [open_tab("/"), open_tab("/")]
  tabs[0].click("Pause")
  var rng = random.new(each(0..4)), hour = opening_hour
  var is_hidden = [false, false], playing: Int? = none
  for _ in 0..60 {
    which = rng.below(2)
    tab = tabs[which]
    if is_hidden[which] {
      tab.show()
      is_hidden[which] = false
    } else {
      match rng.below(8) {
        0..=3 => {
          tab.press("p")
          playing = if playing == which { none } else { which }
        }
        4 | 5 => {
          stop_by(tab, Stop.all[rng.below(Stop.all.size)])
          playing = none
        }
        else => {
          is_hidden[which] = rng.below(3) > 0
          if is_hidden[which] { tab.hide() } else { tab.reload() }
          if playing == which { playing = none }
        }
      }
    }

    wait(801ms)
    if playing is not none { hour += 1 }
    for i, shown in tabs {
      if is_hidden[i] { continue }
      expect time(shown) == "{calendar.clock_text(hour)} Week 1, {calendar.day_text(hour)}"
      expect shown.is_visible("Pause") == (playing == i)
    }
  }
}
