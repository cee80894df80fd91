import json
import random
import test_tabs { BrowserTab, css, open_blank_tab, open_tab, wait }

import ./page_helpers { controls, finish_weeks, gauges, paused_after, text, time }

with test_tabs

test "a reload keeps the plants, their care and the hour, with the clock stopped" {
  tab = open_tab("/")
  tab.click("Gauze")
  tab.click("Wide")
  tab.click("Finish week")
  tab.click("Play")
  wait(2500ms)
  tab.click("Pause")
  before = tab.screen()
  tab.click("Play")
  tab.reload()
  wait(1m)
  expect time(tab) == "21:00 Week 2, night 1"
  expect tab.screen() == before
}

test "two tabs share one garden, and its clock never runs double" {
  first = open_tab("/")
  wait(900ms)
  second = open_tab("/")
  second.click("Play")
  wait(8100ms)
  expect time(first) == "09:00 Week 1, day 2" and time(second) == time(first)

  first.click("Linen")
  second.click("Twice")
  expect controls(first) == ["Twice", "Linen", "Ajar"]
}

test "reopening a trial, or Play and then Pause, stops a clock that another tab started" {
  first = open_tab("/")
  for key in ["t", "p"] { first.press(key) }
  second = open_tab("/")
  second.click("Reopen trial")
  wait(2m)
  expect time(first) == "22:00 Week 1, night 2" and time(second) == time(first)
  expect first.is_visible("Play") and second.is_visible("Play")
  expect second.count(css(".result")) == 4

  first.click("Play")
  second.click("Play")
  second.click("Pause")
  wait(2m)
  expect time(first) == "22:00 Week 1, night 2" and first.is_visible("Play")
}

test "hiding a tab stops its clock until Play is pressed" {
  tab = open_tab("/")
  tab.hide()
  wait(2m)
  tab.show()
  wait(2m)
  expect time(tab) == "22:00 Week 1, night 2"
  tab.click("Play")
  wait(900ms)
  expect time(tab) == "23:00 Week 1, night 2"
}

fn open_hidden() -> BrowserTab {
  tab = open_blank_tab()
  tab.hide()
  tab.visit("/")
  tab
}

test "a first visit that opens hidden starts playing when it's first shown, and only then" {
  tab = open_hidden()
  wait(2m)
  tab.show()
  expect time(tab) == "22:00 Week 1, night 2" and tab.is_visible("Pause")
  tab.hide()
  tab.show()
  expect tab.is_visible("Play")
}

test "but not if a garden has been saved meanwhile, even one that it hasn't heard of" {
  elsewhere = open_tab("/", browser: "another")
  elsewhere.click("Finish week")
  (text, shown) = each(
    (elsewhere.stored(:local, "windowsill"), "18:00 Week 2, night 1"),
    (some(Text("not a garden")), "22:00 Week 1, night 2"),
  )
  tab = open_hidden()
  tab.store(:local, "windowsill", text, is_heard: each(true, false))
  tab.show()
  wait(2m)
  expect time(tab) == shown and tab.stored(:local, "windowsill") == text
}

test "a tab that missed a stop neither starts by itself nor is stopped by it later" {
  tab = open_hidden()
  tab.store(:local, "windowsill.stops", "1", is_heard: false)
  tab.show()
  expect tab.is_visible("Play")
  tab.store(:local, "windowsill.stops", "2", is_heard: false)
  tab.click("Play")
  wait(900ms)
  expect time(tab) == "23:00 Week 1, night 2"
}

test "the clock starts and stops when its count is damaged, or can't be saved" {
  (first, second) = (open_tab("/"), open_tab("/"))
  first.click("Pause")
  first.store(:local, "windowsill.stops", each("many", "9223372036854775807"))
  first.click("Play")
  stop_by(second, :guide)
  expect first.is_visible("Play")

  first.set_storage_full(true)
  first.click("Play")
  wait(900ms)
  first.click("Pause")
  wait(2s)
  expect time(first) == "23:00 Week 1, night 2"
}

// The ways to stop the clock that change no plant.
type Stop = pause | guide | start_over | look_back | trial

fn stop_by(tab: BrowserTab, stop: Stop) {
  match stop {
    :pause => {
      if tab.is_visible("Play") { tab.click("Play") }
      tab.click("Pause")
    }
    :guide => {
      tab.click("How it works")
      tab.press("escape")
    }
    :start_over => {
      tab.click("Start over")
      tab.click("Keep growing")
    }
    :look_back => tab.type("Look back", if tab.value("Look back") == "-1" { "-2" } else { "-1" })
    :trial => {
      tab.click("Try this week")
      tab.click("Close trial")
    }
  }
}

test "a clock that's stopped in its first hour stays stopped, in every tab and in a new one" {
  (waiting, first, second) = (open_hidden(), open_tab("/"), open_tab("/"))
  stop_by(second, each(Stop.all))
  waiting.show()
  later = open_tab("/")
  wait(2s)
  for tab in [waiting, first, second, later] {
    expect time(tab) == "22:00 Week 1, night 2" and tab.is_visible("Play")
  }
}

test "an hour passes just when Play was pressed last, in a tab that has shown ever since" {
  set_time_limit(120s)
  tabs = [open_tab("/"), open_tab("/")]
  tabs[0].click("Pause")
  var rng = random.new(each(0..4)), hour = opening_hour
  var is_hidden = [false, false], playing: Int? = none
  for _ in 0..60 {
    which = rng.below(2)
    tab = tabs[which]
    if is_hidden[which] {
      tab.show()
      is_hidden[which] = false
    } else {
      match rng.below(8) {
        0..=3 => {
          tab.press("p")
          playing = if playing == which { none } else { which }
        }
        4 | 5 => {
          stop_by(tab, Stop.all[rng.below(Stop.all.size)])
          playing = none
        }
        else => {
          is_hidden[which] = rng.below(3) > 0
          if is_hidden[which] { tab.hide() } else { tab.reload() }
          if playing == which { playing = none }
        }
      }
    }

    wait(801ms)
    if playing is not none { hour += 1 }
    for i, shown in tabs {
      if is_hidden[i] { continue }
      expect time(shown) == "{calendar.clock_text(hour)} Week 1, {calendar.day_text(hour)}"
      expect shown.is_visible("Pause") == (playing == i)
    }
  }
}

// Clicks `first`, and then `second` in a tab that's behind, as one that was frozen would be.
fn click_unaware(tab: BrowserTab, first: Str, second: Str) {
  before = tab.stored(:local, "windowsill")
  tab.click(first)
  after = tab.stored(:local, "windowsill")
  tab.store(:local, "windowsill", before)
  tab.store(:local, "windowsill", after, is_heard: false)
  tab.click(second)
}

test "choosing the watering doesn't undo a shade that another tab has just chosen" {
  tab = open_tab("/")
  tab.click("Finish week")
  click_unaware(tab, "Linen", "Twice")
  expect controls(tab) == ["Twice", "Linen", "Ajar"]
}

test "a tab that's behind does to the garden just what one that's up to date would" {
  buttons = ["Twice", "Linen", "Wide", "Water now", "Finish week"]
  (first, second) = (each(buttons), each(buttons))
  (behind, current) = (open_tab("/"), open_tab("/", browser: "another"))
  behind.click("Finish week")
  current.click("Finish week")
  click_unaware(behind, first, second)
  current.click(first)
  current.click(second)
  expect behind.stored(:local, "windowsill") == current.stored(:local, "windowsill")
}

test "a tab that's behind can't give a second breath, or one by day" {
  tab = open_tab("/")
  tab.click("Finish week")
  before = tab.stored(:local, "windowsill")
  for key in each("b", "bp", "d").chars { tab.press("{key}") }
  wait(900ms)
  after = tab.stored(:local, "windowsill")
  tab.store(:local, "windowsill", before)
  tab.store(:local, "windowsill", after, is_heard: false)
  tab.click("Breathe on it")
  expect tab.stored(:local, "windowsill") == after and after != before
}

test "a breath that's refused in one tab doesn't stop the clock in another" {
  first = open_tab("/")
  first.press("b")
  open_tab("/").press("b")
  wait(1700ms)
  expect time(first) == "00:00 Week 1, night 2" and first.is_visible("36 of 72")
}

test "a tab that's behind neither pays twice for a trial nor misses a change to it" {
  (first, second, stale) = each(
    ("Try this week", "Try this week", 0),
    ("Try this week", "Linen", 1),
    ("Try this week", "Water now", 1),
    ("Try this week", "Breathe on it", 1),
    ("Breathe on it", "Try this week", 0),
    ("Try this week", "Wide", 4),
    ("Linen", "Try this week", 0),
    ("Finish week", "Try this week", 0),
  )
  tab = open_tab("/")
  tab.click("Finish week")
  click_unaware(tab, first, second)
  tab.reload()
  tab.click("Reopen trial")
  expect tab.is_visible("7 trials left") and tab.count(css(".stale")) == stale
}

test "a tab that's behind copes with finding a shorter trial than the one that it's showing" {
  tab = open_tab("/")
  tab.click("Try this week")
  longer = tab.stored(:local, "windowsill")
  for button in ["To dawn", "Linen", "Try this week"] { tab.click(button) }
  shorter = tab.stored(:local, "windowsill")
  tab.store(:local, "windowsill", longer)
  tab.type("Hour of the trial", "139")
  tab.store(:local, "windowsill", shorter, is_heard: false)
  tab.click(each("Twice", "Water now", "To dawn"))
  expect tab.is_visible("132 hours tried") and gauges(tab)[0] == "72 of 72"
}

test "a tab that's looking back copes with a new season from another" {
  first = open_tab("/")
  first.click("Finish week")
  first.type("Look back", "-47")
  second = open_tab("/")
  second.click("Start over")
  second.click("Start a new season")
  expect first.count(css(".acid .filled")) == 20
}

test "a saved garden that breaks a rule is refused" {
  tab = open_tab("/")
  tab.click("To dawn")
  honest = tab.stored(:local, "windowsill") else panic("nothing was saved")

  // The Moonjar has breathed 120 carbon, holds 60 and has made 10 sugar.
  (true_text, false_text) = each(
    (`"breathed":120,"acid":60`, `"breathed":133,"acid":73`),
    (`"breathed":120`, `"breathed":59`),
    (`"acid":60,"loose":0,"reserve"`, `"acid":500,"loose":0,"reserve"`),
    (`"hour":36`, `"hour":3`),
    ("{honest}", "not a garden"),
  )
  expect honest.contains(true_text)
  tab.store(:local, "windowsill", honest.replace(true_text, false_text))
  tab.reload()
  expect time(tab) == "22:00 Week 1, night 2"
}

test "a saved garden is refused if its latest hour disagrees with the plant" {
  tab = open_tab("/")
  tab.click("To dawn")
  honest = tab.stored(:local, "windowsill") else panic("nothing was saved")

  // The Moonjar's latest reading comes just before the second pot.
  (moonjar, some(others)) = honest.cut_text(`,{"plant"`) else panic("there's one pot")
  latest = moonjar.find_last('{') else panic("there's no reading")
  acid = each(60, 59, 500)
  forged = moonjar[..latest] + moonjar[latest..].replace(`"acid":60`, "\"acid\":{acid}")
  tab.store(:local, "windowsill", forged + `,{"plant"` + others)
  tab.reload()

  // A new season opens with 20 in the store.
  shown = if acid == 60 { 60 } else { 20 }
  expect gauges(tab)[0] == "{shown} of 72"
  expect tab.texts(css(".ledger"))[0].ends_with(" {shown} in the store")
}

const unreadable_notice =
  "Your saved garden couldn't be read. If you play on, this one takes its place."

test "a saved garden that can't be read isn't replaced behind the gardener's back" {
  tab = open_tab("/")
  finish_weeks(tab, 3)
  honest = tab.stored(:local, "windowsill") else panic("nothing was saved")
  damaged = honest.replace(`"ajar"`, `"agape"`)
  tab.store(:local, "windowsill", damaged)
  tab.reload()
  wait(1m)
  expect tab.stored(:local, "windowsill") == damaged and tab.is_visible(unreadable_notice)

  tab.click("To dawn")
  expect time(tab) == "06:00 Week 1, day 2" and not tab.is_visible(unreadable_notice)
  expect tab.stored(:local, "windowsill.unread") == damaged
}

test "nor is it replaced by stopping the clock" {
  tab = open_blank_tab()
  tab.store(:local, "windowsill", "not a garden")
  tab.visit("/")
  stop_by(tab, each(Stop.pause, Stop.guide, Stop.start_over, Stop.look_back))
  expect tab.stored(:local, "windowsill") == "not a garden" and tab.is_visible(unreadable_notice)
}

test "opening the page changes no save, and it either shows it or says why not" {
  tab = open_tab("/")
  tab.click("To dawn")
  honest = tab.stored(:local, "windowsill") else panic("nothing was saved")
  cut = honest.size * each(0..6) / 6
  text = each(honest, honest[..cut], honest[..cut] + "7" + honest[cut + 1..])
  tab.store(:local, "windowsill", text)
  tab.reload()
  wait(2s)
  expect tab.stored(:local, "windowsill") == text
  is_readable = json.try_decode<Garden>(text) is not none
  expect tab.is_visible(unreadable_notice) == not is_readable
  expect time(tab) == (if is_readable { "06:00 Week 1, day 2" } else { "22:00 Week 1, night 2" })
}

test "a garden that was saved before weeks remembered their care still opens" {
  tab = open_tab("/")
  tab.click("Finish week")
  before = tab.screen()
  settings = "It ended with watering Once, shade None, window Ajar.\n"
  older = (tab.stored(:local, "windowsill") else panic("nothing was saved"))
    .replace(`,"controls":{"watering":"weekly","shade":"bare","vent":"ajar"}`, "")
    .replace(`,"controls":null`, "")
    .replace(`,"was_watered_by_hand":false`, "")
  expect not older.contains("controls") and not older.contains("by_hand")
  tab.store(:local, "windowsill", older)
  tab.reload()

  // All that's missing is the line about the controls, which aren't known.
  expect tab.screen() == before.replace(settings, "") and before.contains(settings)
}

test "the garden goes on growing when the browser can't save it" {
  tab = open_tab("/")
  tab.set_storage_full(true)
  tab.click("To dawn")
  tab.click("To dusk")
  expect time(tab) == "18:00 Week 1, night 3"
}

test "a reload forgets the pace and the chosen plant" {
  tab = paused_after(0)
  tab.click("Fast")
  tab.click(css(".label.tippler"))
  tab.click("Play")
  wait(161ms)
  tab.click("Pause")
  tab.reload()
  expect time(tab) == "23:00 Week 1, night 2" and tab.is_visible("Play")
  expect text(tab, ".clock [aria-pressed=true]") == "Slow" and tab.is_visible("Shade Moonjar")
}
