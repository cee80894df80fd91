// Tabs that share one garden, even when one has fallen behind.
import test_tabs { BrowserTab, css, open_tab, wait }

import ../page_helpers { controls, gauges, text }

with test_tabs

// Clicks `first`, and then `second` in a tab that's behind, as one that was frozen would be.
fn click_unaware(tab: BrowserTab, first: Str, second: Str) {
  before = tab.stored(:local, "windowsill")
  tab.click(first)
  after = tab.stored(:local, "windowsill")
  tab.store(:local, "windowsill", before)
  tab.store(:local, "windowsill", after, is_heard: false)
  tab.click(second)
}

test "choosing the watering doesn't undo a shade that another tab has just chosen" {
  tab = open_tab("/")
  tab.click("Finish week")
  click_unaware(tab, "Linen", "Twice")
  expect controls(tab) == ["Twice", "Linen", "Ajar"]
}

test "a tab that's behind does to the garden just what one that's up to date would" {
  buttons = ["Twice", "Linen", "Wide", "Water now", "Finish week"]
  (first, second) = (each(buttons), each(buttons))
  (behind, current) = (open_tab("/"), open_tab("/", browser: "another"))
  behind.click("Finish week")
  current.click("Finish week")
  click_unaware(behind, first, second)
  current.click(first)
  current.click(second)
  expect behind.stored(:local, "windowsill") == current.stored(:local, "windowsill")
}

test "a tab that's behind can't give a second breath, or one by day" {
  tab = open_tab("/")
  tab.click("Finish week")
  before = tab.stored(:local, "windowsill")
  for key in each("b", "bp", "d").chars { tab.press("{key}") }
  wait(900ms)
  after = tab.stored(:local, "windowsill")
  tab.store(:local, "windowsill", before)
  tab.store(:local, "windowsill", after, is_heard: false)
  tab.click("Breathe on it")
  expect tab.stored(:local, "windowsill") == after and after != before
}

test "a tab that's behind neither pays twice for a trial nor misses a change to it" {
  (first, second, stale) = each(
    ("Try this week", "Try this week", 0),
    ("Try this week", "Linen", 1),
    ("Try this week", "Water now", 1),
    ("Try this week", "Breathe on it", 1),
    ("Breathe on it", "Try this week", 0),
    ("Try this week", "Wide", 4),
    ("Linen", "Try this week", 0),
    ("Finish week", "Try this week", 0),
  )
  tab = open_tab("/")
  tab.click("Finish week")
  click_unaware(tab, first, second)
  tab.reload()
  tab.click("Reopen trial")
  expect tab.is_visible("7 trials left") and tab.count(css(".stale")) == stale
}

test "a tab that's behind copes with finding a shorter trial than the one that it's showing" {
  tab = open_tab("/")
  tab.click("Try this week")
  longer = tab.stored(:local, "windowsill")
  for button in ["To dawn", "Linen", "Try this week"] { tab.click(button) }
  shorter = tab.stored(:local, "windowsill")
  tab.store(:local, "windowsill", longer)
  tab.type("Hour of the trial", "139")
  tab.store(:local, "windowsill", shorter, is_heard: false)
  tab.click(each("Twice", "Water now", "To dawn"))
  expect tab.is_visible("132 hours tried") and gauges(tab)[0] == "72 of 72"
}

test "a tab that's looking back copes with a new season from another" {
  first = open_tab("/")
  first.click("Finish week")
  first.type("Look back", "-47")
  second = open_tab("/")
  second.click("Start over")
  second.click("Start a new season")
  expect first.count(css(".acid .filled")) == 20
}

test "a tab that's at the end of a trial copes with a shorter one from another" {
  first = open_tab("/")
  first.click("Try this week")
  first.type("Hour of the trial", "139")
  second = open_tab("/")
  second.click("Play")
  wait(800ms * 139 + 1ms)
  second.click("Gauze")
  second.click("Try this week")
  expect first.is_visible("1 hour tried") and text(first, ".air").contains("17:00 to 18:00")
}
