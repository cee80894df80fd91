import test_tabs { css, open_tab, wait }

import ../page_helpers { time }

with test_tabs

test "the guide stops the clock, and explains every kind of leaf" {
  tab = open_tab("/")
  tab.click("How it works")
  wait(1m)
  expect tab.texts(css(".guide li strong"))
    == ["Plump", "Stunted", "Scorched", "Floppy", "Soggy", "Parched"]
  tab.press("f")
  tab.press("escape")
  expect tab.count(css(".guide")) == 0 and time(tab) == "22:00 Week 1, night 2"
}

test "the guide explains trials, and lists their key" {
  tab = open_tab("/")
  tab.click("How it works")
  expect tab.is_visible("Trying a week") and tab.has_text(css(".guide .keys"), "Try this week")
  expect tab.has_text(css(".guide .trials"), "You have 8 trials a season.")
}

test "the guide explains breaths, and lists their key" {
  tab = open_tab("/")
  tab.click("How it works")
  expect tab.is_visible("Breathing on a plant")
    and tab.has_text(css(".guide .keys"), "Breathe on it")
  expect tab.has_text(css(".guide .breaths"), "6 carbon, on top of what the window brings")
}
