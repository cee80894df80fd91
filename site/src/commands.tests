import test_tabs { open_tab, wait }

import ./page_helpers { finish_weeks, paused_after, time }

with test_tabs

test "the keys do what the guide says" {
  tab = open_tab("/")
  tab.press("p")
  expect tab.is_visible("Play")
  tab.press("d")
  expect time(tab) == "06:00 Week 1, day 2"
  tab.press("f")
  expect time(tab) == "18:00 Week 2, night 1"
  for i, name in ["Moonjar", "Turncoat", "Tippler", "Thimble"] {
    tab.press("{i + 1}")
    expect tab.is_visible("Shade {name}") and tab.is_visible("The soil is dry.")
    tab.press("w")
    expect tab.is_visible("The soil is sodden.")
  }
}

test "the keys can't restart a season that's over" {
  tab = open_tab("/")
  finish_weeks(tab, 12)
  ended = tab.screen()
  for key in ["p", "d", "f", "t", "w", "b"] { tab.press(key) }
  wait(1m)
  expect tab.screen() == ended and time(tab) == "18:00 Season over"
}

test "a key that's held down finishes only one week" {
  tab = paused_after(0)
  tab.key_down("f")
  for _ in 0..3 { tab.key_repeat("f") }
  tab.key_up("f")
  expect time(tab) == "18:00 Week 2, night 1"
}
