import test_tabs { BrowserTab, css, open_tab, wait }

import ./page_helpers { finish_weeks, time }

with test_tabs

test "the clock runs from the start, pauses, and can go faster" {
  tab = open_tab("/")
  expect time(tab) == "22:00 Week 1, night 2"
  wait(1700ms)
  expect tab.count(css(".page.playing")) == 1
  tab.click("Pause")
  expect tab.count(css(".page.playing")) == 0
  wait(1m)
  expect time(tab) == "00:00 Week 1, night 2"
  tab.click("Fast")
  tab.click("Play")
  wait(1700ms)
  expect time(tab) == "10:00 Week 1, day 2"
}

test "the clock skips to dawn, to dusk and to the end of the week" {
  tab = open_tab("/")
  tab.click("To dawn")
  expect time(tab) == "06:00 Week 1, day 2"
  tab.click("To dusk")
  expect time(tab) == "18:00 Week 1, night 3"
  tab.click("Finish week")
  expect time(tab) == "18:00 Week 2, night 1"
}

test "a double click finishes one week, and a click a second later finishes another" {
  tab = open_tab("/")
  tab.click("Pause")
  tab.double_click("Finish week")
  expect time(tab) == "18:00 Week 2, night 1"
  expect tab.attribute(css(".verdicts"), "aria-label") == "How week 1 went"
  wait(1s)
  tab.click("Finish week")
  expect time(tab) == "18:00 Week 3, night 1"
}

test "the clock waits at the end of a week until it's started again" {
  tab = open_tab("/")
  wait(10m)
  expect time(tab) == "18:00 Week 2, night 1"
  tab.click("Play")
  wait(900ms)
  expect time(tab) == "19:00 Week 2, night 1"
}

test "the forecast and the sky follow the week" {
  tab = open_tab("/")
  finish_weeks(tab, 3)
  expect tab.texts(css(".forecast .past")) == ["Mild", "Mild", "Sunny"]
  expect tab.texts(css(".forecast [aria-current=true]")) == ["Rain"]
  expect tab.count(css(".sky.rainy")) == 1
}

test "the window opens as far as it's set, but only at night" {
  tab = open_tab("/")
  tab.click("Wide")
  expect tab.count(css(".fanlights.wide")) == 1
  tab.click("To dawn")
  expect tab.count(css(".fanlights.shut")) == 1
}

test "a rosette gains five leaves a week, which show how the week went" {
  tab = open_tab("/")
  expect tab.count(css(".sill .leaf[data-week]")) == 0
  finish_weeks(tab, 3)

  // With no shade, the third week's sun is too much for a Turncoat, and any sun is for a Thimble.
  expect tab.count(css(".potted.moonjar [data-week] .blade.plump")) == 15
  expect tab.count(css(".potted.turncoat .blade.scorched")) == 5
  expect tab.count(css(`.potted.turncoat [data-week="2"] .blade.scorched`)) == 5
  expect tab.count(css(".potted.thimble .blade.scorched")) == 15
}

test "carbon drifts to the plants only while their pores are open" {
  tab = open_tab("/")
  expect tab.count(css(".sill .breath")) == 4
  tab.click("To dawn")
  tab.click("To dusk")
  expect tab.count(css(".sill .breath")) == 0
}

test "the guide stops the clock, and explains every kind of leaf" {
  tab = open_tab("/")
  tab.click("How it works")
  wait(1m)
  expect tab.texts(css(".guide li strong"))
    == ["Plump", "Stunted", "Scorched", "Floppy", "Soggy", "Parched"]
  tab.press("f")
  tab.press("escape")
  expect tab.count(css(".guide")) == 0 and time(tab) == "22:00 Week 1, night 2"
}

test "the guide explains trials, and lists their key" {
  tab = open_tab("/")
  tab.click("How it works")
  expect tab.is_visible("Trying a week") and tab.has_text(css(".guide .keys"), "Try this week")
  expect tab.has_text(css(".guide .trials"), "You have 8 trials a season.")
}

test "the guide explains breaths, and lists their key" {
  tab = open_tab("/")
  tab.click("How it works")
  expect tab.is_visible("Breathing on a plant")
    and tab.has_text(css(".guide .keys"), "Breathe on it")
  expect tab.has_text(css(".guide .breaths"), "6 carbon, on top of what the window brings")
}

test "the keys do what the guide says" {
  tab = open_tab("/")
  tab.press("p")
  expect tab.is_visible("Play")
  tab.press("d")
  expect time(tab) == "06:00 Week 1, day 2"
  tab.press("f")
  expect time(tab) == "18:00 Week 2, night 1"
  for i, name in ["Moonjar", "Turncoat", "Tippler", "Thimble"] {
    tab.press("{i + 1}")
    expect tab.is_visible("Shade {name}") and tab.is_visible("The soil is dry.")
    tab.press("w")
    expect tab.is_visible("The soil is sodden.")
  }
}

test "the keys can't restart a season that's over" {
  tab = open_tab("/")
  finish_weeks(tab, 12)
  ended = tab.screen()
  for key in ["p", "d", "f", "t", "w", "b"] { tab.press(key) }
  wait(1m)
  expect tab.screen() == ended and time(tab) == "18:00 Season over"
}

test "the page fits a phone, a tablet and a laptop" {
  tab = open_tab("/")
  tab.click("Finish week")
  for width in [340, 700, 1000, 1400] {
    tab.resize(width, 800)
    expect not tab.overflows_horizontally(css("html"))
  }
}

test "an open trial fits them too, and comes into sight" {
  tab = open_tab("/")
  finish_weeks(tab, 8)
  for width in [340, 390, 700, 1000, 1400] {
    tab.resize(width, 800)
    tab.press("t")
    wait(100ms)
    expect not tab.overflows_horizontally(css("html"))
    expect not tab.overflows_horizontally(css(".result.turncoat"))
    expect 0.0 <= tab.bounding_box(css(".trial h2")).y < 600.0
    tab.click("Close trial")
  }
}

test "the words beside a breath's button move nothing as they change, and the keys still work" {
  tab = open_tab("/")
  tab.click("Pause")
  tab.resize(each(340, 390, 1000, 1400), 800)
  sizes = care_sizes(tab)
  tab.click("Breathe on it")
  expect tab.is_visible("A breath is on its way.") and care_sizes(tab) == sizes
  tab.press("p")
  wait(900ms)
  expect tab.is_visible("It's had one tonight.") and care_sizes(tab) == sizes
  tab.press("d")
  expect tab.is_visible("Only at night.") and care_sizes(tab) == sizes
}

fn care_sizes(tab: BrowserTab) -> List<F64> {
  [tab.bounding_box(css(".care")).height, tab.bounding_box(css(".care > :first-child")).width]
}
