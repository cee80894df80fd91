import test_tabs { css, open_tab }

import ../page_helpers { finish_weeks, give, paused_after, text }

with test_tabs

test "a new plant's record is empty, and its carbon adds up" {
  tab = open_tab("/")
  expect text(tab, ".note").starts_with("Each week grows five new leaves")
  expect tab.count(css(".week:disabled")) == 12
  expect text(tab, ".progress") == "0 plump weeks. 9 more, and it will flower."
  expect text(tab, ".ledger")
    == "80 carbon breathed in = 10 sugar × 6 + 0 toward the next + 20 in the store"
}

test "the record lists each week, and explains the latest" {
  tab = open_tab("/")
  tab.click("Finish week")
  expect text(tab, ".note")
    == "Week 1, mild. It stored 420 carbon by night and made 70 sugar, of the 49 that it needs."

  // A shut window gives 3 carbon an hour, which is 36 a night, or 6 sugar a day.
  tab.click("Shut")
  tab.click("Gauze")
  tab.click("Finish week")
  expect tab.texts(css(".week span")) == ["Plump", "Stunted"]
  expect text(tab, ".note")
    == "Week 2, mild. It made 42 sugar, of the 49 that it needs. Open the window wider."
  expect text(tab, ".progress") == "1 plump week. 8 more, and it will flower."
  expect text(tab, ".ledger").starts_with("672 carbon breathed in = 112 sugar")
}

test "a plump week's note names the carbon that it took by day" {
  tab = open_tab("/")
  tab.click(css(".label.tippler"))
  for button in ["Gauze", "Twice", "Finish week"] { tab.click(button) }
  expect text(tab, ".note")
    == "Week 1, mild. It stored 180 carbon by night, took 73 by day, and made 42 sugar, of the 28 that it needs."
}

test "a note names the carbon that was left over from earlier, before any tip" {
  tab = open_tab("/")
  finish_weeks(tab, 4)
  tab.click(css(".label.turncoat"))
  tab.click("4 times")
  tab.click("Finish week")
  expect text(tab, ".note")
    == "Week 5, mild. It took 209 carbon by day and 188 by night. That made 67 sugar, but long, weak leaves. It also used 5 carbon left over from earlier. Water it less."
  tab.click(css(".label.moonjar"))
  expect text(tab, ".note")
    == "Week 5, mild. It stored 404 carbon by night and made 72 sugar, of the 49 that it needs. It also used 28 carbon left over from earlier."
  tab.click(css(".week:nth-of-type(4)"))
  expect text(tab, ".note")
    == "Week 4, rain. It stored 336 carbon by night and made 51 sugar, of the 49 that it needs."
}

test "picking a week picks out its leaves, until it's pressed again or the plant changes" {
  tab = open_tab("/")
  finish_weeks(tab, 3)
  tab.click(css(".week:nth-of-type(2)"))
  expect text(tab, ".note").starts_with("Week 2, mild.")
  expect tab.count(css(".from-above .leaf:not(.faded)")) == 5
  expect tab.count(css(`.from-above [data-week="1"]:not(.faded)`)) == 5
  tab.click(css(".week:nth-of-type(2)"))
  expect tab.count(css(".faded")) == 0 and text(tab, ".note").starts_with("Week 3, sunny.")

  tab.click(css(".week:nth-of-type(1)"))
  tab.click(css(".label.thimble"))
  expect tab.count(css(".faded")) == 0 and text(tab, ".note").ends_with("Give it more shade.")
}

test "the record says when flowering is out of reach" {
  tab = open_tab("/")
  tab.click(css(".label.thimble"))
  finish_weeks(tab, 4)
  expect text(tab, ".progress") == "1 plump week. 8 more, and it will flower."
  tab.click("Finish week")
  expect text(tab, ".progress") == "1 plump week. It needed 9 to flower this season."
}

test "a week's note has its five gauges, and the controls that it ended with" {
  tab = open_tab("/")
  expect tab.count(css(".record .tallies, .record .settings")) == 0
  tab.click(css(".label.tippler"))
  tab.click("Finish week")
  expect tab.texts(css(".record .tallies dt"))
    == ["Sugar", "Burning light", "Thirsty hours", "Sodden hours", "Carbon by day"]
  first_week: List<Text> = [
    "42 needs 28",
    "84 scorched at 40",
    "0 parched at 36",
    "15 soggy at 100",
    "0 of 252 floppy at a third",
  ]
  expect tab.texts(css(".record .tallies dd")) == first_week
  expect tab.texts(css(".record .broken dt")) == ["Burning light"]

  // The limit is 60% of the way along each bar.
  for i, percent in [90, 100, 0, 9, 0] {
    style = tab.attribute(css(".record .tallies > :nth-child({i + 1})"), "style") else ""
    expect style.contains("--filled: {percent}%")
  }

  tab.click("4 times")
  tab.click("Finish week")
  tab.click("Linen")
  expect tab.texts(css(".record .tallies b"))[3..] == ["80", "314 of 422"]
  expect text(tab, ".settings") == "It ended with watering 4 times, shade None, window Ajar."

  tab.click(css(".week:nth-of-type(1)"))
  expect tab.texts(css(".record .tallies dd")) == first_week
  expect text(tab, ".settings") == "It ended with watering Once, shade None, window Ajar."
}

test "a scorched week's note says what shut the pores by night" {
  tab = paused_after(2)
  give(tab, "tippler", ["Twice"])
  tab.click("Finish week")
  expect text(tab, ".note")
    == "Week 3, sunny. The sun kept shining after its store ran out, and burned the tips. Its pores were shut by a turn to day breathing for 12 hours. Give it more shade."
}
