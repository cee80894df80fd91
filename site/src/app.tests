import test_tabs { css, open_tab, wait }

import ./page_helpers { give, text }

with test_tabs

test "README.md's first week goes as it says, if the clock is paused before dawn" {
  tab = open_tab("/")
  if each(false, true) {
    wait(1m)
    tab.click("Start over")
    tab.click("Start a new season")
  }

  wait(each(0s, 6s))
  tab.click("Pause")
  tab.type("Look back", "-10")
  tab.click("Try this week")
  expect tab.texts(css(".result > button"))[2..] == ["Tippler: Scorched", "Thimble: Scorched"]
  expect tab.texts(css(".result .tip")) == ["Give it more shade.", "Give it more shade."]
  give(tab, "tippler", ["Gauze"])
  give(tab, "thimble", ["Linen"])
  tab.click("Finish week")
  expect tab.texts(css(".verdict strong"))
    == ["Moonjar: Plump", "Turncoat: Plump", "Tippler: Plump", "Thimble: Plump"]
  tab.click(css(".label.moonjar"))
  expect text(tab, ".note")
    .ends_with("It stored 420 carbon by night and made 70 sugar, of the 49 that it needs.")
}

test "the page fits a phone, a tablet and a laptop" {
  tab = open_tab("/")
  tab.click("Finish week")
  for width in [340, 700, 1000, 1400] {
    tab.resize(width, 800)
    expect not tab.overflows_horizontally(css("html"))
  }
}

test "no run of clicks makes the page panic" {
  set_time_limit(120s)
  open_tab("/").run_random_steps(150)
}
