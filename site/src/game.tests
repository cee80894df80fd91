// Starting another season. The rest of the game is tested in game/.
import test_tabs { css, open_tab }

import ./page_helpers { finish_weeks, text }

with test_tabs

test "another season starts with new plants and the weeks in a new order" {
  tab = open_tab("/")
  first_weeks = tab.texts(css(".forecast li"))
  finish_weeks(tab, 12)
  expect text(tab, ".bulletin p").starts_with("The season is over. None flowered")
  tab.click(css(".week:nth-of-type(5)"))
  tab.click("Grow another season")
  tab.click("Start a new season")
  expect tab.count(css(".leaf[data-week]")) == 0 and tab.count(css(".faded")) == 0
  expect tab.is_visible("Week 1, night 2") and tab.is_visible("Pause")
  expect tab.texts(css(".forecast li")) != first_weeks
}

test "starting over in the middle of a season asks first" {
  tab = open_tab("/")
  tab.click("Finish week")
  tab.click("Start over")
  tab.click("Keep growing")
  expect tab.is_visible("Week 2, night 1")
  tab.click("Start over")
  tab.click("Start a new season")
  expect tab.is_visible("Week 1, night 2")
}

test "growing another season asks first, since it ends the finished plants" {
  tab = open_tab("/")
  finish_weeks(tab, 12)
  finished = tab.stored(:local, "windowsill")
  tab.click("Grow another season")
  expect tab.is_visible("These four plants and their records will be lost.")
  tab.click("Keep them")
  expect tab.is_visible("Season over") and tab.stored(:local, "windowsill") == finished
}
