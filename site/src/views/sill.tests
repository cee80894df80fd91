import test_tabs { css, open_tab }

import ../page_helpers { finish_weeks }

with test_tabs

test "the window opens as far as it's set, but only at night" {
  tab = open_tab("/")
  tab.click("Wide")
  expect tab.count(css(".fanlights.wide")) == 1
  tab.click("To dawn")
  expect tab.count(css(".fanlights.shut")) == 1
}

test "a blind comes down in the pane behind its own plant" {
  tab = open_tab("/")
  tab.click(css(".label.thimble"))
  tab.click("Gauze")
  expect tab.count(css(`[transform="translate(600 62)"] > .blind.gauze`)) == 1
  expect tab.attribute(css(".foliage .potted.thimble"), "transform") == "translate(700 280)"
}

test "a rosette gains five leaves a week, which show how the week went" {
  tab = open_tab("/")
  expect tab.count(css(".sill .leaf[data-week]")) == 0
  finish_weeks(tab, 3)

  // With no shade, the third week's sun is too much for a Turncoat, and any sun is for a Thimble.
  expect tab.count(css(".potted.moonjar [data-week] .blade.plump")) == 15
  expect tab.count(css(".potted.turncoat .blade.scorched")) == 5
  expect tab.count(css(`.potted.turncoat [data-week="2"] .blade.scorched`)) == 5
  expect tab.count(css(".potted.thimble .blade.scorched")) == 15
}

test "carbon drifts to the plants only while their pores are open" {
  tab = open_tab("/")
  expect tab.count(css(".sill .drifting-carbon")) == 4
  tab.click("To dawn")
  tab.click("To dusk")
  expect tab.count(css(".sill .drifting-carbon")) == 0
}
