import test_tabs { css, open_tab }

import ../page_helpers { finish_weeks }

with test_tabs

test "the forecast and the sky follow the week" {
  tab = open_tab("/")
  finish_weeks(tab, 3)
  expect tab.texts(css(".forecast .past")) == ["Mild", "Mild", "Sunny"]
  expect tab.texts(css(".forecast [aria-current=true]")) == ["Rain"]
  expect tab.count(css(".sky.rainy")) == 1
}
