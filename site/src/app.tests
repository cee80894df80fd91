import test_tabs { css, open_tab }

with test_tabs

test "the page fits a phone, a tablet and a laptop" {
  tab = open_tab("/")
  tab.click("Finish week")
  for width in [340, 700, 1000, 1400] {
    tab.resize(width, 800)
    expect not tab.overflows_horizontally(css("html"))
  }
}

test "no run of clicks makes the page panic" {
  set_time_limit(120s)
  open_tab("/").run_random_steps(150)
}
