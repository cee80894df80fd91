import test_tabs { css, open_tab }

with test_tabs

test "the labels show each plant's pores, store and weeks" {
  tab = open_tab("/")
  tab.click(css(".label.tippler"))
  tab.click("4 times")
  tab.click("Finish week")
  expect tab.texts(css(".label .doing"))
    == ["Pores shut", "Pores shut", "Day breathing", "Pores shut"]
  expect tab.attribute(css(".label.moonjar .weeks"), "aria-label") == "1 plump week"
  expect tab.count(css(".label.tippler .weeks .floppy")) == 1
  expect tab.count(css(".label.tippler .weeks .to-come")) == 11

  // Twelve hours at five an hour is 60 of a Moonjar's 72, and more than a Thimble can hold.
  tab.click("To dawn")
  expect tab.attribute(css(".label.moonjar .store span"), "style") == "width: 83%;"
  expect tab.attribute(css(".label.thimble .store span"), "style") == "width: 100%;"
}
