import test_tabs { BrowserTab, css, open_tab }

with test_tabs

fn chosen(tab: BrowserTab) -> List<Text> { tab.texts(css(".care [aria-pressed=true]")) }

test "watering and shade belong to one plant, and the window to all of them" {
  tab = open_tab("/")
  tab.click(css(".label.thimble"))
  tab.click("Twice")
  tab.click("Linen")
  tab.click("Wide")
  expect chosen(tab) == ["Twice", "Linen", "Wide"]
  expect tab.texts(css(".care .sunlight, .care .fresh"))
    == ["It gets 35% of the sun.", "Up to 7 carbon an hour."]
  expect tab.count(css(".blind.linen")) == 1 and tab.count(css(".blind.bare")) == 3

  tab.click(css(".potted.turncoat .damp"))
  expect tab.is_visible("Shade Turncoat")
  expect chosen(tab) == ["Once", "None", "Wide"]
}

test "the watering control says on which nights the chosen plant's can comes" {
  tab = open_tab("/")
  for (watering, words) in [
    ("Never", "The can doesn't come."),
    ("Once", "The can comes on night 1."),
    ("Twice", "The can comes on nights 1 and 5."),
    ("4 times", "The can comes on nights 1, 3, 5 and 7."),
  ] {
    tab.click(watering)
    expect tab.texts(css(".care .can")) == [words]
  }

  tab.click(css(".label.tippler"))
  expect tab.texts(css(".care .can")) == ["The can comes on night 1."]
}

test "watering by hand wets only the chosen pot" {
  tab = open_tab("/")
  tab.click("Finish week")
  expect tab.is_visible("The soil is dry.")
  tab.click("Water now")
  tab.click("Water now")
  expect tab.is_visible("The soil is sodden.")
  tab.click(css(".label.tippler"))
  expect tab.is_visible("The soil is dry.")
}

test "the labels show each plant's pores, store and weeks" {
  tab = open_tab("/")
  tab.click(css(".label.tippler"))
  tab.click("4 times")
  tab.click("Finish week")
  expect tab.texts(css(".label .doing"))
    == ["Pores shut", "Pores shut", "Day breathing", "Pores shut"]
  expect tab.attribute(css(".label.moonjar .weeks"), "aria-label") == "1 plump week"
  expect tab.count(css(".label.tippler .weeks .floppy")) == 1
  expect tab.count(css(".label.tippler .weeks .to-come")) == 11

  // Twelve hours at five an hour is 60 of a Moonjar's 72, and more than a Thimble can hold.
  tab.click("To dawn")
  expect tab.attribute(css(".label.moonjar .store span"), "style") == "width: 83%;"
  expect tab.attribute(css(".label.thimble .store span"), "style") == "width: 100%;"
}

test "there's nothing to set once the season is over" {
  tab = open_tab("/")
  for _ in 0..12 { tab.click("Finish week") }
  expect ["Water now", "Gauze", "Wide", "Play", "Finish week"].all(name => tab.is_disabled(name))
}

test "a blind comes down in the pane behind its own plant" {
  tab = open_tab("/")
  tab.click(css(".label.thimble"))
  tab.click("Gauze")
  expect tab.count(css(`[transform="translate(600 62)"] > .blind.gauze`)) == 1
  expect tab.attribute(css(".foliage .potted.thimble"), "transform") == "translate(700 280)"
}
