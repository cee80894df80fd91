import test_tabs { BrowserTab, css, open_tab, wait }

import ../page_helpers { finish_weeks, give, paused_after, text }

with test_tabs

fn bulletin(tab: BrowserTab) -> Text { text(tab, ".bulletin p") }

test "a week ends with a verdict on each plant, and the next week's weather" {
  tab = open_tab("/")
  expect bulletin(tab) == "This week: mild. Gentle sun, and cool, damp nights."
  expect tab.count(css(".verdict")) == 0
  finish_weeks(tab, 2)
  expect bulletin(tab).starts_with("Coming up: sunny.")
  expect tab.texts(css(".verdict strong"))
    == ["Moonjar: Plump", "Turncoat: Plump", "Tippler: Scorched", "Thimble: Scorched"]
  expect tab.texts(css(".verdict small"))
    == ["It made 70 sugar.", "It made 56 sugar.", "Give it more shade.", "Give it more shade."]

  tab.click(css(".verdict", text: "Thimble: ScorchedGive it more shade."))
  expect tab.is_visible("Shade Thimble")
  tab.click("Start week 3")
  wait(1s)
  expect tab.count(css(".verdict")) == 0 and bulletin(tab).starts_with("This week: sunny.")
}

test "a plant that got no water isn't told to have less, unless it was watered by hand" {
  by_hand = each(false, true)
  tab = open_tab("/")
  tab.click(css(".label.tippler"))
  tab.click("4 times")
  tab.click("Finish week")
  tab.click("Never")
  if by_hand { tab.click("Water now") }
  tab.click("Finish week")
  tip = if by_hand { "Water it less." } else { "It was still recovering." }
  expect tab.texts(css(".verdict"))[2] == "Tippler: Floppy {tip}"
  expect tab.texts(css(".note em")) == [tip]
}

test "a plant with no shade isn't told to have more light" {
  tab = open_tab("/")
  tab.click("Shut")
  tab.click("Linen")
  finish_weeks(tab, 3)

  // Following a week's advice doesn't change it.
  tab.click("None")
  expect tab.texts(css(".verdict"))[0] == "Moonjar: Stunted Give it more light."

  tab.click("Finish week")
  expect tab.texts(css(".verdict"))[0] == "Moonjar: Stunted Open the window wider."
  tab.click(css(".week:nth-of-type(3)"))
  expect tab.texts(css(".note em")) == ["Give it more light."]

  tab.click("Ajar")
  tab.click("Finish week")
  expect tab.texts(css(".verdict strong"))[0] == "Moonjar: Plump"
}

test "a plant that has the most water there is isn't told to have more" {
  tab = open_tab("/")
  tab.click("Never")
  finish_weeks(tab, 3)
  tab.click("4 times")
  tab.click("Finish week")
  expect tab.is_visible("The soil is sodden.")
  expect tab.texts(css(".verdict"))[0] == "Moonjar: Stunted It was still recovering."
}

test "after a dry wind, the advice offers only the water and the window that are left" {
  (watering, window, tip) = each(
    ("Once", "Wide", "More water, or less draft."),
    ("4 times", "Wide", "Keep the draft out."),
    ("Once", "Shut", "Give it more shade."),
  )
  tab = open_tab("/")
  tab.click("Twice")
  finish_weeks(tab, 8)
  tab.click("Wide")
  for _ in 0..12 { tab.press("d") }
  tab.click(watering)
  tab.click(window)
  tab.click("Finish week")
  expect tab.texts(css(".verdict"))[0] == "Moonjar: Scorched {tip}"
}

// Begins the frosty sixth week with the window wide, and then sets it for the rest.
fn after_frost(nights: Int, window: Str) -> BrowserTab {
  tab = open_tab("/")
  finish_weeks(tab, 5)
  tab.click("Wide")
  for _ in 0..2 * nights { tab.press("d") }
  tab.click(window)
  tab
}

test "only a window that's still wide is blamed for frost, in a trial and in the record" {
  (window, moonjar, tips) = each(
    ("Ajar", "Stunted", ["It was still recovering."] + List.filled(3, Text("Give it more shade."))),
    ("Wide", "Scorched", List.filled(4, Text("Keep the frost out."))),
  )
  tab = after_frost(3, window)
  tab.click("Try this week")
  expect tab.texts(css(".result .tip")) == tips
  tab.click("Finish week")
  expect tab.texts(css(".verdict strong"))
    == ["Moonjar: {moonjar}", "Turncoat: Scorched", "Tippler: Scorched", "Thimble: Scorched"]
  expect tab.texts(css(".verdict small")) == tips and tab.texts(css(".note em")) == [tips[0]]
  expect tab.texts(css(".record .sugar b")) == [if window == "Ajar" { "40" } else { "0" }]
}

test "a window that was shut against frost is blamed for the air that it kept out" {
  tab = after_frost(1, "Shut")
  tab.click("Try this week")
  expect tab.texts(css(".moonjar .tip")) == ["Open the window wider."]
  tab.click("Finish week")
  expect tab.texts(css(".verdict"))[0] == "Moonjar: Stunted Open the window wider."
  expect tab.texts(css(".record .sugar b")) == ["36"]
}

test "a plant flowers in its ninth plump week, with a bell for each" {
  tab = open_tab("/")
  tab.click(css(".label.thimble"))
  tab.click("Linen")
  tab.click("Twice")
  finish_weeks(tab, 8)
  expect tab.count(css(".flowers")) == 0
  tab.click("Finish week")
  expect tab.count(css(".flowers.thimble .bell")) == 9
  expect tab.is_visible("9 plump weeks. It's in flower.")

  // Left alone, Moonjar has 8 plump weeks, Turncoat 6 and Tippler 2.
  finish_weeks(tab, 3)
  expect bulletin(tab) == "The season is over. Thimble flowered, with 28 of 48 weeks plump."
}

test "a plump week that ends in thirst comes with a warning" {
  tab = open_tab("/")
  finish_weeks(tab, 10)
  expect tab.texts(css(".label.turncoat .doing")) == ["Thirsty"]
  expect tab.texts(css(".verdict"))[1] == "Turncoat: Plump But now it's thirsty."
}

test "the season's result names every plant that flowered" {
  tab = open_tab("/")
  tab.click("Twice")
  tab.click(css(".label.thimble"))
  tab.click("Linen")
  tab.click("Twice")
  finish_weeks(tab, 12)
  expect bulletin(tab).contains("Moonjar and Thimble flowered, with 30 of 48 weeks plump.")
  expect tab.count(css(".flowers.moonjar .bell")) == 10 and tab.count(css(".bell")) == 22
}

// Asking for a box moves this to Chromium, where a card that's covered can't be clicked.
test "the verdicts lie in front of the window" {
  tab = open_tab("/")
  tab.resize(1380, 860)
  tab.click("Finish week")
  expect tab.bounding_box(css(".verdicts")).y > tab.bounding_box(css(".sill")).y
  tab.click(css(".verdicts li:nth-child(3) .verdict"))
  expect tab.is_visible("Shade Tippler")
}

test "all four flower with the right care, and three if Tippler isn't watered more at the end" {
  (watering, result) = each(
    ("Twice", "All four flowered, with 41 of 48 weeks plump."),
    ("Once", "Moonjar, Turncoat and Thimble flowered, with 39 of 48 weeks plump."),
  )
  tab = paused_after(0)
  give(tab, "moonjar", ["Twice"])
  give(tab, "turncoat", ["Gauze"])
  give(tab, "tippler", ["Linen"])
  give(tab, "thimble", ["Twice", "Linen"])
  finish_weeks(tab, 10)
  give(tab, "turncoat", ["Twice", "Linen"])
  give(tab, "tippler", [watering])
  finish_weeks(tab, 2)
  expect bulletin(tab) == "The season is over. {result}"
}
