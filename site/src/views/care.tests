import test_tabs { BrowserTab, css, open_tab, wait }

import ../page_helpers { controls, finish_weeks, gauges, paused_after, text }

with test_tabs

test "watering and shade belong to one plant, and the window to all of them" {
  tab = open_tab("/")
  tab.click(css(".label.thimble"))
  tab.click("Twice")
  tab.click("Linen")
  tab.click("Wide")
  expect controls(tab) == ["Twice", "Linen", "Wide"]
  expect tab.texts(css(".care .sunlight, .care .fresh"))
    == ["It gets 35% of the sun.", "Up to 7 carbon an hour."]
  expect tab.count(css(".blind.linen")) == 1 and tab.count(css(".blind.bare")) == 3

  tab.click(css(".potted.turncoat .damp"))
  expect tab.is_visible("Shade Turncoat")
  expect controls(tab) == ["Once", "None", "Wide"]
}

test "the watering control says on which nights the chosen plant's can comes" {
  tab = open_tab("/")
  for (watering, words) in [
    ("Never", "The can doesn't come."),
    ("Once", "The can comes on night 1."),
    ("Twice", "The can comes on nights 1 and 5."),
    ("4 times", "The can comes on nights 1, 3, 5 and 7."),
  ] {
    tab.click(watering)
    expect tab.texts(css(".care .can")) == [words]
  }

  tab.click(css(".label.tippler"))
  expect tab.texts(css(".care .can")) == ["The can comes on night 1."]
}

test "watering by hand wets only the chosen pot" {
  tab = open_tab("/")
  tab.click("Finish week")
  expect tab.is_visible("The soil is dry.")
  tab.click("Water now")
  tab.click("Water now")
  expect tab.is_visible("The soil is sodden.")
  tab.click(css(".label.tippler"))
  expect tab.is_visible("The soil is dry.")
}

test "there's nothing to set once the season is over" {
  tab = open_tab("/")
  finish_weeks(tab, 12)
  expect ["Water now", "Gauze", "Wide", "Play", "Finish week"].all(name => tab.is_disabled(name))
}

fn store(tab: BrowserTab) -> Text { gauges(tab)[0] }

fn play_for(tab: BrowserTab, hours: Int) {
  tab.click("Play")
  wait(800ms * hours + 1ms)
  tab.click("Pause")
}

// The keys of the plants whose button is available. Moonjar is chosen afterward.
fn can_breathe_on(tab: BrowserTab) -> Text {
  var keys = ""
  for key in ["4", "3", "2", "1"] {
    tab.press(key)
    if not tab.is_disabled("Breathe on it") { keys = "{key}{keys}" }
  }

  keys
}

fn b_does_nothing(tab: BrowserTab) -> Bool {
  before = (tab.screen(), tab.stored(:local, "windowsill"))
  tab.press("b")
  (tab.screen(), tab.stored(:local, "windowsill")) == before
}

test "a breath arrives in the next hour, and counts as carbon of the night" {
  tab = paused_after(0)
  expect text(tab, ".breath-note") == "Once a night."
  tab.click("Breathe on it")
  expect text(tab, ".time strong") == "22:00" and store(tab) == "20 of 72"
  expect text(tab, ".breath-note") == "A breath is on its way."
  tab.click("To dawn")
  expect gauges(tab)[..2] == ["66 of 72", "66%"]
  expect text(tab, ".ledger").starts_with("126 carbon breathed in = 10 sugar")
  tab.press("2")
  expect text(tab, ".ledger").starts_with("96 carbon breathed in")

  tab.press("1")
  tab.click("Finish week")
  expect text(tab, ".record .week .plump:not(svg *)") == "Plump"
  expect tab.texts(css(".record .sugar b, .record .by_day b")) == ["71", "0 of 426"]
}

test "no number of presses, reloads or tabs gives a second breath" {
  tab = paused_after(0)
  tab.press("b")
  expect b_does_nothing(tab)
  tab.reload()
  expect b_does_nothing(tab)
  second = open_tab("/")
  expect text(second, ".breath-note") == "A breath is on its way." and b_does_nothing(second)

  tab.click("To dawn")
  expect store(tab) == "66 of 72" and text(tab, ".breath-note") == "Only at night."
  expect can_breathe_on(tab) == "" and b_does_nothing(tab)
  tab.click("To dusk")
  expect can_breathe_on(tab) == "1234" and can_breathe_on(second) == "1234"
}

test "a breath can be given in the last hour of the night" {
  tab = paused_after(0)
  play_for(tab, 7)
  expect text(tab, ".time strong") == "05:00" and store(tab) == "55 of 72"
  tab.click("Breathe on it")
  tab.click("To dawn")
  expect store(tab) == "66 of 72"
}

test "a breath comes on top of the window as it is when the hour passes" {
  tab = paused_after(0)
  tab.click("Breathe on it")
  tab.click("Shut")
  play_for(tab, 1)
  expect store(tab) == "29 of 72" and text(tab, ".breath-note") == "It's had one tonight."
  expect can_breathe_on(tab) == "234" and b_does_nothing(tab)
  tab.click("To dawn")
  expect store(tab) == "50 of 72"
}

test "a breath that's given between weeks belongs to the coming night" {
  (is_given, stored) = each((true, 42), (false, 36))
  tab = paused_after(1)
  tab.click("Shut")
  for key in ["2", "1"] {
    tab.press(key)
    if is_given { tab.click("Breathe on it") }
  }

  tab.click("To dawn")
  expect store(tab) == "{stored} of 72"
  tab.press("2")
  expect store(tab) == "{stored} of 48"
}

test "it takes all seven breaths to keep a shut-in Moonjar plump" {
  (nights, verdict, sugar) = each((7, "Plump", "49"), (6, "Stunted", "48"), (0, "Stunted", "42"))
  tab = paused_after(1)
  tab.click("Shut")
  tab.click("Gauze")
  for night in 0..7 {
    if night < nights { tab.click("Breathe on it") }
    tab.click("To dawn")
    tab.click("To dusk")
  }

  expect tab.texts(css(".verdict strong"))[0] == "Moonjar: {verdict}"
  expect text(tab, ".record .sugar b") == sugar
}

test "there are no breaths once the season is over, and a new one has all four" {
  tab = paused_after(0)
  tab.press("b")
  finish_weeks(tab, 12)
  expect text(tab, ".time strong") == "18:00" and text(tab, ".breath-note") == "The season is over."
  expect can_breathe_on(tab) == "" and b_does_nothing(tab)
  tab.click("Start over")
  tab.click("Start a new season")
  expect can_breathe_on(tab) == "1234"
}

test "the words beside a breath's button move nothing as they change, and the keys still work" {
  tab = open_tab("/")
  tab.click("Pause")
  tab.resize(each(340, 390, 1000, 1400), 800)
  sizes = care_sizes(tab)
  tab.click("Breathe on it")
  expect tab.is_visible("A breath is on its way.") and care_sizes(tab) == sizes
  tab.press("p")
  wait(900ms)
  expect tab.is_visible("It's had one tonight.") and care_sizes(tab) == sizes
  tab.press("d")
  expect tab.is_visible("Only at night.") and care_sizes(tab) == sizes
}

fn care_sizes(tab: BrowserTab) -> List<F64> {
  [tab.bounding_box(css(".care")).height, tab.bounding_box(css(".care > :first-child")).width]
}
