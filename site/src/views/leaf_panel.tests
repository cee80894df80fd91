import test_tabs { css, open_tab, wait }

import ../page_helpers { caption, finish_weeks, gauges, paused_after, text }

with test_tabs

// The clock has to be running slowly.
fn watch(hours: Int) { wait(800ms * hours + 1ms) }

test "the cutaway has a place for each unit that a store can hold" {
  tab = open_tab("/")
  for (name, places) in [("moonjar", 72), ("turncoat", 48), ("tippler", 36), ("thimble", 24)] {
    tab.click(css(".label.{name}"))
    expect tab.count(css(".acid .dot")) == places
  }
}

test "a Moonjar fills through the night, and empties into sugar by day" {
  // The first night stored 60, which made 10 sugar. Four hours of the second have gone.
  tab = open_tab("/")
  expect gauges(tab)[0] == "20 of 72" and gauges(tab)[2] == "10, needs 49"
  expect tab.count(css(".acid .filled")) == 20 and tab.count(css(".ray")) == 0
  expect tab.count(css(".pore.open .inward")) == 6
  expect tab.is_visible("21:00 to 22:00 · 16°C, damp air")
  expect caption(tab)
    == "Its pores are open in the dark. It stored 5 carbon as acid, for 3 drops of water."

  // The morning's light is 2, 4, 6 and 7. That frees 19 carbon, for 3 sugar and 1 over.
  tab.click("To dawn")
  watch(4)
  expect gauges(tab)[0] == "41 of 72" and gauges(tab)[2] == "13, needs 49"
  expect tab.count(css(".acid .filled")) == 41 and tab.count(css(".ring .filled")) == 1
  expect tab.count(css(".ray.used")) == 7 and tab.count(css(".ring .sugar")) == 1
  expect tab.count(css(".pore.open")) == 0
  expect caption(tab)
    == "Its pores are shut against the day. Light took 7 carbon from the store, and finished 1 sugar."
}

test "a Thimble is full long before dawn, and burning by noon" {
  tab = open_tab("/")
  tab.click(css(".label.thimble"))
  tab.click("To dawn")
  expect caption(tab) == "The store is full, so open pores gain nothing, and cost 3 drops of water."
  expect tab.count(css(".pore.open")) == 2 and tab.count(css(".inward")) == 0

  // The store has 5 left for the fifth hour's 8 rays, and it can bear the other 3. It can't bear 8.
  watch(5)
  expect tab.count(css(".ray.used")) == 5 and tab.count(css(".ray.burning")) == 0
  watch(1)
  expect gauges(tab)[0] == "0 of 24"
  expect tab.count(css(".ray")) == 8 and tab.count(css(".ray.burning")) == 5
  expect caption(tab).ends_with("The store is empty, and the sun is burning it.")
}

test "a well-watered Tippler rests by night and breathes by day" {
  tab = open_tab("/")
  tab.click(css(".label.tippler"))
  tab.click("4 times")
  tab.click("Finish week")
  expect caption(tab).starts_with(
    "With water to spare, it breathes by day, which cost 6 drops. Light took 2 carbon from the air"
  )
  tab.click("To dawn")
  expect caption(tab) == "With water to spare, it stores nothing, and waits to breathe by day."
  expect gauges(tab)[0] == "0 of 36"
}

test "the water gauge and the leaf's water line fall together" {
  tab = open_tab("/")
  tab.click("Never")
  finish_weeks(tab, 4)
  expect gauges(tab)[1] == "0%" and caption(tab).starts_with("It's too thirsty")
  expect tab.attribute(css(".cutaway .water"), "y") == "216"

  // Empty leaves draw 20 drops in the first hour, and 19 in the next two, while losing 1 in each.
  tab.click("Water now")
  tab.click("Play")
  watch(3)
  expect gauges(tab)[1] == "5%"
  expect tab.attribute(css(".cutaway .water"), "y") == "208"
}

test "the hour that empties a store in strong sun says that the rest of the light burned" {
  tab = open_tab("/")
  tab.click(css(".label.thimble"))
  finish_weeks(tab, 2)
  tab.click("To dawn")
  tab.click("Play")

  // A sunny morning's 2, 5, 7 and 8 leave only 2 of the 24 for the next hour's 10.
  watch(5)
  expect tab.count(css(".ray.burning")) == 5
  expect caption(tab).contains("Light took 2 carbon") and caption(tab).ends_with("The rest burned.")
}

test "each gauge's bar is filled as far as its figure says" {
  tab = open_tab("/")
  expect gauges(tab) == ["20 of 72", "63%", "10, needs 49"]
  for i, percent in [27, 63, 20] {
    style = tab.attribute(css(".gauges > :nth-child({i + 1})"), "style") else ""
    expect style.contains("--filled: {percent}%")
  }
}

test "the caption mentions a breath in its own hour only, also when looking back" {
  tab = open_tab("/")
  tab.click("Breathe on it")
  expect not caption(tab).contains("breath")
  watch(1)
  told = "Its pores are open in the dark. It stored 11 carbon as acid, for 3 drops of water."
    + " Your breath brought 6 of that carbon."
  expect caption(tab) == told

  tab.click("To dawn")
  tab.reload()
  tab.type("Look back", "-7")
  expect tab.is_visible("22:00 to 23:00 · 16°C, damp air")
  expect caption(tab) == told and gauges(tab)[0] == "31 of 72"
  tab.type("Look back", "-6")
  expect caption(tab)
    == "Its pores are open in the dark. It stored 5 carbon as acid, for 3 drops of water."
}

test "the caption says how much of a breath a nearly full store had room for" {
  // A Tippler holds 36. It has 20, and the window brings 5 an hour.
  (hours, ending) = each(
    (1, "Your breath brought 6 of that carbon."),
    (2, "Only 1 of your breath's 6 would fit."),
    (3, "There was no room for your breath."),
    (4, "There was no room for your breath."),
  )
  tab = open_tab("/")
  tab.press("3")
  watch(hours)
  tab.press("b")
  watch(1)
  expect caption(tab).ends_with(ending) and gauges(tab)[0] == "36 of 36"
}

test "the caption says when shut pores kept a breath out, in a trial and then for real" {
  tab = open_tab("/")
  finish_weeks(tab, 5)
  for button in ["Wide", "Breathe on it", "Try this week"] { tab.click(button) }
  told = "The air is too cold, so its pores stay shut. Your breath couldn't get in."
  tab.type("Hour of the trial", "0")
  expect caption(tab) == told
  tab.click("Play")
  watch(1)
  expect caption(tab) == told and gauges(tab)[0] == "0 of 72"
}

test "a dry wind through a wide window shuts every plant's pores, and the caption says why" {
  tab = paused_after(8)
  tab.click("Wide")
  tab.click("To dawn")
  expect tab.texts(css(".label .doing")) == List.filled(4, Text("Air too dry"))
  expect text(tab, ".air") == "05:00 to 06:00 · 14°C, very dry air"
  expect caption(tab) == "The air is too dry to risk on this much water, so its pores stay shut."
}
