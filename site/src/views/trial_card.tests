import test_tabs { BrowserTab, css, open_tab, wait }

import ../page_helpers { finish_weeks, paused_after, text }

with test_tabs

fn verdicts(tab: BrowserTab) -> List<Text> { tab.texts(css(".result > button strong")) }

// Sugar, burning light, thirsty hours, sodden hours and carbon by day.
fn figures(tab: BrowserTab, plant: Str) -> List<Text> { tab.texts(css(".result.{plant} dd b")) }

fn out_of_date(tab: BrowserTab) -> List<Text> {
  names: List<Text> = ["moonjar", "turncoat", "tippler", "thimble"]
  names.filter(name => text(tab, ".result.{name} .mark") == "Out of date")
}

test "a trial stops the clock, and shows the week that the record then gets" {
  tab = open_tab("/")
  expect text(tab, ".trials-left") == "8 trials left" and not tab.is_visible("Reopen trial")
  real = text(tab, ".time, .labels, .record")
  tab.click("Try this week")
  wait(1m)
  expect text(tab, ".trial hgroup > *") == "How week 1 would end Tried from 22:00 on night 2."
  expect verdicts(tab) == ["Plump", "Plump", "Scorched", "Scorched"]
  expect tab.texts(css(".tippler .tip, .thimble .tip"))
    == ["Give it more shade.", "Give it more shade."]
  expect tab.count(css(".result .tip")) == 2 and text(tab, ".trials-left") == "7 trials left"
  expect text(tab, ".time strong") == "22:00" and text(tab, ".time, .labels, .record") == real

  wanted: List<(Text, List<Text>)> = [
    ("moonjar", ["70", "0", "0", "15", "0 of 420"]),
    ("turncoat", ["56", "35", "0", "15", "0 of 336"]),
    ("tippler", ["42", "84", "0", "15", "0 of 252"]),
    ("thimble", ["28", "161", "0", "15", "0 of 168"]),
  ]
  for (plant, tallies) in wanted { expect figures(tab, plant) == tallies }
  tab.click("Finish week")
  expect tab.count(css(".result")) == 0 and not tab.is_visible("Reopen trial")
  for (plant, tallies) in wanted {
    tab.click(css(".label.{plant}"))
    expect tab.texts(css(".record dd b")) == tallies
  }
}

test "a change of care marks only that plant's result, and putting it back undoes the mark" {
  tab = paused_after(0)
  tab.press("t")
  tab.click("Tippler: Scorched")
  tab.click("Gauze")
  expect out_of_date(tab) == ["tippler"] and verdicts(tab)[2] == "Scorched"
  expect text(tab, ".tippler .settings") == "Tried with watering Once, shade None, window Ajar."
  tab.click("None")
  expect out_of_date(tab).is_empty()
  tab.click("Try this week")
  expect text(tab, ".trials-left") == "7 trials left"

  tab.click("Gauze")
  tab.click(css(".label.thimble"))
  tab.click("Linen")
  tab.click("Try this week")
  expect verdicts(tab) == ["Plump", "Plump", "Plump", "Plump"] and out_of_date(tab).is_empty()
  expect figures(tab, "tippler")[1] == "18" and figures(tab, "thimble")[1] == "23"
  expect text(tab, ".thimble .settings") == "Tried with watering Once, shade Linen, window Ajar."
  expect text(tab, ".trials-left") == "6 trials left"
}

test "a trial outlasts time and a reload, but not an hour under another shade" {
  tab = paused_after(0)
  tab.click("Try this week")
  results = text(tab, ".result")
  tab.click("To dawn")
  tab.reload()
  tab.click("Reopen trial")
  expect text(tab, ".result") == results and out_of_date(tab).is_empty()
  expect text(open_tab("/"), ".trials-left") == "7 trials left"

  tab.click("Gauze")
  tab.click("To dusk")
  tab.click("None")
  tab.click("Close trial")
  expect tab.count(css(".result")) == 0
  tab.click("Reopen trial")
  expect out_of_date(tab) == ["moonjar"] and text(tab, ".trials-left") == "7 trials left"
}

test "a trial counts the can's visits that are still to come" {
  tab = paused_after(1)
  tab.click(css(".label.tippler"))
  tab.click("4 times")
  tab.click("Try this week")
  expect verdicts(tab)[2] == "Floppy" and figures(tab, "tippler")[3..] == ["80", "314 of 422"]
  expect tab.is_visible("The can comes on nights 1, 3, 5 and 7.")
}

test "changing the window marks all four results as out of date" {
  tab = paused_after(5)
  tab.click("Wide")
  tab.click("Try this week")
  expect verdicts(tab) == List.filled(4, Text("Scorched"))
  expect tab.texts(css(".result .sugar b")) == List.filled(4, Text("0"))
  expect tab.texts(css(".result .tip")) == List.filled(4, Text("Keep the frost out."))
  tab.click("Ajar")
  expect out_of_date(tab).size == 4
  tab.click("Try this week")
  expect verdicts(tab)[0] == "Plump" and figures(tab, "moonjar")[0] == "70"
}

test "watering by hand marks one plant's result, and the next trial counts it" {
  tab = paused_after(7)
  tab.click("Try this week")
  expect verdicts(tab)[0] == "Scorched" and figures(tab, "moonjar")[2] == "17"
  expect text(tab, ".moonjar .tip") == "Water it more."
  tab.click("Water now")
  expect out_of_date(tab) == ["moonjar"]
  tab.click("Try this week")
  expect verdicts(tab)[0] == "Scorched" and figures(tab, "moonjar")[1..4] == ["154", "0", "26"]
  expect text(tab, ".moonjar .tip") == "Give it more shade."
}

test "a trial says when a week would end a plant's chance, or bring it into flower" {
  tab = paused_after(8)
  tab.click("Try this week")
  expect verdicts(tab)[1] == "Scorched"
  expect text(tab, ".turncoat .prospect") == "This week would end its chance of flowering."
  expect tab.count(css(".moonjar .prospect, .tippler .prospect")) == 0

  finish_weeks(tab, 3)
  tab.click("Twice")
  tab.click("Gauze")
  tab.click("Try this week")
  expect verdicts(tab)[0] == "Plump" and tab.count(css(".flowers")) == 0
  expect text(tab, ".moonjar .prospect") == "This week would bring it into flower."
  tab.click("Finish week")
  tab.press("t")
  expect tab.count(css(".flowers.moonjar")) == 1 and tab.is_disabled("Try this week")
  expect tab.count(css(".result, .refusal")) == 0 and text(tab, ".trials-left") == "6 trials left"
}

const refusal = "No trial is left this season, so nothing new was tried."

test "a season has eight trials, and the eighth can still be read" {
  tab = paused_after(0)
  for i in 0..8 {
    tab.click(if i % 2 == 0 { "None" } else { "Gauze" })
    tab.click("Try this week")
  }

  eighth = figures(tab, "moonjar")
  tab.click("Close trial")
  tab.click("Try this week")
  expect text(tab, ".trials-left") == "0 trials left" and not tab.is_visible(refusal)
  expect figures(tab, "moonjar") == eighth

  tab.click("Close trial")
  tab.click("Linen")
  tab.click("Try this week")
  expect tab.is_visible(refusal) and out_of_date(tab) == ["moonjar"]
  expect figures(tab, "moonjar") == eighth and text(tab, ".moonjar .settings").contains("Gauze")

  tab.click("Finish week")
  expect not tab.is_visible(refusal)
  tab.click("Try this week")
  expect tab.is_visible(refusal) and tab.count(css(".result")) == 0

  tab.click("Start over")
  tab.click("Start a new season")
  expect text(tab, ".trials-left") == "8 trials left" and not tab.is_visible(refusal)
}

test "two tabs share one trial, but each opens it for itself" {
  (first, second) = (paused_after(0), open_tab("/"))
  first.click("Try this week")
  expect second.count(css(".result")) == 0
  second.click("Try this week")
  second.click("Gauze")
  expect text(first, ".trials-left") == "7 trials left" and out_of_date(first) == ["moonjar"]

  second.click("Finish week")
  second.click("Try this week")
  expect text(first, ".trials-left") == "6 trials left" and first.count(css(".result")) == 0
}

test "pressing Play closes the trial, which can be reopened for nothing" {
  tab = paused_after(0)
  tab.click("Try this week")
  expect tab.count(css(".in-trial")) == 1
  tab.click("Play")
  expect tab.count(css(".result, .in-trial")) == 0 and tab.is_visible("20 of 72")
  wait(801ms)
  expect tab.is_visible("25 of 72")

  tab.click("Reopen trial")
  wait(1m)
  expect text(tab, ".time strong") == "23:00" and text(tab, ".trials-left") == "7 trials left"
  expect verdicts(tab).size == 4 and out_of_date(tab).is_empty()
}

test "starting the clock by its key or the week's button closes a trial, but only in that tab" {
  (first, second) = (paused_after(1), open_tab("/"))
  first.click("Try this week")
  second.click("Reopen trial")
  if each(true, false) { first.press("p") } else { first.click("Start week 2") }
  expect first.count(css(".result, .in-trial")) == 0
  wait(801ms)
  expect text(second, ".time strong") == "19:00" and verdicts(second).size == 4
}

test "a breath marks one plant's result, and the next trial counts it while it's on its way" {
  tab = paused_after(0)
  tab.click("Try this week")
  tab.click("Breathe on it")
  expect out_of_date(tab) == ["moonjar"] and figures(tab, "moonjar")[0] == "70"
  tab.click("Try this week")
  tried = figures(tab, "moonjar")
  expect tried == ["71", "0", "0", "15", "0 of 426"]
    and text(tab, ".trials-left") == "6 trials left"
  expect tab.is_visible("A breath is on its way.")

  // A breath that's refused marks nothing, and nor does the arrival of the one that was counted.
  tab.press("b")
  tab.click("To dawn")
  tab.press("b")
  expect out_of_date(tab).is_empty() and figures(tab, "moonjar") == tried
  tab.click("Finish week")
  expect tab.texts(css(".record dd b")) == tried
}

test "an open trial comes into sight, and fits a phone, a tablet and a laptop" {
  tab = open_tab("/")
  finish_weeks(tab, 8)
  for width in [340, 390, 700, 1000, 1400] {
    tab.resize(width, 800)
    tab.press("t")
    wait(100ms)
    expect not tab.overflows_horizontally(css("html"))
    expect not tab.overflows_horizontally(css(".result.turncoat"))
    expect 0.0 <= tab.bounding_box(css(".trial h2")).y < 600.0
    tab.click("Close trial")
  }
}
