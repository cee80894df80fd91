import json
import test_tabs { BoundingBox, BrowserTab, css, open_blank_tab, open_tab, wait }

import ../page_helpers { finish_weeks, gauges, paused_after, text, time }
import ../rules/garden { Garden, first_forecast }

with test_tabs

fn bar_height(tab: BrowserTab, hour: Int) -> Text? {
  tab.attribute(css(".rhythm g:nth-of-type({hour + 1}) .acid-bar"), "height")
}

test "the chart shows a Moonjar's first night and day" {
  tab = open_tab("/")
  expect tab.count(css(".acid-bar")) == 28
  expect tab.count(css(".rhythm rect.night")) == 16 and tab.count(css(".rhythm rect.open")) == 16
  expect tab.count(css(".rhythm circle.made")) == 10
  expect tab.texts(css(".rhythm .tick")) == ["Dusk", "Dawn", "Dusk"]

  // A full store of 72 would be 90 high, and these are 5, 60 and 0.
  expect [bar_height(tab, 0), bar_height(tab, 11), bar_height(tab, 23)] == ["6", "75", "0"]

  // In its first hour it had 450 drops, lost 3 and drew 11, which leaves it 45.8% full.
  expect (tab.attribute(css(".reserve"), "points") else "").starts_with("205,48.8 215,")
}

test "the chart marks burning hours, and the reserve at which a plant switches" {
  tab = open_tab("/")
  expect tab.count(css(".rhythm rect.glare")) == 0
    and not tab.is_visible("Day breathing above here")

  // A Tippler's 36 run out at noon, and it can't bear the 8, 8, 7 and 6 that follow.
  tab.click(css(".label.tippler"))
  expect tab.count(css(".rhythm rect.glare")) == 4 and tab.is_visible("Day breathing above here")
}

test "looking back stops the clock and rewinds the leaf, until time moves on" {
  tab = open_tab("/")
  tab.type("Look back", "-16")
  wait(5s)
  expect tab.texts(css(".time strong")) == ["22:00"]
  expect tab.texts(css(".air")) == ["05:00 to 06:00 · 16°C, damp air"]
  expect tab.count(css(".acid .filled")) == 60
  expect gauges(tab)[2] == "0, needs 49"
  tab.click("Back to now")
  expect tab.count(css(".acid .filled")) == 20

  tab.type("Look back", "-3")
  tab.click("To dawn")
  expect not tab.is_visible("Back to now") and tab.value("Look back") == "0"
}

test "looking back goes no further than the season's first hour" {
  tab = open_tab("/")
  tab.type("Look back", "-47")
  expect tab.texts(css(".air"))[0].starts_with("18:00 to 19:00")
  expect tab.count(css(".acid .filled")) == 5
}

test "a saved garden with no hours yet has nothing to look back at" {
  tab = open_tab("/")
  tab.store(:local, "windowsill", json.encode(Garden(first_forecast)))
  tab.reload()
  tab.type("Look back", "-5")
  expect tab.value("Look back") == "0" and tab.count(css(".acid-bar")) == 0
}

test "the chart's lines stand at a Turncoat's 20% and 75%" {
  tab = open_tab("/")
  tab.click(css(".label.turncoat"))
  expect tab.attribute(css(".threshold:nth-of-type(1)"), "d") == "M0 72 H480"
  expect tab.attribute(css(".threshold:nth-of-type(2)"), "d") == "M0 23 H480"
}

test "the chart's lines are named below it, clear of its bars" {
  tab = open_tab("/")
  tab.click(css(".label.turncoat"))
  tab.resize(each(390, 1400), 800)
  expect tab.texts(css(".legend .line")) == ["Thirsty below here", "Day breathing above here"]
  chart = tab.bounding_box(css(".rhythm svg"))
  for name in ["thirst", "plenty"] {
    expect tab.bounding_box(css(".legend .{name}")).y >= chart.y + chart.height
  }
}

test "a press on the chart puts the cursor on the hour under the pointer" {
  tab = open_tab("/")
  tab.click("Finish week")
  expect tab.attribute(css(".cursor"), "x") == "470"
  box = tab.bounding_box(css(".rhythm svg"))
  tab.point_at("Look back", box.width * 24.5 / 48.0, 30.0)
  tab.pointer_down()
  tab.pointer_up()
  expect tab.attribute(css(".cursor"), "x") == "240"
  expect tab.texts(css(".air"))[0].starts_with("18:00 to 19:00")
}

test "the mouse looks back while its button is held, and the keys go on from there" {
  tab = open_tab("/")
  tab.click("Finish week")
  hour_width = tab.bounding_box(css(".rhythm svg")).width / 48.0
  tab.point_at("Look back", 40.5 * hour_width, 30.0)
  expect tab.value("Look back") == "0"
  tab.pointer_down()
  tab.point_at("Look back", 10.5 * hour_width, 30.0)
  expect tab.attribute(css(".cursor"), "x") == "100"
  tab.pointer_up()
  tab.point_at("Look back", 30.5 * hour_width, 30.0)
  tab.press("right")
  expect tab.attribute(css(".cursor"), "x") == "110"
}

fn tried_hour(tab: BrowserTab) -> Text { text(tab, ".banner, .air") }

test "a trial's chart has every hour that was tried, and opens where the store is fullest" {
  tab = open_tab("/")
  tab.click("Try this week")
  expect tab.count(css(".acid-bar")) == 140 and tab.is_visible("140 hours tried")
  expect tab.texts(css(".tick")) == ["Night 3", "Night 4", "Night 5", "Night 6", "Night 7"]
  expect tried_hour(tab)
    == "Trial, night 2. This isn't the real plant. 05:00 to 06:00 · 16°C, damp air"
  expect gauges(tab)[0] == "60 of 72" and tab.count(css(".acid .filled")) == 60

  tab.type("Hour of the trial", "139")
  expect tried_hour(tab).starts_with("Trial, day 7. This isn't the real plant. 17:00 to 18:00")
  expect gauges(tab)[0] == "0 of 72" and gauges(tab)[2] == "70, needs 49"
  expect tab.texts(css(".time strong")) == ["22:00"]
  expect tab.texts(css(".ledger"))[0].ends_with(" 20 in the store")

  tab.click(css(".label.thimble"))
  expect gauges(tab)[0] == "24 of 24"
  tab.click("Linen")
  expect tried_hour(tab).starts_with("Trial, night 2. Out of date 22:00 to 23:00")
  tab.click("Back to now")
  expect gauges(tab)[0] == "20 of 24" and tab.count(css(".acid-bar")) == 28
  expect tab.count(css(".banner, .result")) == 0
}

test "a trial between weeks charts the whole of the coming one" {
  tab = open_tab("/")
  finish_weeks(tab, 5)
  tab.click("Wide")
  tab.click("Try this week")
  tab.type("Hour of the trial", "20")
  tab.click("Ajar")
  tab.click("Try this week")
  expect tab.count(css(".acid-bar")) == 168 and gauges(tab)[0] == "60 of 72"
}

test "an hour of a trial is drawn just as it is when it comes" {
  tab = open_tab("/")
  tab.click(css(".label.tippler"))
  tab.click("4 times")
  tab.click("Try this week")
  back = each(0, 7, 47)
  tab.type("Hour of the trial", "{139 - back}")
  tried = tab.texts(css(".air, figcaption, .gauges dd"))
  tab.click("Finish week")
  tab.type("Look back", "{-back}")
  expect tab.texts(css(".air, figcaption, .gauges dd")) == tried
}

test "the mouse, a finger and the keys each move to the hour that they point at" {
  tab = open_blank_tab()
  tab.add_touch_screen()
  tab.visit("/")
  tab.resize(each(390, 1400), 900)
  tab.click("Finish week")
  tab.click("Try this week")
  slider = "Hour of the trial"
  hour_width = tab.bounding_box(css(".rhythm svg")).width / 168.0
  tab.point_at(slider, 3.5 * hour_width, 30.0)
  expect tried_hour(tab).contains("night 1") and tried_hour(tab).contains("21:00 to 22:00")
  tab.pointer_down()
  tab.point_at(slider, 160.5 * hour_width, 30.0)
  tab.pointer_up()
  expect tab.value(slider) == "160"
  tab.press("right")
  expect tried_hour(tab).contains("day 7") and tried_hour(tab).contains("11:00 to 12:00")

  tab.finger_down(slider, 100.5 * hour_width, 30.0)
  tab.finger_move(slider, 60.5 * hour_width, 30.0)
  tab.finger_move(slider, 10.5 * hour_width, 30.0)
  tab.finger_up()
  expect tab.value(slider) == "10"

  // The shortcuts still work from the chart.
  tab.press("4")
  expect tab.is_visible("Shade Thimble")
}

// A phone's page, scrolled to its chart.
fn on_a_phone(has_trial: Bool) -> BrowserTab {
  tab = open_blank_tab()
  tab.add_touch_screen()
  tab.visit("/")
  tab.resize(390, 800)
  if has_trial { tab.click("Try this week") }
  wait(100ms)
  tab.scroll_by(css(".chart-title"), 0.0, 1.0)
  tab
}

fn chart_box(tab: BrowserTab) -> BoundingBox { tab.bounding_box(css(".rhythm svg")) }

// Puts a finger two thirds of the way across the chart, and takes it through these offsets.
fn swipe(tab: BrowserTab, path: [(F64, F64)]) {
  (slider, x) = (css(".rhythm input"), chart_box(tab).width * 0.66)
  tab.finger_down(slider, x, 50.0)
  for (across, down) in path { tab.finger_move(slider, x + across, 50.0 + down) }
  tab.finger_up()
}

test "a swipe up the two-day chart only scrolls, and a sideways drag looks back" {
  tab = on_a_phone(false)
  top = chart_box(tab).y
  swipe(tab, [(0.0, -150.0)])
  expect chart_box(tab).y < top - 50.0
  expect tab.is_visible("Pause") and not tab.is_visible("Back to now")
  wait(800ms)
  expect tab.texts(css(".time strong")) == ["23:00"]

  // Each of the 48 hours is about 7 pixels wide, and the finger starts in the 32nd.
  swipe(tab, [(-5.0 * chart_box(tab).width / 48.0, 0.0)])
  expect tab.is_visible("Play") and tab.is_visible("Back to now")
  expect tab.value("Look back") == "-21"
}

test "a swipe up a trial's chart leaves its hour as it was" {
  tab = on_a_phone(true)
  (top, hour) = (chart_box(tab).y, tried_hour(tab))
  swipe(tab, [(0.0, -150.0)])
  expect chart_box(tab).y < top - 50.0 and tried_hour(tab) == hour
}

const scrolls: List<List<(F64, F64)>> = [
  [(0.0, -90.0)],
  [(0.0, 90.0)],
  [(-40.0, -90.0)],
  [(6.0, 0.0), (6.0, -90.0)],
  [(-14.0, 0.0), (0.0, 0.0), (0.0, -90.0)],
  [(0.0, -60.0), (-120.0, -60.0)],
]

test "a swipe that scrolls changes nothing else, wherever it starts and however it wanders" {
  set_time_limit(120s)
  tab = on_a_phone(each(false, true))
  before = tab.screen()
  for start in [
    ".rhythm input",
    ".gauges",
    ".record .weeks",
    ".care .segmented[aria-label=Shade]",
  ] {
    for path in scrolls {
      // The chart's cursor is at the far right, until an hour is picked.
      for share in (if start == ".rhythm input" { [0.5, 0.99] } else { [0.5] }) {
        tab.scroll_by(css(start), 0.0, 1.0)
        box = tab.bounding_box(css(start))
        x = box.width * share
        tab.finger_down(css(start), x, 20.0)
        for (across, down) in path { tab.finger_move(css(start), x + across, 20.0 + down) }
        tab.finger_up()
        expect tab.bounding_box(css(start)).y != box.y and tab.screen() == before
      }
    }
  }
}

test "after a scroll, the keys go on from the hour that's shown, and a finger picks its own" {
  (has_trial, columns, first, shown) = each((false, 48.0, -47, 0), (true, 140.0, 0, 7))
  tab = on_a_phone(has_trial)
  (slider, hour_width) = (css(".rhythm input"), chart_box(tab).width / columns)
  swipe(tab, [(0.0, -90.0)])
  tab.press_in(slider, "left")
  expect tab.value(slider) == "{shown - 1}"

  tab.finger_down(slider, 25.5 * hour_width, 50.0)
  tab.finger_up()
  expect tab.value(slider) == "{first + 25}"

  // A drag is followed as it goes, even back past its start and off the line.
  tab.finger_down(slider, 30.5 * hour_width, 50.0)
  for (column, y) in [(45, 55.0), (30, 120.0), (22, 50.0)] {
    tab.finger_move(slider, (F64(column) + 0.5) * hour_width, y)
    expect tab.value(slider) == "{first + column}"
  }

  tab.finger_up()
  tab.press("right")
  expect tab.value(slider) == "{first + 23}"
}

test "a trial of just two days names each dusk and dawn" {
  tab = paused_after(0)
  for _ in 0..8 { tab.press("d") }
  expect time(tab) == "18:00 Week 1, night 6"
  tab.press("t")
  expect tab.is_visible("48 hours tried")
  expect tab.texts(css(".tick")) == ["Dusk", "Dawn", "Dusk", "Dawn"]
}
