// What the page saves, and what it does with a save that it finds.
import json
import test_tabs { BrowserTab, css, open_blank_tab, open_tab, wait }

import ../page_helpers { Stop, finish_weeks, gauges, paused_after, stop_by, text, time }
import ../rules/garden { Garden }

with test_tabs

fn saved_text(tab: BrowserTab) -> Text {
  tab.stored(:local, "windowsill") else panic("nothing was saved")
}

test "a reload keeps the plants, their care and the hour, with the clock stopped" {
  tab = open_tab("/")
  tab.click("Gauze")
  tab.click("Wide")
  tab.click("Finish week")
  tab.click("Play")
  wait(2500ms)
  tab.click("Pause")
  before = tab.screen()
  tab.click("Play")
  tab.reload()
  wait(1m)
  expect time(tab) == "21:00 Week 2, night 1"
  expect tab.screen() == before
}

test "a reload forgets the pace and the chosen plant" {
  tab = paused_after(0)
  tab.click("Fast")
  tab.click(css(".label.tippler"))
  tab.click("Play")
  wait(161ms)
  tab.click("Pause")
  tab.reload()
  expect time(tab) == "23:00 Week 1, night 2" and tab.is_visible("Play")
  expect text(tab, ".clock [aria-pressed=true]") == "Slow" and tab.is_visible("Shade Moonjar")
}

test "a saved garden that breaks a rule is refused" {
  tab = open_tab("/")
  tab.click("To dawn")
  honest = saved_text(tab)

  // The Moonjar has breathed 120 carbon, holds 60 and has made 10 sugar.
  (true_text, false_text) = each(
    (`"breathed":120,"acid":60`, `"breathed":133,"acid":73`),
    (`"breathed":120`, `"breathed":59`),
    (`"acid":60,"loose":0,"reserve"`, `"acid":500,"loose":0,"reserve"`),
    (`"hour":36`, `"hour":3`),
    ("{honest}", "not a garden"),
  )
  expect honest.contains(true_text)
  tab.store(:local, "windowsill", honest.replace(true_text, false_text))
  tab.reload()
  expect time(tab) == "22:00 Week 1, night 2"
}

test "a saved garden is refused if its latest hour disagrees with the plant" {
  tab = open_tab("/")
  tab.click("To dawn")
  honest = saved_text(tab)

  // The Moonjar's latest reading comes just before the second pot.
  (moonjar, some(others)) = honest.cut_text(`,{"plant"`) else panic("there's one pot")
  latest = moonjar.find_last('{') else panic("there's no reading")
  acid = each(60, 59, 500)
  forged = moonjar[..latest] + moonjar[latest..].replace(`"acid":60`, "\"acid\":{acid}")
  tab.store(:local, "windowsill", forged + `,{"plant"` + others)
  tab.reload()

  // A new season opens with 20 in the store.
  shown = if acid == 60 { 60 } else { 20 }
  expect gauges(tab)[0] == "{shown} of 72"
  expect tab.texts(css(".ledger"))[0].ends_with(" {shown} in the store")
}

const unreadable_notice =
  "Your saved garden couldn't be read. If you play on, this one takes its place."

test "a saved garden that can't be read isn't replaced behind the gardener's back" {
  tab = open_tab("/")
  finish_weeks(tab, 3)
  honest = saved_text(tab)
  damaged = honest.replace(`"ajar"`, `"agape"`)
  tab.store(:local, "windowsill", damaged)
  tab.reload()
  wait(1m)
  expect tab.stored(:local, "windowsill") == damaged and tab.is_visible(unreadable_notice)

  tab.click("To dawn")
  expect time(tab) == "06:00 Week 1, day 2" and not tab.is_visible(unreadable_notice)
  expect tab.stored(:local, "windowsill.unread") == damaged
}

test "stopping the clock doesn't replace a saved garden that can't be read" {
  tab = open_blank_tab()
  tab.store(:local, "windowsill", "not a garden")
  tab.visit("/")
  stop_by(tab, each(Stop.pause, Stop.guide, Stop.start_over, Stop.look_back))
  expect tab.stored(:local, "windowsill") == "not a garden" and tab.is_visible(unreadable_notice)
}

test "opening the page changes no save, and it either shows it or says why not" {
  tab = open_tab("/")
  tab.click("To dawn")
  honest = saved_text(tab)
  cut = honest.size * each(0..6) / 6
  saved = each(honest, honest[..cut], honest[..cut] + "7" + honest[cut + 1..])
  tab.store(:local, "windowsill", saved)
  tab.reload()
  wait(2s)
  expect tab.stored(:local, "windowsill") == saved
  is_readable = json.try_decode<Garden>(saved) is not none
  expect tab.is_visible(unreadable_notice) == not is_readable
  expect time(tab) == (if is_readable { "06:00 Week 1, day 2" } else { "22:00 Week 1, night 2" })
}

test "a garden that was saved before weeks remembered their care still opens" {
  tab = open_tab("/")
  tab.click("Finish week")
  before = tab.screen()
  settings = "It ended with watering Once, shade None, window Ajar.\n"
  older = saved_text(tab)
    .replace(`,"controls":{"watering":"weekly","shade":"bare","vent":"ajar"}`, "")
    .replace(`,"controls":null`, "")
    .replace(`,"was_watered_by_hand":false`, "")
  expect not older.contains("controls") and not older.contains("by_hand")
  tab.store(:local, "windowsill", older)
  tab.reload()

  // All that's missing is the line about the controls, which aren't known.
  expect tab.screen() == before.replace(settings, "") and before.contains(settings)
}

test "the garden goes on growing when the browser can't save it" {
  tab = open_tab("/")
  tab.set_storage_full(true)
  tab.click("To dawn")
  tab.click("To dusk")
  expect time(tab) == "18:00 Week 1, night 3"
}
