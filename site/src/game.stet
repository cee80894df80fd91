// The page's state. This file has the saved garden and what the gardener does to it, and its parts
// have the clock and what this tab is looking at.
import storage
import tab
import widgets/dialog

import ./rules/air { Shade, Vent }
import ./rules/calendar
import ./rules/garden { Attempt, Forecast, Garden, first_forecast, shuffled_forecast }
import ./rules/kinds { Kind }
import ./rules/pot { Care }
import ./rules/watering { Watering }

part game/clock, game/looking

// No index, sum or contract in this module or its parts can fail, whatever garden was saved.
must only panic explicitly

// A season opens in the middle of its second night, so that there's already a rhythm to see.
const opening_hour = 28

live saved =
  storage.slot("windowsill", new_season(first_forecast), on.outside_change: follow_another_tab())

pub live garden = @saved.value
pub live is_save_unreadable = @saved.is_unreadable

// Another tab has changed the garden. If this one's clock went on, time could run double.
fn follow_another_tab() {
  stop_clock_here()
  look_afresh()
}

fn new_season(take forecast: Forecast) -> Garden {
  var season = Garden(forecast)
  season.skip_to_next(opening_hour)
  season
}

pub fn start_over() {
  stop_clock_everywhere()
  is_sure = await dialog.confirm(
    "Start over?",
    detail: "These four plants and their records will be lost.",
    accept: "Start a new season",
    decline: if @garden.is_over() { "Keep them" } else { "Keep growing" },
    is_destructive: true,
  )
  if is_sure { start_season() }
}

fn start_season() {
  @saved.set(new_season(shuffled_forecast(Random.below(1_000_000))))
  look_afresh()
  take_the_clock()
}

pub fn set_vent(vent: Vent) { @saved.change(it => it.set_vent(vent)) }

// These read the garden inside the change, where it's the newest that any tab has saved.
pub fn set_shade(shade: Shade) {
  kind = @selected
  @saved.change(it => it.set_care(kind, Care { ..it.pot(kind).care, shade }))
}

pub fn set_watering(watering: Watering) {
  kind = @selected
  @saved.change(it => it.set_care(kind, Care { ..it.pot(kind).care, watering }))
}

pub fn pour_by_hand() {
  kind = @selected
  @saved.change(it => if not it.is_over() { it.pour_by_hand(kind) })
}

pub fn breathe() {
  kind = @selected
  @saved.change(it => it.breathe_on(kind))
}

pub fn try_week() {
  attempt = @saved.change(it => it.try_week())
  show_attempt(attempt)
}
