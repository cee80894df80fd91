// The page's state, and everything that changes it.
import storage
import tab
import widgets/dialog

import ./rules/air { Shade, Vent }
import ./rules/calendar
import ./rules/garden { Attempt, Forecast, Garden, first_forecast, shuffled_forecast }
import ./rules/kinds { Kind }
import ./rules/pot { Care, Watering }

part game/looking

// No index, sum or contract in this module or its parts can fail, whatever garden was saved.
must only panic explicitly

// A season opens in the middle of its second night, so that there's already a rhythm to see.
const opening_hour = 28

pub table Pace | title: Str | hour_takes: Duration {
  slow         | "Slow"     | 800ms
  fast         | "Fast"     | 160ms
}

// If another tab changes the garden, this one stops its clock, so that time doesn't run double.
live saved = storage.slot("windowsill", new_season(first_forecast), on.outside_change: stand_by())

pub live garden = @saved.value
pub live is_save_unreadable = @saved.is_unreadable

// How often the clock has been stopped, which is how other tabs hear of it. It's kept apart from
// the garden, so that a pause can't replace a save that couldn't be read.
live stops =
  storage.slot("windowsill.stops", 0, shows_notice: false, on.outside_change: @is_playing = false)

pub var is_playing = false
pub var pace = Pace.slow

// The clock never runs where it can't be seen.
tested claim if @is_playing { tab.visible }

fn new_season(take forecast: Forecast) -> Garden {
  var season = Garden(forecast)
  season.skip_to_next(opening_hour)
  season
}

pub fn start_over() {
  pause()
  is_sure = await dialog.confirm(
    "Start over?",
    detail: "These four plants and their records will be lost.",
    accept: "Start a new season",
    decline: if @garden.is_over() { "Keep them" } else { "Keep growing" },
    is_destructive: true,
  )
  if is_sure { start_season() }
}

fn start_season() {
  @saved.set(new_season(shuffled_forecast(Random.below(1_000_000))))
  stand_by()
  play()
}

fn stand_by() {
  @is_playing = false
  look_afresh()
}

// Someone who comes back finds the clock stopped, and the plants as they were left. It stays
// stopped over a save that can't be read, too, since its first hour would replace that.
task play_on_first_visit {
  await until tab.visible

  // A hidden tab may have been frozen, and missed what the others did.
  @saved.read_again()
  @stops.read_again()
  if @saved.found is none and not @is_save_unreadable and @stops.found is none {
    @is_playing = true
  }
}

task stop_when_hidden {
  run while @is_playing and not tab.visible

  @is_playing = false
}

task keep_time {
  run while @is_playing
  restart on @pace

  loop {
    await sleep(@pace.hour_takes)
    skip_to_next(1)
  }
}

// The clock waits at the end of each week, so that the gardener can plan for the next.
fn skip_to_next(period: Int) {
  require period > 0

  @saved.change(it => it.skip_to_next(period))
  if @garden.is_between_weeks() { @is_playing = false }
  keep_up_with_time()
}

pub fn skip_to_twilight() { skip_to_next(calendar.hours_a_night) }
pub fn finish_week() { skip_to_next(calendar.hours_a_week) }

pub fn toggle_playing() {
  look_at_now()
  if @is_playing or @garden.is_over() { pause() } else { play() }
}

// This tab takes the clock from any other. An open trial would hold the cutaway still while it ran.
fn play() {
  pause()
  close_trial()
  @is_playing = true
}

// Stops the clock in every tab.
pub fn pause() {
  @is_playing = false
  @stops.change(it => it = it +% 1)
}

pub fn set_pace(chosen: Pace) { @pace = chosen }
pub fn set_vent(vent: Vent) { @saved.change(it => it.set_vent(vent)) }

// These read the garden inside the change, where it's the newest that any tab has saved.
pub fn set_shade(shade: Shade) {
  kind = @selected
  @saved.change(it => it.set_care(kind, Care { ..it.pot(kind).care, shade }))
}

pub fn set_watering(watering: Watering) {
  kind = @selected
  @saved.change(it => it.set_care(kind, Care { ..it.pot(kind).care, watering }))
}

pub fn pour() {
  kind = @selected
  @saved.change(it => if not it.is_over() { it.pour(kind) })
}

pub fn breathe() {
  kind = @selected
  @saved.change(it => it.breathe_on(kind))
}

pub fn try_week() {
  attempt = @saved.change(it => it.try_week())
  show_attempt(attempt)
}
