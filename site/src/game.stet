// The page's state, and everything that changes it.
import storage
import tab
import widgets/dialog

import ./rules/air { Shade, Vent }
import ./rules/calendar
import ./rules/garden { Forecast, Garden, first_forecast, shuffled_forecast }
import ./rules/kinds { Kind }
import ./rules/pot { Care, Watering }

// No index, sum or contract in this file can fail, whatever garden was saved.
must only panic explicitly

// A season opens in the middle of its second night, so that there's already a rhythm to see.
const opening_hour = 28

pub table Pace | title: Str | hour_takes: Duration {
  slow         | "Slow"     | 800ms
  fast         | "Fast"     | 160ms
}

// If another tab changes the garden, this one stops its clock, so that time doesn't run double.
live saved = storage.slot("windowsill", new_season(first_forecast), on.outside_change: stand_by())

pub live garden = @saved.value
pub live is_save_unreadable = @saved.is_unreadable

// How often the clock has been stopped, which is how other tabs hear of it. It's kept apart from
// the garden, so that a pause can't replace a save that couldn't be read.
live stops =
  storage.slot("windowsill.stops", 0, shows_notice: false, on.outside_change: @is_playing = false)

pub var is_playing = false
pub var pace = Pace.slow
pub var selected = Kind.moonjar

// How many hours before the latest one the cutaway is showing.
pub var hours_back = 0

// The week whose leaves are picked out in the record.
pub var picked_week: Int? = none

// The trial belongs to the garden, but each tab opens and closes it for itself.
var shows_trial = false
pub var was_trial_refused = false

// Which of the trial's hours the cutaway is showing. Until one is picked, it's the fullest.
pub var trial_place: Int? = none

pub live selected_pot = @garden.pot(@selected)
pub live open_trial = if @shows_trial { @garden.trial } else { none }

// The clock never runs where it can't be seen.
tested claim if @is_playing { tab.visible }

fn new_season(take forecast: Forecast) -> Garden {
  var season = Garden(forecast)
  season.skip_to_next(opening_hour)
  season
}

pub fn start_over() {
  pause()
  is_sure = await dialog.confirm(
    "Start over?",
    detail: "These four plants and their records will be lost.",
    accept: "Start a new season",
    decline: if @garden.is_over() { "Keep them" } else { "Keep growing" },
    is_destructive: true,
  )
  if is_sure { start_season() }
}

fn start_season() {
  @saved.set(new_season(shuffled_forecast(Random.below(1_000_000))))
  stand_by()
  play()
}

fn stand_by() {
  @is_playing = false
  @hours_back = 0
  @picked_week = none
  @trial_place = none
  if @garden.trial is none { close_trial() }
}

// Someone who comes back finds the clock stopped, and the plants as they were left. It stays
// stopped over a save that can't be read, too, since its first hour would replace that.
task play_on_first_visit {
  await until tab.visible

  // A hidden tab may have been frozen, and missed what the others did.
  @saved.read_again()
  @stops.read_again()
  if @saved.found is none and not @is_save_unreadable and @stops.found is none {
    @is_playing = true
  }
}

task stop_when_hidden {
  run while @is_playing and not tab.visible

  @is_playing = false
}

task keep_time {
  run while @is_playing
  restart on @pace

  loop {
    await sleep(@pace.hour_takes)
    skip_to_next(1)
  }
}

// The clock waits at the end of each week, so that the gardener can plan for the next.
fn skip_to_next(period: Int) {
  require period > 0

  @hours_back = 0
  @saved.change(it => it.skip_to_next(period))
  if @garden.is_between_weeks() { @is_playing = false }
  if @garden.trial is none { close_trial() }
}

pub fn skip_to_twilight() { skip_to_next(calendar.hours_a_night) }
pub fn finish_week() { skip_to_next(calendar.hours_a_week) }

pub fn toggle_playing() {
  @hours_back = 0
  if @is_playing or @garden.is_over() { pause() } else { play() }
}

// This tab takes the clock from any other. An open trial would hold the cutaway still while it ran.
fn play() {
  pause()
  close_trial()
  @is_playing = true
}

// Stops the clock in every tab.
pub fn pause() {
  @is_playing = false
  @stops.change(it => it = it +% 1)
}

pub fn look_back(hours: Int) {
  pause()
  @hours_back = hours.clamp(0, max(@selected_pot.recent.size - 1, 0))
}

pub fn look_ahead(place: Int) { @trial_place = place }

pub fn set_pace(chosen: Pace) { @pace = chosen }
pub fn set_vent(vent: Vent) { @saved.change(it => it.set_vent(vent)) }

pub fn select(kind: Kind) {
  @selected = kind
  @picked_week = none
  @trial_place = none
}

pub fn toggle_week(week: Int) {
  @picked_week = if @picked_week == week { none } else { week }
}

// These read the garden inside the change, where it's the newest that any tab has saved.
pub fn set_shade(shade: Shade) {
  kind = @selected
  @saved.change(it => it.set_care(kind, Care { ..it.pot(kind).care, shade }))
}

pub fn set_watering(watering: Watering) {
  kind = @selected
  @saved.change(it => it.set_care(kind, Care { ..it.pot(kind).care, watering }))
}

pub fn pour() {
  kind = @selected
  @saved.change(it => if not it.is_over() { it.pour(kind) })
}

pub fn breathe() {
  kind = @selected
  @saved.change(it => it.breathe_on(kind))
}

pub fn try_week() {
  attempt = @saved.change(it => it.try_week())
  if attempt == :season_over { return }
  show_trial()
  @was_trial_refused = attempt == :none_left
}

pub fn toggle_trial() {
  if @shows_trial { close_trial() } else { show_trial() }
}

fn show_trial() {
  pause()
  @shows_trial = @garden.trial is not none
  @trial_place = none
  @hours_back = 0
  scroll_to_trial()
}

action scroll_to_trial() {
  restart if running

  await next_draw()
  Window.scroll_into_view("trial")
}

fn close_trial() {
  @shows_trial = false
  @was_trial_refused = false
}
