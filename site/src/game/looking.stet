// What this tab is looking at. None of it is saved, or shared with other tabs.
part of game

pub var selected = Kind.moonjar

// How many hours before the latest one the cutaway is showing.
pub var hours_back = 0

// The week whose leaves are picked out in the record.
pub var picked_week: Int? = none

// The trial belongs to the garden, but each tab opens and closes it for itself.
var shows_trial = false
pub var was_trial_refused = false

// Which of the trial's hours the cutaway is showing. Until one is picked, it's the fullest.
pub var trial_place: Int? = none

pub live selected_pot = @garden.pot(@selected)
pub live open_trial = if @shows_trial { @garden.trial } else { none }

pub fn select(kind: Kind) {
  @selected = kind
  forget_picks()
}

pub fn toggle_week(week: Int) {
  @picked_week = if @picked_week == week { none } else { week }
}

pub fn look_back(hours: Int) {
  stop_clock_everywhere()
  @hours_back = hours.clamp(0, max(@selected_pot.recent.size - 1, 0))
}

pub fn look_ahead(place: Int) { @trial_place = place }

fn look_at_now() { @hours_back = 0 }

// Once time has passed, the cutaway shows the latest hour, and a trial whose week is over is
// closed.
fn keep_up_with_time() {
  look_at_now()
  if @garden.trial is none { close_trial() }
}

// A garden that has been replaced may not have the hour, the week or the trial that was showing.
fn look_afresh() {
  keep_up_with_time()
  forget_picks()
}

fn forget_picks() {
  @picked_week = none
  @trial_place = none
}

pub fn toggle_trial() {
  if @shows_trial { close_trial() } else { show_trial() }
}

fn show_attempt(attempt: Attempt) {
  if attempt == :season_over { return }
  show_trial()
  @was_trial_refused = attempt == :none_left
}

fn show_trial() {
  stop_clock_everywhere()
  look_at_now()
  @shows_trial = @garden.trial is not none
  @trial_place = none
  scroll_to_trial()
}

action scroll_to_trial() {
  restart if running

  await next_draw()
  Window.scroll_into_view("trial")
}

fn close_trial() {
  @shows_trial = false
  @was_trial_refused = false
}
