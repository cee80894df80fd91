// The clock, which runs in one tab at a time, and never in a hidden one.
//
// The gardener stops it everywhere, by Pause or by turning to something that takes reading. It
// stops just here when this tab is hidden, when a week ends, or when another tab changes the garden
// or asks it to stop.
part of game

pub table Pace | title: Str | hour_takes: Duration {
  slow         | "Slow"     | 800ms
  fast         | "Fast"     | 160ms
}

// Whether the clock is running in this tab.
pub var is_playing = false
pub var pace = Pace.slow

tested claim if @is_playing { tab.visible }

// How often a tab has asked the others to stop, which is how they hear of it. It's kept apart from
// the garden, so that a pause can't replace a save that couldn't be read.
live stops =
  storage.slot("windowsill.stops", 0, shows_notice: false, on.outside_change: stop_clock_here())

fn stop_clock_here() { @is_playing = false }
fn stop_clock_in_other_tabs() { @stops.change(it => it = it +% 1) }

pub fn stop_clock_everywhere() {
  stop_clock_here()
  stop_clock_in_other_tabs()
}

// An open trial would hold the cutaway still while the clock ran.
fn take_the_clock() {
  stop_clock_in_other_tabs()
  close_trial()
  @is_playing = true
}

pub fn toggle_playing() {
  look_at_now()
  if @is_playing or @garden.is_over() { stop_clock_everywhere() } else { take_the_clock() }
}

pub fn set_pace(chosen: Pace) { @pace = chosen }

// Someone who comes back finds the clock stopped, and the plants as they were left. It stays
// stopped over a save that can't be read, too, since its first hour would replace that.
task play_on_first_visit {
  await until tab.visible

  // A hidden tab may have been frozen, and missed what the others did.
  @saved.read_again()
  @stops.read_again()
  if @saved.found is none and not @is_save_unreadable and @stops.found is none {
    @is_playing = true
  }
}

task stop_here_when_hidden {
  run while @is_playing and not tab.visible

  stop_clock_here()
}

task keep_time {
  run while @is_playing
  restart on @pace

  loop {
    await sleep(@pace.hour_takes)
    move_on_to_next(1)
  }
}

pub fn skip_to_twilight() { move_on_to_next(calendar.hours_a_night) }
pub fn finish_week() { move_on_to_next(calendar.hours_a_week) }

// The clock waits at the end of each week, so that the gardener can plan for the next.
fn move_on_to_next(period: Int) {
  require period > 0

  @saved.change(it => it.skip_to_next(period))
  if @garden.is_between_weeks() { stop_clock_here() }
  keep_up_with_time()
}
