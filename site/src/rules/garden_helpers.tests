// Gardens, and things to do to them, that the rules' tests share.
import json
import ./air { Vent }
import ./calendar { hours_a_season, hours_a_week }
import ./garden { Garden, first_forecast }
import ./kinds { Kind }
import ./pot { Care }

// The first season at this hour, with no control touched.
pub fn garden_at(hour: Int) -> Garden {
  var garden = Garden(first_forecast)
  garden.skip_to_next(hour)
  garden
}

// The whole of the first season, with all four plants on one routine.
pub fn steady_season(vent: Vent, care: Care) -> Garden {
  var garden = Garden(first_forecast)
  garden.set_vent(vent)
  for kind in Kind.all { garden.set_care(kind, care) }
  garden.skip_to_next(hours_a_season)
  garden
}

pub fn finish_weeks(edit garden: Garden, weeks: Int) {
  for _ in 0..weeks { garden.skip_to_next(hours_a_week) }
}

pub type Period = Int where 1 <= it <= hours_a_season

// Something that a gardener may do.
pub type Step =
  | care(Kind, Care)
  | vent(Vent)
  | pour_by_hand(Kind)
  | breathe(Kind)
  | wait(Period)
  | try_week
  | restore_tried_controls
  | save_and_reopen

pub fn take_step(edit garden: Garden, step: Step) {
  match step {
    :care(kind, care) => garden.set_care(kind, care)
    :vent(vent) => garden.set_vent(vent)
    :pour_by_hand(kind) => garden.pour_by_hand(kind)
    :breathe(kind) => garden.breathe_on(kind)
    :wait(period) => garden.skip_to_next(period)
    :try_week => _ = garden.try_week()
    :restore_tried_controls => if copy garden.trial is some(tried) {
      garden.set_vent(tried.vent)
      for kind in Kind.all { garden.set_care(kind, tried.start(kind).care) }
    }
    :save_and_reopen => garden = json.decode<Garden>(json.encode(garden))
  }
}

// A model that follows each hour waits for at most 60, so that several steps fall in one week.
pub fn short_wait(period: Period) -> Int { 1 + (period - 1) % 60 }
