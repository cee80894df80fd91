// The rest of a week, tried in advance. Only its starting point is kept. Its hours are worked out
// from that by the code that lives the real ones, so they come out the same each time.
import json { Json }
import ./air { Vent, Weather }
import ./calendar { Hour, hours_a_season, hours_a_week }
import ./kinds { Kind }
import ./plant { Plant, Reading }
import ./pot { Care, Pot }
import ./record { Controls, Week }

// A plant as the trial found it.
pub data Start { plant: Plant, care: Care }

pub Start is Json

pub type Trial {
  pub readonly first_hour: Hour,
  pub readonly weather: Weather,
  pub readonly vent: Vent,
  pub readonly starts: List<Start>,
}
  claim @first_hour < hours_a_season and @starts.size == 4
  claim every i, start in @starts { Int(start.plant.kind()) == i }
  claim every start in @starts { start.plant.past_weeks.size == @first_hour / 168 }
  claim every start in @starts { start.plant.this_week.fits_in(@first_hour % 168) }

pub Trial is Json

pub fn Trial.new(first_hour: Hour, weather: Weather, vent: Vent, pots: [Pot]) -> Trial {
  proved require first_hour < hours_a_season and pots.size == 4
  proved require every i, pot in pots {
    Int(pot.plant.kind()) == i
      and pot.plant.past_weeks.size == first_hour / 168
      and pot.plant.this_week.fits_in(first_hour % 168)
  }

  starts = pots.map(pot => Start { plant: pot.plant, care: pot.care })
  Trial { first_hour, weather, vent, starts }
}

// The hour at which the week that was tried ends.
pub fn Trial.end(self) -> Hour { hours_a_week * (calendar.week_of(@first_hour) + 1) }

pub fn Trial.start(self, kind: Kind) -> read Start { @starts[Int(kind)] }

// How a plant would be at `until`, and the hours that it would have lived by then.
pub fn Trial.run(self, kind: Kind, until: Hour) -> (Plant, List<Reading>) {
  require @first_hour <= until <= @end()

  start = @start(kind)
  var plant = copy start.plant, hours = List<Reading>()
  for hour in @first_hour..until {
    hours.push(pot.tend(edit plant, start.care, hour, @weather, @vent))
  }

  (plant, hours)
}

// What a week does to a plant's hope of flowering.
pub type Prospect = unchanged | flowers | loses_its_chance

// One plant's result.
pub data Outcome { week: Week, hours: List<Reading>, prospect: Prospect }

pub fn Trial.outcome(self, kind: Kind) -> Outcome {
  before = @start(kind).plant
  (after, hours) = @run(kind, @end())
  week = after.past_weeks.last() else panic("a trial runs to the end of its week")
  Outcome { week, hours, prospect: prospect(before, after) }
}

fn prospect(before: Plant, after: Plant) -> Prospect {
  if after.is_flowering() and not before.is_flowering() { return :flowers }
  if before.can_flower() and not after.can_flower() { :loses_its_chance } else { :unchanged }
}

// The place in `hours` of the first one that leaves the store at its fullest.
pub fn Outcome.fullest(self) -> Int {
  require not @hours.is_empty()
  claim 0 <= result < @hours.size
  claim every reading in @hours { reading.acid <= @hours[result].acid }

  var best = 0
  for i, reading in @hours {
    if reading.acid > @hours[best].acid { best = i }
  }

  best
}
