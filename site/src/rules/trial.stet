// The rest of a week, tried in advance. Only its starting point is kept. Its hours are worked out
// from that by the code that lives the real ones, so they come out the same each time.
import json { Json }
import ./air { Vent, Weather, top_level }
import ./calendar { Hour, hours_a_season, hours_a_week }
import ./kinds { Kind }
import ./plant { Plant, Reading }
import ./pores
import ./pot { Care, Pot }
import ./record { Controls, Week }

// A plant as the trial found it.
pub data Start { plant: Plant, care: Care }

pub Start is Json

pub type Trial {
  pub readonly first_hour: Hour,
  pub readonly weather: Weather,
  pub readonly vent: Vent,
  pub readonly starts: List<Start>,
}
  claim @first_hour < hours_a_season and @starts.size == 4
  claim every i, start in @starts { Int(start.plant.kind()) == i }
  claim every start in @starts { start.plant.past_weeks.size == @first_hour / 168 }
  claim every start in @starts { start.plant.fits_by(@first_hour) }
  claim every start in @starts {
    every week in start.plant.past_weeks { week.fits_in(168) }
  }

pub Trial is Json

pub fn Trial.new(first_hour: Hour, weather: Weather, vent: Vent, pots: [Pot]) -> Trial {
  proved require first_hour < hours_a_season and pots.size == 4
  proved require every i, pot in pots {
    Int(pot.plant.kind()) == i
      and pot.plant.past_weeks.size == first_hour / 168
      and pot.plant.fits_by(first_hour)
      and every week in pot.plant.past_weeks { week.fits_in(168) }
  }

  starts = pots.map(pot => Start { plant: pot.plant, care: pot.care })
  Trial { first_hour, weather, vent, starts }
}

// The hour at which the week that was tried ends.
pub fn Trial.end(self) -> Hour { hours_a_week * (calendar.week_of(@first_hour) + 1) }

pub fn Trial.start(self, kind: Kind) -> read Start { @starts[Int(kind)] }

// How a plant would be at the start of an hour, if it lived each one before that as it was tried.
pub spec fn Trial.plant_at(self, kind: Kind, hour: Hour) -> Plant {
  if hour <= @first_hour { return @start(kind).plant }
  pot.tended(@plant_at(kind, hour - 1), @start(kind).care, hour - 1, @weather, @vent).0
}

pub spec fn Trial.reading_at(self, kind: Kind, hour: Hour) -> Reading {
  pot.tended(@plant_at(kind, hour), @start(kind).care, hour, @weather, @vent).1
}

// Whether each hour keeps the rules about carbon, sugar and the store that a remembered one does,
// begins where the one before it ended, and has its pores decided by the water that was then left.
// Only the first can have a breath, which is one that was already on its way.
spec fn Trial.keeps_the_rules(self, kind: Kind, hours: [Reading]) -> Bool {
  start = @start(kind)
  every i, reading in hours {
    reserve = if i == 0 { start.plant.water.reserve } else { hours[i - 1].reserve }
    has_breath = i == 0 and start.plant.breath_hour == @first_hour
    reading.fits(kind)
      and reading.adds_up(kind)
      and reading.air
        == air.air_at(@first_hour + i, @weather, @vent, start.care.shade, has_breath: has_breath)
      and reading.pores == pores.decide(kind, reserve, reading.air)
      and (not reading.pores.is_open or reading.reserve >= 100)
      and (if i == 0 { reading.starts_from(start.plant) } else { reading.follows(hours[i - 1]) })
      and reading.sugar_before()
        == (if i == 0 { start.plant.this_week.sugar } else { hours[i - 1].week_sugar })
  }
}

// How a plant would be at `until`, and the hours that it would have lived by then.
pub fn Trial.run(self, kind: Kind, until: Hour) -> (Plant, List<Reading>) {
  require @first_hour <= until <= @end()
  claim result.0 == @plant_at(kind, until) and result.1.size == until - @first_hour
  claim every i, reading in result.1 { reading == @reading_at(kind, @first_hour + i) }
  claim @keeps_the_rules(kind, result.1)
  claim result.0.kind() == kind and result.0.past_weeks.size == until / 168
  claim result.0.past_weeks[..@first_hour / 168] == @start(kind).plant.past_weeks
  claim never panics

  start = @start(kind)

  // No hour brings more carbon than a Level can hold, so the total can't overflow.
  prove start.plant.carbon.breathed <= top_level * @first_hour
  var plant = copy start.plant, hours = List<Reading>()
  for hour in @first_hour..until {
    invariant plant == @plant_at(kind, hour) and hours.size == hour - @first_hour
    invariant every i, reading in hours { reading == @reading_at(kind, @first_hour + i) }
    invariant @keeps_the_rules(kind, hours)
    invariant plant.kind() == kind and plant.past_weeks.size == hour / 168
    invariant plant.past_weeks[..@first_hour / 168] == start.plant.past_weeks
    invariant plant.fits_by(hour) and plant.breath_hour == start.plant.breath_hour
    invariant plant.carbon.breathed <= top_level * hour
    invariant if hours.last() is some(latest) {
      latest.shows(plant) and (hour == @end() or latest.week_sugar == plant.this_week.sugar)
    } else {
      plant == start.plant
    }

    prove plant.this_week.fits_in(hour % 168)
    prove plant.carbon.breathed <= top_level * hour
    hours.push(pot.tend(edit plant, start.care, hour, @weather, @vent))
  }

  (plant, hours)
}

// What a week does to a plant's hope of flowering.
pub type Prospect = unchanged | flowers | loses_its_chance

// One plant's result.
pub data Outcome { week: Week, hours: List<Reading>, prospect: Prospect }

pub fn Trial.outcome(self, kind: Kind) -> Outcome {
  spec ending = @plant_at(kind, @end())
  claim result.week == ending.past_weeks.last()
  claim result.hours.size == @end() - @first_hour
  claim every i, reading in result.hours { reading == @reading_at(kind, @first_hour + i) }
  claim @keeps_the_rules(kind, result.hours)
  claim never panics

  // Only a ninth plump week brings a flower, and only a fourth bad one ends the chance of it.
  claim {
    earlier = @start(kind).plant.past_weeks
    plump = earlier.count(week => week.growth(kind) == :plump)
    is_plump = result.week.growth(kind) == :plump
    (result.prospect == :flowers) == (is_plump and plump == 8)
      and (result.prospect == :loses_its_chance) == (not is_plump and earlier.size - plump == 3)
  }

  before = @start(kind).plant
  (after, hours) = @run(kind, @end())
  week = after.past_weeks.last() else panic("a trial runs to the end of its week")
  Outcome { week, hours, prospect: prospect(before, after) }
}

fn prospect(before: Plant, after: Plant) -> Prospect {
  if after.is_flowering() and not before.is_flowering() { return :flowers }
  if before.can_flower() and not after.can_flower() { :loses_its_chance } else { :unchanged }
}

// The place in `hours` of the first one that leaves the store at its fullest.
pub fn Outcome.fullest(self) -> Int {
  require not @hours.is_empty()
  claim 0 <= result < @hours.size
  claim every reading in @hours { reading.acid <= @hours[result].acid }

  var best = 0
  for i, reading in @hours {
    if reading.acid > @hours[best].acid { best = i }
  }

  best
}
