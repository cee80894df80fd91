// A plant in its place on the sill, with the care that the gardener has chosen for it.
import json { Json }
import ./air { Shade, Vent, Weather }
import ./calendar { Hour }
import ./kinds { Kind }
import ./plant { Plant, Reading }
import ./pores
import ./record { Controls, Week }
import ./watering { Watering, is_due }

pub const hours_remembered = 48

pub data Care { watering: Watering = :weekly, shade: Shade = :bare }

pub Care is Json

pub type Pot {
  pub readonly plant: Plant,
  pub care: Care = Care {},
  // The latest hours, oldest first.
  pub readonly recent: List<Reading> = [],
}
  // The remembered hours, which the page draws, keep the rules about carbon too. Each begins where
  // the one before it ended, and the latest ends where the plant is now.
  claim every reading in @recent {
    reading.fits(@plant.kind()) and reading.adds_up(@plant.kind())
  }
  claim every i in 1..@recent.size { @recent[i].follows(@recent[i - 1]) }
  claim if @recent.last() is some(latest) { latest.shows(@plant) }

pub Pot is Json

pub fn Pot.new(kind: Kind) -> Pot { Pot { plant: Plant(kind) } }

// Whether each remembered hour's sugar for the week leads, an hour at a time, to what the record
// has for that week. `now` is how many hours have gone by.
pub spec fn Pot.remembers_its_sugar(self, now: Hour) -> Bool {
  every i, reading in @recent {
    hour = now - @recent.size + i
    carried_on = if hour % 168 == 167 {
      @plant.past_weeks.last()?.sugar == reading.week_sugar
    } else if i + 1 < @recent.size {
      @recent[i + 1].sugar_before() == reading.week_sugar
    } else {
      @plant.this_week.sugar == reading.week_sugar
    }

    carried_on and reading.sugar_before() >= 0 and (hour % 168 != 0 or reading.sugar_before() == 0)
  }
}

// Whether no two remembered hours of one night had a breath, and the plant knows of the latest that
// did, so that it can't be given another that night.
pub spec fn Pot.remembers_one_breath_a_night(self, now: Hour) -> Bool {
  first = now - @recent.size
  every i, reading in @recent {
    if reading.air.has_breath {
      hour = first + i
      hour % 24 < 12
        and @plant.breath_hour is some(latest)
        and (hour == latest or hour / 24 < latest / 24)
        and every j in 0..i {
          not @recent[j].air.has_breath or (first + j) / 24 < hour / 24
        }
    }
  }
}

pub fn Pot.pour_by_hand(edit self) { @plant.pour_by_hand() }
pub fn Pot.expect_breath(edit self, hour: Hour) { @plant.expect_breath(hour) }

pub fn Pot.pass_hour(edit self, hour: Hour, weather: Weather, vent: Vent) {
  spec earlier = old @plant.past_weeks
  spec has_breath = old @plant.breath_hour == hour
  spec own_air = air.air_at(hour, weather, vent, old @care.shade, has_breath: has_breath)
  spec gets_can = hour % 24 == 0 and is_due(old @care.watering, hour % 168 / 24)
  spec lived = (if gets_can { (old @plant).watered() } else { old @plant }).after_hour(own_air)
  proved require hour < calendar.hours_a_season

  // The plant lives one hour in the air of its own shade, the window, the weather and any breath,
  // after a canful if one is due. That hour is remembered, and only the oldest of 48 is forgotten.
  claim @plant.carbon == lived.0.carbon and @plant.water == lived.0.water
  claim @recent == (old @recent)[if old @recent.size < 48 { 0 } else { 1 }..] + [lived.1]
  claim @recent.last() is some(latest)
    and latest.air == own_air
    and latest.pores == pores.decide(@plant.kind(), old @plant.water.reserve, own_air)
  claim @care == old @care and @plant.breath_hour == old @plant.breath_hour

  // It's the very hour that a trial would work out.
  claim {
    tried = tended(old @plant, old @care, hour, weather, vent)
    @plant == tried.0 and @recent.last() == tried.1
  }

  // The hour's tallies are kept, and go into the record with the controls if the week is over.
  claim {
    is_dim = hour % 24 == 23 and @plant.carbon.acid >= 6
    tallies = lived.0.this_week
    week = Week { ..tallies, dim_days: tallies.dim_days + (if is_dim { 1 } else { 0 }) }
    controls = Controls { watering: @care.watering, shade: @care.shade, vent }
    if hour % 168 == 167 {
      @plant.past_weeks.last() == Week { ..week, controls } and @plant.this_week == Week {}
    } else {
      @plant.this_week == week
    }
  }

  // The record gains a week when one ends, and is never rewritten.
  claim @plant.past_weeks.size == earlier.size + (if hour % 168 == 167 { 1 } else { 0 })
  claim every i, week in earlier { @plant.past_weeks[i] == week }
  claim @plant.kind() == old @plant.kind()

  // The tallies and the remembered hours keep up with the clock.
  claim if old @recent.size <= 48 { @recent.size == min(old @recent.size + 1, 48) }
  claim if (old @plant).fits_by(hour) {
    @plant.fits_by(hour + 1)
      and every i in earlier.size..@plant.past_weeks.size { @plant.past_weeks[i].fits_in(168) }
  }

  claim if (old self).remembers_its_sugar(hour)
      and old @plant.this_week.fits_in(hour % 168)
      and old @recent.size <= 48 {
    @remembers_its_sugar(hour + 1)
  }

  claim if (old self).remembers_one_breath_a_night(hour) { @remembers_one_breath_a_night(hour + 1) }

  @recent.push(tend(edit @plant, @care, hour, weather, vent))
  if @recent.size > hours_remembered { _ = @recent.remove(0) }
}

// All that an hour on the sill does to a plant, whether it's lived or only tried.
pub fn tend(edit plant: Plant, care: Care, hour: Hour, weather: Weather, vent: Vent) -> Reading {
  if calendar.since_dusk(hour) == 0 and is_due(care.watering, calendar.day_of(hour)) {
    plant.get_canful()
  }

  has_breath = plant.gets_breath_in(hour)
  reading = plant.live_hour(air.air_at(hour, weather, vent, care.shade, has_breath: has_breath))
  if (hour + 1) % calendar.hours_a_day == 0 { plant.end_day() }
  if (hour + 1) % calendar.hours_a_week == 0 {
    plant.end_week(Controls { watering: care.watering, shade: care.shade, vent })
  }

  reading
}

// Beside the same hour without it, a breath changes nothing but the carbon that's stored. That's 6
// more if the pores are open and there's room, and is never less.
pub proof fn a_breath_brings_only_carbon(
  plant: Plant,
  hour: Hour,
  weather: Weather,
  vent: Vent,
  shade: Shade,
) {
  require hour % 24 < 12

  spec plain = plant.after_hour(air.air_at(hour, weather, vent, shade))
  spec given = plant.after_hour(air.air_at(hour, weather, vent, shade, has_breath: true))
  spec room = plant.kind().capacity - plain.0.carbon.acid
  spec gained = if plain.1.pores.is_open { min(6, room) } else { 0 }
  claim given.1.pores == plain.1.pores and given.0.water == plain.0.water
  claim given.0.carbon.acid == plain.0.carbon.acid + gained
  claim given.0.carbon.breathed == plain.0.carbon.breathed + gained
  claim given.0.this_week
    == Week { ..plain.0.this_week, night_carbon: plain.0.this_week.night_carbon + gained }
}

// For claims, which can't call a method that edits.
pub fn Pot.after_hour(take self, hour: Hour, weather: Weather, vent: Vent) -> Pot {
  proved require hour < calendar.hours_a_season

  @pass_hour(hour, weather, vent)
  self
}

// Likewise for `tend`.
pub fn tended(
  take plant: Plant,
  care: Care,
  hour: Hour,
  weather: Weather,
  vent: Vent,
) -> (Plant, Reading) {
  reading = tend(edit plant, care, hour, weather, vent)
  (plant, reading)
}
