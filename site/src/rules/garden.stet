// The whole windowsill, through one season.
import json { Json }
import random
import ./air { Air, Vent, Weather, top_level }
import ./calendar { Hour, hours_a_season, weeks_a_season }
import ./kinds { Kind }
import ./pot { Care, Pot }
import ./record { Week }
import ./trial { Trial }

pub const trials_a_season = 8

pub type TrialCount = Int where 0 <= it <= trials_a_season

// A season's weather, a week at a time.
pub type Forecast = List<Weather> where it.size == weeks_a_season

pub const first_forecast: Forecast = [
  :mild, :mild, :sunny, :rainy, :mild, :frosty, :sunny, :heatwave, :windy, :rainy, :heatwave,
  :sunny,
]

// The same weeks in another order, except that the first is always mild.
pub fn shuffled_forecast(seed: Int) -> Forecast {
  var weeks: List<Weather> = first_forecast, rng = random.new(seed)
  rng.shuffle(edit weeks[1..])
  weeks
}

pub type Garden {
  pub readonly forecast: Forecast,
  // How many hours have gone by.
  pub readonly hour: Hour = 0,
  pub readonly vent: Vent = :ajar,
  pub readonly pots: List<Pot>,
  pub readonly trials_used: TrialCount = 0,
  // The latest trial, until its week ends.
  pub readonly trial: Trial? = none,
  // The plants that have left that trial for good, by being watered by hand or breathed on, or by
  // living an hour under other controls.
  pub readonly strayed: List<Kind> = [],
}
  // There's one pot of each kind, and each has a record of every week that has ended.
  claim @pots.size == 4
  claim every i, pot in @pots { Int(pot.plant.kind()) == i }
  claim every pot in @pots { pot.plant.past_weeks.size == @hour / 168 }
  claim every pot in @pots { pot.recent.size == min(@hour, 48) }
  claim every pot in @pots { pot.remembers_its_sugar(@hour) }
  // No week has counted more than its hours allow.
  claim every pot in @pots { pot.plant.fits_by(@hour) }
  claim every pot in @pots {
    every week in pot.plant.past_weeks { week.fits_in(168) }
  }
  // No plant has had two breaths in a night, and only breathing on one brings it a breath.
  claim every pot in @pots { pot.remembers_one_breath_a_night(@hour) }
  claim every method except [breathe_on] { @has_the_breaths_of(old self) }
  // Nothing that's done to a garden rewrites its record or its forecast, or turns back its clock.
  claim every method { @grew_from(old self) }
  // A trial has been paid for, and is of this week, with its weather and after its record.
  claim if @trial is some(tried) {
    @trials_used > 0
      and tried.first_hour <= @hour
      and tried.first_hour / 168 == @hour / 168
      and @forecast.get(@hour / 168) == tried.weather
      and every i, pot in @pots { tried.starts[i].plant.past_weeks == pot.plant.past_weeks }
  }
  // Only trying a week spends a trial or makes one. Otherwise it's kept as it is until its week
  // ends.
  claim every method except [try_week] { @keeps_trial_of(old self) }

pub Garden is Json

spec fn Garden.grew_from(self, earlier: Garden) -> Bool {
  @forecast == earlier.forecast and @hour >= earlier.hour and every i, pot in earlier.pots {
    every number, week in pot.plant.past_weeks { @pots[i].plant.past_weeks.get(number) == week }
  }
}

spec fn Garden.keeps_trial_of(self, earlier: Garden) -> Bool {
  @trials_used == earlier.trials_used
    and (if @hour / 168 == earlier.hour / 168 { @trial == earlier.trial } else { @trial is none })
}

spec fn Garden.has_the_breaths_of(self, earlier: Garden) -> Bool {
  every i, pot in earlier.pots { @pots[i].plant.breath_hour == pot.plant.breath_hour }
}

spec fn Garden.is_set_like(self, other: Garden) -> Bool {
  @vent == other.vent and every i, pot in other.pots { @pots[i].care == pot.care }
}

spec fn Garden.differs_only_in(self, kind: Kind, other: Garden) -> Bool {
  @hour == other.hour
    and @vent == other.vent
    and every i, pot in other.pots { i == Int(kind) or @pots[i] == pot }
}

pub fn Garden.new(take forecast: Forecast) -> Garden {
  Garden { forecast, pots: [Pot(:moonjar), Pot(:turncoat), Pot(:tippler), Pot(:thimble)] }
}

pub fn Garden.pot(self, kind: Kind) -> read Pot { @pots[Int(kind)] }

pub fn Garden.is_over(self) -> Bool { @hour == hours_a_season }

// Once the season is over, this stays at its last week.
pub fn Garden.week(self) -> Int { min(calendar.week_of(@hour), weeks_a_season - 1) }
pub fn Garden.weather(self) -> Weather { @forecast[@week()] }

pub fn Garden.is_between_weeks(self) -> Bool { @hour > 0 and @hour % calendar.hours_a_week == 0 }

pub fn Garden.trials_left(self) -> Int { trials_a_season - @trials_used }

// Whether there's a trial, and this plant's controls stand as they did in it.
fn Garden.is_set_as_tried(self, kind: Kind) -> Bool {
  @trial is some(tried) and @vent == tried.vent and @pot(kind).care == tried.start(kind).care
}

spec fn Garden.is_on_course(self, kind: Kind) -> Bool {
  @trial is some(tried)
    and @vent == tried.vent
    and @pot(kind).care == tried.start(kind).care
    and not @strayed.has(kind)
    and @pot(kind).plant == tried.plant_at(kind, @hour)
}

// Whether there's a trial, and its result for this plant isn't out of date. Only an edited save can
// fail the last test, which is that the trial leads to the plant as it is now.
pub fn Garden.is_current(self, kind: Kind) -> Bool {
  claim result == @is_on_course(kind)
  claim never panics

  @trial is some(tried)
    and @is_set_as_tried(kind)
    and not @strayed.has(kind)
    and tried.run(kind, @hour).0 == @pot(kind).plant
}

pub type Attempt = made | still_current | none_left | season_over

pub fn Garden.try_week(edit self) -> Attempt {
  spec was_current = every kind: Kind { (old self).is_on_course(kind) }
  claim (result == :season_over) == (old @hour == 2016)
  claim (result == :still_current) == was_current
  claim (result == :made) == (old @hour < 2016 and not was_current and old @trials_used < 8)

  // It changes no plant and no record, and passes no time.
  claim @pots == old @pots and @hour == old @hour and @vent == old @vent

  // A new trial starts from now, is current for all four, and costs just one.
  claim if result == :made {
    @trial is some(tried)
      and tried.first_hour == @hour
      and @trials_used == old @trials_used + 1
      and every kind: Kind { @is_on_course(kind) }
  } else {
    self == old self
  }

  if @is_over() { return :season_over }
  if Kind.all.all(kind => @is_current(kind)) { return :still_current }
  if @trials_left() == 0 { return :none_left }
  @trial = Trial(@hour, @weather(), @vent, @pots)
  @trials_used += 1
  @strayed = []
  :made
}

pub fn Garden.set_vent(edit self, vent: Vent) {
  claim @vent == vent and @hour == old @hour and @pots == old @pots
  claim @strayed == old @strayed

  @vent = vent
}

pub fn Garden.set_care(edit self, kind: Kind, care: Care) {
  spec was = old @pot(kind)
  claim @differs_only_in(kind, old self) and @pot(kind).care == care
  claim @pot(kind).plant == was.plant and @pot(kind).recent == was.recent
  claim @strayed == old @strayed

  @pots[Int(kind)].care = care
}

pub fn Garden.pour_by_hand(edit self, kind: Kind) {
  spec was = old @pot(kind)
  claim @differs_only_in(kind, old self)
  claim @pot(kind).plant.water == was.plant.watered().water
  claim @pot(kind).plant.this_week == Week { ..was.plant.this_week, was_watered_by_hand: true }
  claim @pot(kind).plant.carbon == was.plant.carbon
  claim @pot(kind).care == was.care and @pot(kind).recent == was.recent
  claim every other: Kind {
    if @trial is not none {
      @strayed.has(other) == (other == kind or old @strayed.has(other))
    }
  }

  @pots[Int(kind)].pour_by_hand()
  @leave_trial(kind)
}

fn Garden.leave_trial(edit self, kind: Kind) {
  if @trial is not none and not @strayed.has(kind) { @strayed.push(kind) }
}

// Whether a plant can be breathed on now, and if it can't, why not.
pub type Breath = available | on_its_way | had_tonight | not_by_day | season_over

pub fn Garden.breath(self, kind: Kind) -> Breath {
  spec given = @pot(kind).plant.breath_hour
  spec is_a_night = @hour < 2016 and @hour % 24 < 12
  spec is_used = given is some(hour) and hour >= @hour - @hour % 24
  claim (result == :available) == (is_a_night and not is_used)
  claim (result == :on_its_way) == (is_a_night and given == @hour)
  claim (result == :had_tonight) == (is_a_night and is_used and given != @hour)
  claim (result == :season_over) == (@hour == 2016)
  claim never panics

  if @is_over() { return :season_over }
  if not calendar.is_night(@hour) { return :not_by_day }
  latest = @pot(kind).plant.breath_hour else return :available
  if latest == @hour { return :on_its_way }
  if calendar.night_of(latest) == calendar.night_of(@hour) { :had_tonight } else { :available }
}

pub fn Garden.breathe_on(edit self, kind: Kind) {
  spec was = old @pot(kind)
  spec is_given = (old self).breath(kind) == :available
  claim if is_given { @pot(kind).plant.breath_hour == @hour } else { self == old self }

  // It passes no time and touches no other plant, and this one is as it was until the hour passes.
  claim @differs_only_in(kind, old self)
  claim @pot(kind).plant.carbon == was.plant.carbon and @pot(kind).plant.water == was.plant.water
  claim @pot(kind).plant.this_week == was.plant.this_week
  claim @pot(kind).care == was.care and @pot(kind).recent == was.recent
  claim every other: Kind {
    if @trial is not none {
      @strayed.has(other) == ((is_given and other == kind) or old @strayed.has(other))
    }
  }

  if @breath(kind) != :available { return }
  @pots[Int(kind)].expect_breath(@hour)
  @leave_trial(kind)
}

pub fn Garden.pass_hour(edit self) {
  claim @hour == min(old @hour + 1, hours_a_season)
  claim @is_set_like(old self)
  claim never panics

  // Each pot lives the hour by itself, with the window and the weather of the hour's own week.
  claim if old @hour < hours_a_season {
    every i, pot in old @pots {
      @pots[i] == pot.after_hour(old @hour, @forecast[old @hour / 168], @vent)
    }
  } else {
    self == old self
  }

  // The hour that each pot adds to its memory has that air, under its own shade and with any breath
  // that was on its way.
  claim every i, pot in @pots {
    if old @hour < hours_a_season {
      earlier = (old @pots)[i].recent
      pot.recent.last() is some(latest)
        and latest.air == @air_of(pot, old @hour)
        and pot.recent == earlier[if earlier.size < 48 { 0 } else { 1 }..] + [latest]
    }
  }

  // A current result comes true. The plant lives the very hour that was tried, and ends it as it
  // did in the trial, record and all. The result is then still current, unless the week is over.
  claim every kind: Kind {
    if (old self).is_on_course(kind) and old @trial is some(tried) {
      @pot(kind).recent.last() == tried.reading_at(kind, old @hour)
        and @pot(kind).plant == tried.plant_at(kind, @hour)
        and (@hour == tried.end() or @is_on_course(kind))
    }
  }

  // An hour under other controls leaves a result out of date for good.
  claim every kind: Kind {
    if @trial is not none {
      @strayed.has(kind) == (old @strayed.has(kind) or not @is_set_as_tried(kind))
    }
  }

  if @is_over() { return }
  weather = @weather()
  if @trial is not none {
    @strayed = Kind.all.filter(kind => @strayed.has(kind) or not @is_set_as_tried(kind))
  }

  // No hour brings more carbon than a Level can hold, so the total can't overflow.
  prove every pot in @pots { pot.plant.carbon.breathed <= top_level * @hour }
  for edit pot in @pots { pot.pass_hour(@hour, weather, @vent) }
  @hour += 1
  if @hour % calendar.hours_a_week == 0 {
    @trial = none
    @strayed = []
  }
}

// Goes on to the next hour that's a multiple of `period`, such as the end of the week.
pub fn Garden.skip_to_next(edit self, period: Int) {
  require period > 0
  claim @hour == min(old @hour - old @hour % period + period, hours_a_season)
  claim @is_set_like(old self) and @has_had_its_air_since(old @hour)
  claim never panics

  for passed in 0..period - @hour % period {
    invariant @hour == min(old @hour + passed, hours_a_season)

    @pass_hour()
  }
}

// The air of a pot's shade, the window, the hour's own week's weather and any breath in that hour.
spec fn Garden.air_of(self, pot: Pot, hour: Hour) -> Air {
  has_breath = pot.plant.breath_hour == hour
  air.air_at(hour, @forecast[hour / 168], @vent, pot.care.shade, has_breath: has_breath)
}

// Whether each remembered hour from `start` on had that air.
spec fn Garden.has_had_its_air_since(self, start: Hour) -> Bool {
  every pot in @pots {
    every i, reading in pot.recent {
      hour = @hour - pot.recent.size + i
      if hour >= start { reading.air == @air_of(pot, hour) }
    }
  }
}
