// The whole windowsill, through one season.
import json { Json }
import random
import ./air { Vent, Weather }
import ./calendar { Hour, hours_a_season, weeks_a_season }
import ./kinds { Kind }
import ./pot { Care, Pot }

// A season's weather, a week at a time.
pub type Forecast = List<Weather> where it.size == weeks_a_season

pub const first_forecast: Forecast = [
  :mild, :mild, :sunny, :rainy, :mild, :frosty, :sunny, :heatwave, :windy, :rainy, :heatwave,
  :sunny,
]

// The same weeks in another order, except that the first is always mild.
pub fn shuffled_forecast(seed: Int) -> Forecast {
  var weeks: List<Weather> = first_forecast, rng = random.new(seed)
  rng.shuffle(edit weeks[1..])
  weeks
}

pub type Garden {
  pub readonly forecast: Forecast,
  // How many hours have gone by.
  pub readonly hour: Hour = 0,
  pub vent: Vent = :ajar,
  pub readonly pots: List<Pot>,
}
  // There's one pot of each kind, and each has a record of every week that has ended.
  claim @pots.size == 4
  claim every i, pot in @pots { Int(pot.plant.kind()) == i }
  claim every pot in @pots { pot.plant.past_weeks.size == @hour / 168 }
  claim every pot in @pots { pot.recent.size == min(@hour, 48) }
  claim every pot in @pots { pot.remembers_its_sugar(@hour) }
  // No week has counted more than its hours allow.
  claim every pot in @pots { pot.plant.this_week.fits_in(@hour % 168) }
  claim every pot in @pots {
    every week in pot.plant.past_weeks { week.fits_in(168) }
  }

pub Garden is Json

pub fn Garden.new(take forecast: Forecast) -> Garden {
  Garden { forecast, pots: [Pot(:moonjar), Pot(:turncoat), Pot(:tippler), Pot(:thimble)] }
}

pub fn Garden.pot(self, kind: Kind) -> read Pot { @pots[Int(kind)] }

pub fn Garden.is_over(self) -> Bool { @hour == hours_a_season }

// Once the season is over, this stays at its last week.
pub fn Garden.week(self) -> Int { min(calendar.week_of(@hour), weeks_a_season - 1) }
pub fn Garden.weather(self) -> Weather { @forecast[@week()] }

pub fn Garden.is_between_weeks(self) -> Bool { @hour > 0 and @hour % calendar.hours_a_week == 0 }

pub fn Garden.set_care(edit self, kind: Kind, care: Care) { @pots[Int(kind)].care = care }

pub fn Garden.pour(edit self, kind: Kind) { @pots[Int(kind)].pour() }

pub fn Garden.pass_hour(edit self) {
  claim @hour == min(old @hour + 1, hours_a_season)

  if @is_over() { return }
  weather = @weather()
  for edit pot in @pots { pot.pass_hour(@hour, weather, @vent) }
  @hour += 1
}

// Goes on to the next hour that's a multiple of `period`, such as the end of the week.
pub fn Garden.skip_to_next(edit self, period: Int) {
  require period > 0

  for _ in 0..period - @hour % period { @pass_hour() }
}
