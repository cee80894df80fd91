// The five figures that decide a week's verdict, each beside its limit.
import ./kinds { Kind }
import ./record { Week, parching_hours, rotting_hours, scorching_glare }

pub table Measure | title: Str {
  sugar           | "Sugar"
  glare           | "Burning light"
  thirst          | "Thirsty hours"
  sodden          | "Sodden hours"
  by_day          | "Carbon by day"
}

pub fn Measure.amount(self, week: Week) -> Int {
  match self {
    :sugar => week.sugar
    :glare => week.glare
    :thirst => week.thirsty_hours
    :sodden => week.sodden_hours
    :by_day => week.day_carbon
  }
}

// Sugar has to reach its limit, and the others have to stay under theirs.
pub fn Measure.limit(self, week: Week, kind: Kind) -> Int {
  claim result > 0

  match self {
    :sugar => kind.goal
    :glare => scorching_glare
    :thirst => parching_hours
    :sodden => rotting_hours
    :by_day => max((week.night_carbon + week.day_carbon).ceil_div(3), 1)
  }
}

pub fn Measure.is_broken(self, week: Week, kind: Kind) -> Bool {
  is_reached = @amount(week) >= @limit(week, kind)
  if self == :sugar { not is_reached } else { is_reached }
}

// The gauges never disagree with the verdict.
pub proof fn gauges_explain_the_verdict(week: Week, kind: Kind) {
  require week.fits_in(168)
  claim match week.growth(kind) {
    :plump => every measure: Measure { not measure.is_broken(week, kind) }
    :stunted => Measure.sugar.is_broken(week, kind)
    :scorched => Measure.glare.is_broken(week, kind)
    :floppy => Measure.by_day.is_broken(week, kind)
    :soggy => Measure.sodden.is_broken(week, kind)
    :parched => Measure.thirst.is_broken(week, kind)
  }
}

test "a third of the carbon by day is too much, and no carbon at all is not" {
  expect Measure.by_day.is_broken(Week { day_carbon: 100, night_carbon: 200 }, :tippler)
  expect not Measure.by_day.is_broken(Week { day_carbon: 100, night_carbon: 201 }, :tippler)
  expect not Measure.by_day.is_broken(Week {}, :tippler)
}
