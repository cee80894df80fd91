import ./air { Shade, Vent }
import ./calendar
import ./garden { Garden, first_forecast }
import ./pot { Care, Watering }

test "scorching is blamed on the sun only if the store was being filled" {
  expect remedy(Week { glare: 50, cold_hours: 11 }, :moonjar) == :more_shade
  expect remedy(Week { glare: 50, cold_hours: 12 }, :moonjar) == :warmer_nights
  expect remedy(Week { glare: 50, dry_hours: 12 }, :moonjar) == :damper_nights
  expect remedy(Week { glare: 50, thirsty_hours: 12 }, :moonjar) == :more_water
  expect remedy(Week { glare: 50, resting_hours: 12 }, :tippler) == :less_water
}

test "a stunted plant needs light if its store didn't empty, and otherwise air" {
  expect remedy(Week { dim_days: 3 }, :moonjar) == :less_shade
  expect remedy(Week { dim_days: 2 }, :moonjar) == :more_air
}

// More water is always possible, since a gardener can water by hand.
fn can_follow(advice: Remedy, vent: Vent, care: Care) -> Bool {
  match advice {
    :more_water | :damper_nights => true
    :less_water => care.watering != :none_at_all
    :more_shade => care.shade != :linen
    :less_shade => care.shade != :bare
    :more_air => vent != :wide
    :warmer_nights => vent != :shut
  }
}

test "no steady routine gets advice that the controls can't follow" {
  (vent, watering, shade) = (each(Vent.all), each(Watering.all), each(Shade.all))
  var season = Garden(first_forecast)
  season.vent = vent
  care = Care { watering, shade }
  for kind in Kind.all { season.set_care(kind, care) }
  season.skip_to_next(calendar.hours_a_season)
  for kind in Kind.all {
    for week in season.pot(kind).plant.past_weeks {
      if remedy(week, kind) is some(advice) { expect can_follow(advice, vent, care) }
    }
  }
}
