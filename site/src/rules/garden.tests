import ./garden_helpers { Period, finish_weeks, garden_at, steady_season }
import ./record { Controls }
import ./watering { Watering }

test "the can comes round at dusk on the nights that were chosen" {
  for (watering, wanted) in [
    (Watering.none_at_all, List<Int>()),
    (:weekly, [0, 168]),
    (:twice_weekly, [0, 96, 168]),
    (:often, [0, 48, 96, 144, 168]),
  ] {
    var garden = Garden(first_forecast), poured = List<Int>()
    garden.set_care(:thimble, Care { watering })
    for hour in 0..170 {
      soil = garden.pot(:thimble).plant.water.soil
      garden.pass_hour()
      if garden.pot(:thimble).plant.water.soil > soil { poured.push(hour) }
    }

    expect poured == wanted
  }
}

test "a week remembers how the controls stood at its end, and any watering by hand" {
  var garden = Garden(first_forecast)
  garden.skip_to_next(100)
  garden.set_vent(:wide)
  garden.set_care(:tippler, Care { watering: :often, shade: :linen })
  garden.skip_to_next(calendar.hours_a_week)

  // What's done while the clock waits belongs to the next week.
  garden.set_vent(:shut)
  garden.set_care(:tippler, Care { watering: :none_at_all, shade: :gauze })
  garden.pour_by_hand(:tippler)
  finish_weeks(edit garden, 2)

  weeks = garden.pot(:tippler).plant.past_weeks
  expect weeks[0].controls == Controls { watering: :often, shade: :linen, vent: :wide }
  expect weeks[1].controls == Controls { watering: :none_at_all, shade: :gauze, vent: :shut }
  expect weeks.map(week => week.was_watered_by_hand) == [false, true, false]
}

test "each pot gets its own shade, and the weather changes just as the week does" {
  // The fifth week is mild, and the sixth is frosty.
  var garden = garden_at(5 * calendar.hours_a_week - 13)
  garden.set_vent(:wide)
  garden.set_care(:turncoat, Care { shade: :gauze })
  garden.set_care(:thimble, Care { shade: :linen })
  garden.skip_to_next(5 * calendar.hours_a_week + 1)
  expect garden.pots.map(pot => pot.recent[34].air.celsius) == [12, 12, 12, 12]
  expect garden.pots.map(pot => pot.recent[40].air.light) == [8, 6, 8, 3]
  expect garden.pots.map(pot => pot.recent[46].air.dryness) == [4, 4, 4, 4]
  expect garden.pots.map(pot => pot.recent[47].air.celsius) == [-3, -3, -3, -3]
}

test "caring for one plant leaves the others alone" (care: Care) {
  var fussed = Garden(first_forecast), plain = Garden(first_forecast)
  fussed.set_care(:turncoat, care)
  fussed.pour_by_hand(:turncoat)
  fussed.skip_to_next(calendar.hours_a_day)
  plain.skip_to_next(calendar.hours_a_day)
  for kind in [Kind.moonjar, :tippler, :thimble] { expect fussed.pot(kind) == plain.pot(kind) }
}

test "nothing changes after the season is over" {
  ended = steady_season(:ajar, Care {})
  var later = copy ended
  later.skip_to_next(calendar.hours_a_week)
  expect later == ended and ended.week() == 11
}

test "a shuffled season has the same weeks, and starts mild" (seed: Int) {
  weeks = shuffled_forecast(seed)
  expect weeks[0] == :mild
  expect weeks.sorted_by(weather => Int(weather))
    == first_forecast.sorted_by(weather => Int(weather))
}

test "a skip ends just as watching every hour would" (start: Period, period: Period, care: Care) {
  var skipped = garden_at(start)
  skipped.set_care(:tippler, care)
  skipped.breathe_on(:moonjar)
  var watched = copy skipped
  skipped.skip_to_next(period)
  while watched.hour < skipped.hour { watched.pass_hour() }
  expect watched == skipped
}
