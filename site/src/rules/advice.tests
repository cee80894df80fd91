import random
import ./air { Weather }
import ./garden { Garden, shuffled_forecast }
import ./garden_helpers { garden_at, steady_season }
import ./pot { Care }
import ./record { Controls }
import ./watering { Watering }

test "scorching is blamed on the sun only if the store was being filled" {
  expect remedy(Week { glare: 50, cold_hours: 11 }, :moonjar) == :more_shade
  expect remedy(Week { glare: 50, cold_hours: 12 }, :moonjar) == :warmer_nights
  expect remedy(Week { glare: 50, dry_hours: 12 }, :moonjar) == :damper_nights
  expect remedy(Week { glare: 50, thirsty_hours: 12 }, :moonjar) == :more_water
  expect remedy(Week { glare: 50, resting_hours: 12 }, :tippler) == :more_shade
}

test "a stunted plant needs light if its store didn't empty, and otherwise air" {
  expect remedy(Week { dim_days: 3 }, :moonjar) == :less_shade
  expect remedy(Week { dim_days: 2 }, :moonjar) == :more_air
}

test "a cure that's already in place gives way to the next, and then to patience" {
  unwatered = Controls { watering: :none_at_all, shade: :gauze, vent: :shut }
  rested = Week { resting_hours: 12, dim_days: 3, controls: unwatered }
  expect remedy(Week { ..rested, was_watered_by_hand: true }, :tippler) == :less_water
  expect remedy(Week { ..rested, thirsty_hours: 12 }, :tippler) == :more_water
  expect remedy(rested, :tippler) == :less_shade

  burned = Week { glare: 50, cold_hours: 12, controls: unwatered }
  expect remedy(Week { ..burned, thirsty_hours: 12 }, :tippler) == :more_water
  expect remedy(burned, :tippler) == :more_shade
  expect remedy(Week { ..burned, controls: Controls { ..unwatered, shade: :linen } }, :tippler)
    == :patience
}

// A shut window lets in 252 carbon a week. A Moonjar needs 294, and a Turncoat 228.
test "a dim week that ended unshaded is blamed on the window only if that's too narrow" {
  shut = Controls { watering: :weekly, shade: :bare, vent: :shut }
  dim = Week { dim_days: 3, controls: shut }
  expect remedy(dim, :moonjar) == :more_air
  expect remedy(dim, :turncoat) == :patience
  expect remedy(Week { ..dim, controls: Controls { ..shut, vent: :ajar } }, :moonjar) == :patience
  expect remedy(Week { ..dim, cold_hours: 12 }, :moonjar) == :more_air
}

test "a wider window is held back by dry night air, and by frost unless the window ended shut" {
  shut = Controls { watering: :weekly, shade: :bare, vent: :shut }
  frosted = Week { cold_hours: 12, controls: shut }
  kind = each(Kind.all)
  expect remedy(frosted, kind) == :more_air
  expect remedy(Week { ..frosted, dry_hours: 12 }, kind) == :patience
  expect remedy(Week { ..frosted, controls: Controls { ..shut, vent: :ajar } }, kind) == :patience
  expect remedy(Week { ..frosted, controls: none }, kind) == :warmer_nights
}

// A Tippler's sunny third week, after two with the care that it starts with.
fn sunny_week(care: Care) -> Week {
  var season = garden_at(2 * calendar.hours_a_week)
  season.set_care(:tippler, care)
  season.skip_to_next(calendar.hours_a_week)
  season.pot(:tippler).plant.past_weeks[2]
}

test "a scorched plant that has begun to breathe by day needs shade, and not less water" {
  week = sunny_week(Care { watering: :twice_weekly })
  expect week.growth(:tippler) == :scorched and week.resting_hours >= 12
  expect sunny_week(Care { watering: :weekly }).glare > week.glare
  expect sunny_week(Care { watering: :twice_weekly, shade: :gauze }).glare < week.glare
  expect remedy(week, :tippler) == :more_shade
}

// This is why a thirsty plant that's on "4 times" needs only patience.
test "the most frequent watering ends any thirst within a day, and keeps it away" {
  var season = Garden(List.filled(calendar.weeks_a_season, each(Weather.all)))
  season.set_vent(each(Vent.all))
  for kind in Kind.all { season.set_care(kind, Care { watering: :none_at_all }) }
  season.skip_to_next(3 * calendar.hours_a_week)
  expect season.pots.all(pot => pot.plant.water.reserve == 0)
  for kind in Kind.all { season.set_care(kind, Care { watering: :often }) }
  season.skip_to_next(6 * calendar.hours_a_week)
  for pot in season.pots {
    expect pot.plant.past_weeks[3].thirsty_hours < calendar.hours_a_day
    expect pot.plant.past_weeks[4..].map(week => week.thirsty_hours) == [0, 0]
  }
}

fn can_follow(advice: Remedy, vent: Vent, care: Care) -> Bool {
  match advice {
    :patience => true
    :more_water => care.watering != :often
    :damper_nights => care.watering != :often and vent != :shut
    :less_water => care.watering != :none_at_all
    :more_shade => care.shade != :linen
    :less_shade => care.shade != :bare
    :more_air => vent != :wide
    :warmer_nights => vent == :wide
    :less_draft => vent != :shut
  }
}

test "no steady routine gets advice that the controls can't follow" {
  (vent, watering, shade) = (each(Vent.all), each(Watering.all), each(Shade.all))
  care = Care { watering, shade }
  season = steady_season(vent, care)
  for kind in Kind.all {
    for week in season.pot(kind).plant.past_weeks {
      if remedy(week, kind) is some(advice) {
        expect can_follow(advice, vent, care)

        // With no earlier care, there's nothing to recover from.
        expect advice != :patience
      }
    }
  }
}

test "a gardener who keeps changing the care gets no advice that the controls can't follow" (
  seed: Int,
) {
  period = each(calendar.hours_a_week, 42)
  var season = Garden(shuffled_forecast(seed)), rng = random.new(seed), poured = List<Kind>()
  while not season.is_over() {
    season.set_vent(Vent.all[rng.below(3)])
    for kind in Kind.all {
      care = Care { watering: Watering.all[rng.below(4)], shade: Shade.all[rng.below(3)] }
      season.set_care(kind, care)
      if rng.below(8) == 0 {
        season.pour_by_hand(kind)
        poured.push(kind)
      }
    }

    season.skip_to_next(period)
    if not season.is_between_weeks() { continue }
    for kind in Kind.all {
      week = season.pot(kind).plant.past_weeks.last() else panic("no week has ended")
      advice = remedy(week, kind) else continue
      can_put_down_the_can = advice == :less_water and poured.has(kind)
      expect can_put_down_the_can or can_follow(advice, season.vent, season.pot(kind).care)
    }

    poured.clear()
  }
}
