// Whether whole seasons reward the care that they should.
import ./air { Shade, Vent }
import ./calendar
import ./garden { Forecast, Garden, first_forecast, shuffled_forecast }
import ./garden_helpers { finish_weeks, steady_season }
import ./kinds { Kind }
import ./pot { Care }
import ./record { Growth }
import ./watering { Watering }

// How a week would go for one plant. A plump week is best, and then a middling reserve.
fn rating(garden: Garden, kind: Kind, care: Care) -> Int {
  var trial = copy garden
  trial.set_care(kind, care)
  trial.skip_to_next(calendar.hours_a_week)
  plant = trial.pot(kind).plant
  1000 * plant.plump_weeks() - (plant.water.reserve - 500).abs()
}

// Plays a season as a gardener would who tries every choice a week ahead.
fn tended_season(forecast: Forecast) -> Garden {
  cares = Watering.all.flat_map(watering => Shade.all.map(shade => Care { watering, shade }))
  var garden = Garden(forecast)
  while not garden.is_over() {
    vent: Vent = if garden.weather() == :heatwave {
      :wide
    } else if garden.weather() == :windy {
      :shut
    } else {
      :ajar
    }

    garden.set_vent(vent)
    for kind in Kind.all {
      garden.set_care(kind, cares.max_by(care => rating(garden, kind, care)) else Care {})
    }

    garden.skip_to_next(calendar.hours_a_week)
  }

  garden
}

test "a careful gardener can bring all four into flower" {
  set_time_limit(120s)
  garden = tended_season(each(first_forecast, shuffled_forecast(1), shuffled_forecast(2)))
  expect garden.pots.all(pot => pot.plant.is_flowering())
}

test "no one routine brings all four plants into flower" {
  for vent in Vent.all {
    for watering in Watering.all {
      for shade in Shade.all {
        garden = steady_season(vent, Care { watering, shade })
        expect garden.pots.any(pot => not pot.plant.is_flowering())
      }
    }
  }
}

test "plenty of water makes the switching kinds fast and floppy, and rots the others" {
  lean = steady_season(:ajar, Care { watering: :weekly })
  lush = steady_season(:ajar, Care { watering: :often })
  expect lush.pots.map(pot => pot.plant.growths()[2]) == [Growth.soggy, :floppy, :floppy, :soggy]
  for kind in [Kind.turncoat, :tippler] {
    expect lush.pot(kind).plant.carbon.sugar > lean.pot(kind).plant.carbon.sugar * 5 / 4
  }
}

test "a plant that's never watered is parched, and recovers once it is" {
  var garden = Garden(first_forecast)
  garden.set_care(:moonjar, Care { watering: :none_at_all })
  finish_weeks(edit garden, 3)
  garden.set_care(:moonjar, Care { watering: :twice_weekly })
  finish_weeks(edit garden, 2)

  // The first week back is rainy, and the leaves spend part of it refilling.
  expect garden.pot(:moonjar).plant.growths()[1..] == [Growth.parched, :parched, :stunted, :plump]
}
