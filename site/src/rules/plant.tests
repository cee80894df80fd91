const night = Air { light: 0, carbon: 5, dryness: 2, celsius: 15 }
const noon = Air { light: 8, carbon: 8, dryness: 4, celsius: 27 }

fn live(edit plant: Plant, air: Air, hours: Int) -> List<Reading> {
  var readings = List<Reading>()
  for _ in 0..hours { readings.push(plant.live_hour(air)) }
  readings
}

test "a Thimble fills in five hours, empties in three, and then feels the glare" {
  var plant = Plant(:thimble)
  expect live(edit plant, night, 6).map(hour => hour.acid) == [5, 10, 15, 20, 24, 24]
  day = live(edit plant, noon, 4)
  expect day.map(hour => hour.acid) == [16, 8, 0, 0]
  expect day.map(hour => hour.harvest.sugar) == [1, 1, 2, 0]
  expect day.map(hour => hour.glare) == [0, 0, 0, 5]
  expect plant.this_week == Week { sugar: 4, night_carbon: 24, glare: 5 }

  // Six open hours cost three drops each, and four shut ones cost one each.
  expect plant.water.reserve == 450 - 18 - 4
}

test "a well-watered Tippler makes sugar straight from the air" {
  var plant = Plant { ..Plant(:tippler), water: Water { soil: 600, reserve: 900 } }
  _ = live(edit plant, night, 3)
  _ = live(edit plant, noon, 3)
  expect plant.this_week == Week { sugar: 4, day_carbon: 24, sodden_hours: 6, resting_hours: 3 }
}

test "the hours that the pores stay shut are counted by their cause" {
  var plant = Plant(:moonjar)
  _ = live(edit plant, Air { ..night, celsius: 0 }, 2)
  _ = live(edit plant, Air { ..night, dryness: 9 }, 3)
  plant.water.reserve = 150
  _ = live(edit plant, night, 4)
  expect plant.this_week == Week { cold_hours: 2, dry_hours: 3, thirsty_hours: 4 }
}

test "acid that's left at dusk counts as a dim day" {
  var plant = Plant(:moonjar)
  _ = plant.live_hour(night)
  plant.end_day()
  _ = plant.live_hour(night)
  plant.end_day()
  controls = Controls { watering: :weekly, shade: :linen, vent: :ajar }
  plant.end_week(controls)
  expect plant.past_weeks == [Week { night_carbon: 10, dim_days: 1, controls }]
  expect plant.this_week == Week {} and plant.growths() == [Growth.stunted]
}
