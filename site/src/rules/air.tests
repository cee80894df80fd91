test "the wider the window, the more of the night comes in" {
  expect air_at(3, :frosty, :shut, :bare) == Air { light: 0, carbon: 3, dryness: 2, celsius: 19 }
  expect air_at(3, :frosty, :ajar, :bare) == Air { light: 0, carbon: 5, dryness: 2, celsius: 8 }
  expect air_at(3, :frosty, :wide, :bare) == Air { light: 0, carbon: 7, dryness: 2, celsius: -3 }
  expect Vent.all.map(vent => air_at(3, :windy, vent, :bare).dryness) == [2, 5, 9]
}

test "the light rises to noon, and shade cuts it" {
  lights = List.filled_by(12, i => air_at(12 + i, :sunny, :shut, :bare).light)
  expect lights == [2, 5, 7, 8, 10, 10, 10, 10, 8, 7, 5, 2]
  expect Shade.all.map(shade => air_at(18, :sunny, :shut, shade).light) == [10, 7, 4]
}

test "the window matters only by night, and shade only by day" (
  hour: Hour,
  weather: Weather,
  vent: Vent,
  shade: Shade,
) {
  plain = if calendar.is_night(hour) {
    air_at(hour, weather, vent, :bare)
  } else {
    air_at(hour, weather, :shut, shade)
  }

  expect air_at(hour, weather, vent, shade) == plain
}
