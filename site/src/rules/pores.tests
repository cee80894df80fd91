const night = Air { light: 0, carbon: 5, dryness: 3, celsius: 12 }
const noon = Air { light: 8, carbon: 8, dryness: 4, celsius: 27 }

test "every kind breathes by night on a middling reserve" (kind: Kind) {
  expect decide(kind, 500, night) == :night_breathing
  expect decide(kind, 500, noon) == :shut_for_the_day
}

test "a Tippler swaps night for day when its reserve reaches 65%" {
  expect decide(:tippler, 649, night) == :night_breathing
  expect decide(:tippler, 650, night) == :shut_for_the_night
  expect decide(:tippler, 649, noon) == :shut_for_the_day
  expect decide(:tippler, 650, noon) == :day_breathing
}

test "a Moonjar and a Thimble never breathe by day" (reserve: Reserve) {
  expect not decide(:moonjar, reserve, noon).is_open
  expect not decide(:thimble, reserve, noon).is_open
}

test "thirst, frost and dry air each keep the pores shut" {
  expect decide(:moonjar, 200, night) == :night_breathing
  expect decide(:moonjar, 199, night) == :too_thirsty
  expect decide(:moonjar, 900, Air { ..night, celsius: 4 }) == :too_cold
  expect decide(:moonjar, 800, Air { ..night, dryness: 9 }) == :night_breathing
  expect decide(:moonjar, 799, Air { ..night, dryness: 9 }) == :too_dry
}

test "breathing costs less water by night than by day" {
  expect water_lost(:shut_for_the_day, noon) == 1
  expect water_lost(:night_breathing, night) == 4
  expect water_lost(:day_breathing, noon) == 9
}
