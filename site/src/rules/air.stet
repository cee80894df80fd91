// The air at a leaf, which follows from the weather, the hour, the window, the shade and any
// breath.
import json { Json }
import ./calendar { Hour }

// Each week has one kind of weather. sun is the light at noon, and low is the night's low in °C.
pub table Weather | title: Str | sun: Int | day_dryness: Int | night_dryness: Int | low: Int {
  mild            | "Mild"     | 8        | 4                | 3                  | 12
  sunny           | "Sunny"    | 10       | 5                | 3                  | 14
  rainy           | "Rain"     | 5        | 2                | 1                  | 10
  heatwave        | "Heatwave" | 13       | 8                | 5                  | 24
  windy           | "Dry wind" | 8        | 7                | 9                  | 14
  frosty          | "Frost"    | 7        | 3                | 2                  | -3
}

pub Weather is Json

// How far the window is open at night. It lets in fresh carbon, and a share of the weather too.
pub table Vent | title: Str | carbon: Int | outside_percent: Int {
  shut         | "Shut"     | 3           | 0
  ajar         | "Ajar"     | 5           | 50
  wide         | "Wide"     | 7           | 100
}

pub Vent is Json

pub table Shade | title: Str | light_percent: Int {
  bare          | "None"     | 100
  gauze         | "Gauze"    | 65
  linen         | "Linen"    | 35
}

pub Shade is Json

// Light, carbon and dryness share one scale. No air's carbon is really this high (see
// `record.most_carbon`), but the type alone shows that a season's total can't overflow.
pub const top_level = 15

pub type Level = Int where 0 <= it <= top_level

pub const carbon_in_a_breath = 6

// carbon is how many units open pores can take from this air in an hour, counting any breath's.
pub data Air { light: Level, carbon: Level, dryness: Level, celsius: Int, has_breath: Bool = false }

pub Air is Json

const room = Air { light: 0, carbon: 8, dryness: 2, celsius: 19 }

// The sun's strength in each hour from dawn, as a percentage of its strength at noon.
const sun_percent: List<Int> = [20, 45, 65, 80, 95, 100, 100, 95, 80, 65, 45, 20]

pub fn air_at(
  hour: Hour,
  weather: Weather,
  vent: Vent,
  shade: Shade,
  has_breath: Bool = false,
) -> Air {
  claim (result.light == 0) == (hour % 24 < 12)
  claim result.has_breath == (has_breath and hour % 24 < 12)
  claim if hour % 24 < 12 {
    result.carbon == vent.carbon + (if has_breath { 6 } else { 0 })
  }

  claim never panics

  if calendar.is_night(hour) {
    night_air(weather, vent, has_breath)
  } else {
    day_air(hour, weather, shade)
  }
}

fn night_air(weather: Weather, vent: Vent, has_breath: Bool) -> Air {
  Air {
    light: 0,
    carbon: vent.carbon + (if has_breath { carbon_in_a_breath } else { 0 }),
    dryness: mix(room.dryness, weather.night_dryness, vent.outside_percent),
    celsius: mix(room.celsius, weather.low, vent.outside_percent),
    has_breath,
  }
}

fn day_air(hour: Hour, weather: Weather, shade: Shade) -> Air {
  sun = weather.sun * sun_percent[calendar.since_dusk(hour) - calendar.hours_a_night]
  light = (sun * shade.light_percent).ceil_div(100 * 100)
  Air { ..room, light, dryness: weather.day_dryness, celsius: room.celsius + light }
}

fn mix(inside: Int, outside: Int, outside_percent: Int) -> Int {
  inside + (outside - inside) * outside_percent / 100
}
