// What's outside the window. It's drawn in the window's coordinates, 800 wide.
import math { tau }
import ../rules/air { Weather }
import ../rules/calendar { Hour }

// How far round the sky the moon has gone since it rose at dusk.
fn moon_angle(hour: Hour) -> F64 { tau * F64(calendar.since_dusk(hour)) / 24.0 }

// This runs from 0 in the night to 1 in the day, and is a half at dawn and dusk.
pub fn daylight(hour: Hour) -> F64 { (0.5 - 1.4 * moon_angle(hour).sin()).clamp(0.0, 1.0) }

expect [0, 6, 18].map(hour => daylight(hour)) == [0.5, 0.0, 1.0]

fn twilight(hour: Hour) -> F64 { max(1.0 - 2.0 * moon_angle(hour).sin().abs(), 0.0) }

// A number from 0 to 1 that looks random, but is the same each time, so that stars stay put.
fn scatter(index: Int, salt: F64) -> F64 { ((F64(index) * salt).sin() * 4375.85).floor_mod(1.0) }

pub view Sky(hour: Hour, weather: Weather) {
  <g class="sky {weather.name}">
    <defs>
      <linearGradient id="night-sky" x2="0" y2="1"><stop/><stop offset="1"/></linearGradient>
      <linearGradient id="day-sky" x2="0" y2="1"><stop/><stop offset="1"/></linearGradient>
      <linearGradient id="twilight-sky" x2="0" y2="1">
        <stop/><stop offset="0.55"/><stop offset="0.9"/>
      </linearGradient>
      <radialGradient id="halo"><stop offset="0.2"/><stop offset="1"/></radialGradient>
    </defs>
    <rect width="800" height="340" fill="url(#night-sky)"/>
    <Stars/>
    <rect
      class="day fades"
      width="800"
      height="340"
      fill="url(#day-sky)"
      style.opacity={daylight(hour)}
    />
    <rect
      class="fades"
      width="800"
      height="340"
      fill="url(#twilight-sky)"
      style.opacity={twilight(hour)}
    />
    <Orbiting angle={moon_angle(hour)}>
      <circle r="60" fill="url(#halo)" opacity="0.3"/>
      <path class="moon" d="M4 -21 A21 21 0 1 0 21 7 A17 17 0 0 1 4 -21Z"/>
    </Orbiting>
    <Orbiting angle={moon_angle(hour) + tau / 2.0}>
      <circle r={50 + 7 * weather.sun} fill="url(#halo)"/>
      <circle class="sun" r="25"/>
    </Orbiting>
    <g class="fades" style.opacity={0.2 + 0.65 * daylight(hour)}><Clouds weather={weather}/></g>
    <Town daylight={daylight(hour)}/>
    <Falling weather={weather}/>
  </g>
}

view Orbiting(angle: F64, children: view()) {
  <g
    class="orbit"
    style.transform="translate({400.0 - 330.0 * angle.cos()}px, {270.0 - 160.0 * angle.sin()}px)"
  >
    children()
  </g>
}

view Stars() {
  <g class="stars">
    for i in 1..70 {
      <circle
        cx={800.0 * scatter(i, 12.9)}
        cy={260.0 * scatter(i, 78.2)}
        r={0.5 + scatter(i, 3.7)}
      />
    }
  </g>
}

table cloud_count(weather: Weather) -> Int {
  :rainy              => 11
  :mild or :frosty    => 4
  :windy              => 2
  :sunny or :heatwave => 0
}

view Clouds(weather: Weather) {
  for i in 0..cloud_count(weather) {
    <path
      class="cloud"
      transform="translate({(60 + 197 * i) % 760} {95.0 + 80.0 * scatter(i, 5.1)}) scale({0.8 + scatter(i, 9.3) / 1.5})"
      d="M-40 12 a13 13 0 0 1 4 -25 a22 22 0 0 1 41 -7 a16 16 0 0 1 24 9 a12 12 0 0 1 5 23Z"
    />
  }
}

const hills = "M0 250 Q110 205 240 240 T520 228 T800 236 V340 H0Z"

const roofs =
  "M0 340 V268 l34 -24 34 24 v10 h30 v-24 h10 v-12 h9 v12 h44 v32 l38 -26 38 26 v-16 h56 v18"
    + " l30 -22 30 22 h22 v-52 l15 -38 15 38 v44 h48 l32 -24 32 24 v-14 h14 v-14 h9 v14 h46 v24"
    + " l40 -28 40 28 v-22 h62 v14 l41 -28 41 28 V340Z"

const lamps = "M28 270 h9 v11 h-9Z M128 266 h9 v11 h-9Z M194 282 h9 v11 h-9Z M386 242 h8 v13 h-8Z"
  + " M480 278 h9 v11 h-9Z M610 286 h9 v11 h-9Z M752 278 h9 v11 h-9Z"

view Town(daylight: F64) {
  <path d={hills} fill="#16213f"/>
  <path class="hills fades" d={hills} style.opacity={daylight * daylight}/>
  <path d={roofs} fill="#0d142b"/>
  <path class="roofs fades" d={roofs} style.opacity={daylight * daylight}/>
  <path class="fades" d={lamps} fill="#ffd47e" style.opacity={1.0 - daylight}/>
}

// Rain, snow and blown dust are all dashes that CSS runs along these lines.
view Falling(weather: Weather) {
  if weather is :rainy | :frosty {
    for i in 0..26 {
      <path class="falling" d="M{20 + 32 * i} {-90.0 * scatter(i, 2.3)} l-50 430"/>
    }
  } else if weather == :windy {
    for i in 0..9 {
      <path class="falling" d="M{-300.0 * scatter(i, 2.3)} {40 + 28 * i} q280 -30 550 0 t550 0"/>
    }
  }
}
