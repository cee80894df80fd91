// A leaf cut open along its length. Each dot is one unit of carbon, and each ray one of light.
import math { tau }
import ../rules/carbon { carbon_per_sugar }
import ../rules/kinds { Kind }
import ../rules/plant { Reading }
import ../rules/pores { full_reserve }

const picture_width = 560

// The leaf's top, its middle vein and its underside.
const top = 66
const vein = 141
const bottom = 216

// The cells stand in two rows, and each holds one sugar's worth of carbon.
const first_column = 162
const column_width = 54
const ring_x = 88

fn column_x(column: Int) -> Int { first_column + column_width * column }

fn outline(last_x: Int) -> Text {
  "M20 122 C56 120 62 {top} 130 {top} H{last_x} c60 0 90 40 100 66 c-8 44 -40 84 -100 84"
    + " H130 C62 {bottom} 56 162 20 160Z"
}

pub view Cutaway(kind: Kind, reading: Reading) {
  live cells = kind.capacity / carbon_per_sugar
  live columns = @cells / 2
  live last_x = column_x(@columns - 1)
  live water_line = bottom - (bottom - top) * reading.reserve / full_reserve

  <svg
    class="cutaway {kind.name}"
    class.lit={reading.air.light > 0}
    viewBox="0 0 {picture_width} 296"
    role="img"
    aria-label="Inside a {kind.title} leaf"
  >
    <g transform="translate({(picture_width - @last_x - 100) / 2} 0)">
      <clipPath id="inside-leaf"><path d={outline(@last_x)}/></clipPath>
      <Rays reading={reading} last_x={@last_x}/>
      <path class="flesh" d={outline(@last_x)}/>
      <g clip-path="url(#inside-leaf)">
        <rect class="water" y={@water_line} width={picture_width} height="150"/>
        <path class="chlorophyll" d={outline(@last_x)}/>
      </g>
      <path class="skin" d={outline(@last_x)}/>
      <path class="stem" d="M12 60 V222"/>
      <path class="vein" d="M12 {vein} H{@last_x + 60}"/>
      if reading.harvest.carbon_used() > 0 {
        <path class="flow carbon" d="M{@last_x + 20} {vein} H{ring_x + 26}"/>
      }
      for cell in 0..@cells {
        <g transform="translate({column_x(cell / 2)} {vein - 31 + 62 * (cell % 2)})">
          <Cell acid={(reading.acid - carbon_per_sugar * cell).clamp(0, carbon_per_sugar)}/>
        </g>
      }
      <SugarRing reading={reading}/>
      for column in 0..@columns {
        <g transform="translate({column_x(column)} {bottom})"><Pore reading={reading}/></g>
      }
      <Captions last_x={@last_x} is_open={reading.pores.is_open}/>
    </g>
  </svg>
}

// The rays that find carbon to work on come first, and those that burn come last.
view Rays(reading: Reading, last_x: Int) {
  live light = reading.air.light
  live used = reading.harvest.carbon_used()

  for ray in 0..@light {
    <path
      class="ray"
      class.used={ray < @used}
      class.burning={ray >= @light - reading.glare}
      d="M{100 + (last_x - 100) * (2 * ray + 1) / (2 * @light)} 8 l18 {top - 16}"
    />
  }
}

view Cell(acid: Int) {
  <rect class="cell" x="-25" y="-25" width="50" height="50" rx="19"/>
  <circle class="vacuole" r="21" style.opacity={F64(acid) / 16.0}/>
  <g class="acid"><Dots filled={acid} radius={13.0}/></g>
}

// Six places for carbon, at the corners of a hexagon.
view Dots(filled: Int, radius: F64) {
  for dot in 0..carbon_per_sugar {
    angle = tau * F64(dot) / F64(carbon_per_sugar)
    <circle
      class="dot"
      class.filled={dot < filled}
      r={if dot < filled { 5.2 } else { 2.0 }}
      cx={radius * angle.sin()}
      cy={-radius * angle.cos()}
    />
  }
}

const hexagon = "M0 -20 17.3 -10 V10 L0 20 -17.3 10 V-10Z"

// The sugar that's being built, and any that were finished this hour, on their way to the stem.
view SugarRing(reading: Reading) {
  <g class="ring" transform="translate({ring_x} {vein})">
    <path class="frame" d={hexagon}/>
    <Dots filled={reading.loose} radius={20.0}/>
    for i in 0..reading.harvest.sugar {
      <g transform="translate({-40 - 19 * i} 0) scale(0.48)"><path class="sugar" d={hexagon}/></g>
    }
  </g>
}

// A pore is a gap between two guard cells, which swell apart to open it.
view Pore(reading: Reading) {
  <g class="pore" class.open={reading.pores.is_open}>
    <rect class="gap" x="-9" y="-13" width="18" height="19"/>
    if reading.breathed() > 0 {
      <path class="flow carbon inward" d="M-20 52 Q-2 40 -2 4 V-20"/>
    }
    if reading.pores.is_open { <path class="flow vapor" d="M3 -4 Q3 34 20 48"/> }
    <ellipse class="guard left" cx="-7" rx="7" ry="9"/>
    <ellipse class="guard right" cx="7" rx="7" ry="9"/>
  </g>
}

view Captions(last_x: Int, is_open: Bool) {
  <g class="captions">
    <path d="M{ring_x - 8} {vein + 22} L62 228 M{last_x + 18} {vein - 48} l36 -42 M{last_x + 62} 178 l12 34"/>
    <text class="of-sugar" x="62" y="243">"6 carbon"</text>
    <text class="of-sugar" x="62" y="258">"make 1 sugar"</text>
    <text class="of-carbon" x={last_x + 62} y="44">"Acid store"</text>
    <text class="of-water" x={last_x + 78} y="227">"Water"</text>
    <text x={(first_column + last_x) / 2} y="288">
      if is_open { "Pores open" } else { "Pores shut" }
    </text>
  </g>
}
