// A chart of a plant's last two days, which can be dragged across to look back at any hour.
import ../game
import ../rules/calendar
import ../rules/kinds { Kind }
import ../rules/plant { Reading }
import ../rules/pores { full_reserve, thirst }
import ../rules/pot { hours_remembered }

const hour_width = 10
const plot_width = hour_width * hours_remembered

// The plot runs from 0 at the top, for a full store or a full reserve, down to this.
const plot_height = 90

// The latest hour is always at the right-hand edge.
fn left_of(hours_back: Int) -> Int { plot_width - hour_width * (hours_back + 1) }

fn height_of(amount: Int, full: Int) -> Int { plot_height * amount / full }

pub view Rhythm(kind: Kind, recent: List<Reading>) {
  <div class="rhythm">
    <svg
      viewBox="0 0 {plot_width} 134"
      role="img"
      aria-label="The last two days of {kind.title}'s store, water and pores"
    >
      <rect class="plot" width={plot_width} height={plot_height}/>
      for i, reading in recent key i {
        hours_back = recent.size - 1 - i
        <g transform="translate({left_of(hours_back)} 0)">
          <HourColumn kind={kind} reading={reading} hour={game.garden.hour - 1 - hours_back}/>
        </g>
      }
      <path class="threshold thirst" d={level_line(thirst)}/>
      if kind.plenty is some(plenty) { <path class="threshold plenty" d={level_line(plenty)}/> }
      <polyline class="reserve" points={water_line(recent)}/>
      <rect
        class="cursor"
        x={left_of(game.hours_back)}
        y="0.5"
        width={hour_width}
        height="117"
        rx="2"
      />
    </svg>

    // This lies unseen over the plot, so that the mouse, a finger and the keys all work as usual.
    <input
      type="range"
      aria-label="Look back"
      aria-valuetext={game.hours_back.with_noun("hour ago", "hours ago")}
      min={1 - hours_remembered}
      max="0"
      value={-game.hours_back}
      on.input={game.look_back(-value)}
    />
  </div>
  <ul class="legend">
    <li class="of-carbon">"Acid store"</li>
    <li class="of-water">"Water"</li>
    <li class="open">"Pores open"</li>
    <li class="made">"Sugar made"</li>
    <li class="glare">"Burning"</li>
    <li class="line thirst">"Thirsty below here"</li>
    if kind.plenty is not none { <li class="line plenty">"Day breathing above here"</li> }
  </ul>
}

view HourColumn(kind: Kind, reading: Reading, hour: Int) {
  live height = height_of(reading.acid, kind.capacity)

  <rect
    class={if reading.air.light == 0 { "night" } else { "day" }}
    class.glare={reading.glare > 0}
    width={hour_width}
    height={plot_height}
  />
  <rect class="acid-bar" x="1" y={plot_height - @height} width={hour_width - 2} height={@height}/>
  if reading.pores.is_open { <rect class="open" y="95" width={hour_width} height="6"/> }
  for i in 0..reading.harvest.sugar { <circle class="made" cx="5" cy={107 + 6 * i} r="2.6"/> }

  // A label too near the right-hand edge would be cut off.
  if hour % calendar.hours_a_night == 0 and hour + 3 < game.garden.hour {
    <text class="tick" y="132">
      if calendar.is_night(hour) { "Dusk" } else { "Dawn" }
    </text>
  }
}

fn level_line(reserve: Int) -> Text {
  "M0 {plot_height - height_of(reserve, full_reserve)} H{plot_width}"
}

fn water_line(recent: [Reading]) -> Text {
  List
    .filled_by(recent.size, i => {
      x = left_of(recent.size - 1 - i) + hour_width / 2
      y = F64(plot_height * (full_reserve - recent[i].reserve)) / F64(full_reserve)
      "{x},{y.to_fixed(1)}"
    })
    .join(" ")
}
