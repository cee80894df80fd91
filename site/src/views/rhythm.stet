// Charts of a plant's hours, which can be dragged across to look at any of them: its last two days,
// and the rest of the week in a trial.
import ../game
import ../rules/calendar
import ../rules/kinds { Kind }
import ../rules/plant { Reading }
import ../rules/pores { full_reserve, thirst }
import ../rules/pot { hours_remembered }
import ./touch { Touch }

const plot_width = 480

// The plot runs from 0 at the top, for a full store or a full reserve, down to this.
const plot_height = 90

// Below the plot come a row for open pores, a row for sugar, and the names of the times. The cursor
// reaches past the first two sugars of an hour.
const pores_top = 95
const first_sugar_middle = 107
const cursor_height = 117
const tick_baseline = 132
const picture_height = 134

// The plot has so many columns of an hour each, and the last is for the hour before `end`.
data Axis { columns: Int, end: Int }

fn Axis.hour_width(self) -> F64 { F64(plot_width) / F64(@columns) }
fn Axis.left_of(self, hour: Int) -> F64 { @hour_width() * F64(@columns - (@end - hour)) }

fn Axis.column_under(self, pointer: PointerEvent) -> Int {
  (F64(@columns) * pointer.x / pointer.width).floor().to_int_clamped(0, @columns - 1)
}

fn height_of(amount: Int, full: Int) -> Int { plot_height * amount / full }

pub view Rhythm(kind: Kind, recent: List<Reading>) {
  <Chart
    title="The last two days"
    kind={kind}
    hours={recent}
    axis={Axis { columns: hours_remembered, end: game.garden.hour }}
    shown={game.garden.hour - 1 - game.hours_back}
    on.drag_to={game.look_back(hours_remembered - 1 - value)}
  >
    <input
      type="range"
      aria-label="Look back"
      aria-valuetext={game.hours_back.with_noun("hour ago", "hours ago")}
      min={1 - hours_remembered}
      max="0"
      value={-game.hours_back}
      on.input={game.look_back(-value)}
    />
  </Chart>
}

// `place` is which of the hours is being shown.
pub view TrialRhythm(kind: Kind, hours: List<Reading>, first_hour: Int, place: Int) {
  live shown = first_hour + place

  <Chart
    title="A trial"
    kind={kind}
    hours={hours}
    axis={Axis { columns: hours.size, end: first_hour + hours.size }}
    shown={@shown}
    on.drag_to={game.look_ahead(value)}
    on.hover={game.look_ahead(value)}
  >
    <input
      type="range"
      aria-label="Hour of the trial"
      aria-valuetext="{calendar.clock_text(@shown)} on {calendar.day_text(@shown)}"
      min="0"
      max={hours.size - 1}
      value={place}
      on.input={game.look_ahead(value)}
    />
  </Chart>
}

// The plot and its legend. Its handlers are sent the column under the pointer. Its child is a
// slider, which lies unseen over the plot, so that the mouse, a tap and the keys all work as usual.
view Chart(
  title: Str,
  kind: Kind,
  hours: List<Reading>,
  axis: Axis,
  shown: Int,
  children: view(),
  on.drag_to: Int,
  on.hover: Int,
) {
  var touch = Touch.lifted

  fn follow(pointer: PointerEvent) {
    @touch.move(pointer)
    if @touch is :dragging { on.drag_to(axis.column_under(pointer)) }
    if @touch is :lifted and not pointer.touch { on.hover(axis.column_under(pointer)) }
  }

  <div
    class="rhythm"
    style.--columns={axis.columns}
    on.pointerdown={@touch.press(event)}
    on.pointermove={follow(event)}
    on.pointerup={@touch = :lifted}
    on.pointercancel={@touch = :lifted}
  >
    <svg
      viewBox="0 0 {plot_width} {picture_height}"
      role="img"
      aria-label="{title} of {kind.title}'s store, water and pores"
    >
      <rect class="plot" width={plot_width} height={plot_height}/>
      for i, reading in hours key i {
        hour = axis.end - hours.size + i
        <g transform="translate({axis.left_of(hour)} 0)">
          <HourColumn kind={kind} reading={reading} width={axis.hour_width()}/>
          if tick(axis, hour) is some(name) { <text class="tick" y={tick_baseline}>{name}</text> }
        </g>
      }
      <path class="threshold thirst" d={level_line(thirst)}/>
      if kind.plenty is some(plenty) { <path class="threshold plenty" d={level_line(plenty)}/> }
      <polyline class="reserve" points={water_line(axis, hours)}/>
      <rect
        class="cursor"
        x={axis.left_of(shown)}
        y="0.5"
        width={axis.hour_width()}
        height={cursor_height}
        rx="2"
      />
    </svg>
    children()
  </div>
  <Legend kind={kind}/>
}

view HourColumn(kind: Kind, reading: Reading, width: F64) {
  live height = height_of(reading.acid, kind.capacity)

  <rect
    class={if reading.air.light == 0 { "night" } else { "day" }}
    class.glare={reading.glare > 0}
    width={width}
    height={plot_height}
  />
  <rect
    class="acid-bar"
    x={0.1 * width}
    y={plot_height - @height}
    width={0.8 * width}
    height={@height}
  />
  if reading.pores.is_open {
    <rect class="open" y={pores_top} width={width} height="6"/>
  }
  for i in 0..reading.harvest.sugar {
    <circle
      class="made"
      cx={width / 2.0}
      cy={first_sugar_middle + 6 * i}
      r={min(width / 2.0, 2.6)}
    />
  }
}

// A chart of two days or less names each dusk and dawn, and a longer one only has room to name the
// nights. A label too near the right-hand edge would be cut off.
fn tick(axis: Axis, hour: Int) -> Text? {
  if hour % calendar.hours_a_night != 0 or axis.left_of(hour) > F64(plot_width - 40) { return none }
  is_dusk = calendar.is_night(hour)
  if axis.columns <= hours_remembered {
    return if is_dusk { "Dusk" } else { "Dawn" }
  }

  if is_dusk { "Night {calendar.day_of(hour) + 1}" } else { none }
}

fn level_line(reserve: Int) -> Text {
  "M0 {plot_height - height_of(reserve, full_reserve)} H{plot_width}"
}

fn water_line(axis: Axis, hours: [Reading]) -> Text {
  List
    .filled_by(hours.size, i => {
      x = axis.left_of(axis.end - hours.size + i) + axis.hour_width() / 2.0
      y = F64(plot_height * (full_reserve - hours[i].reserve)) / F64(full_reserve)
      "{x},{y.to_fixed(1)}"
    })
    .join(" ")
}

view Legend(kind: Kind) {
  <ul class="legend">
    <li class="of-carbon">"Acid store"</li>
    <li class="of-water">"Water"</li>
    <li class="open">"Pores open"</li>
    <li class="made">"Sugar made"</li>
    <li class="glare">"Burning"</li>
    <li class="line thirst">"Thirsty below here"</li>
    if kind.plenty is not none { <li class="line plenty">"Day breathing above here"</li> }
  </ul>
}
