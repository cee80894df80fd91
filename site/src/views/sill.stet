// The window, seen from the room.
import ../game
import ../rules/air { Vent }
import ../rules/calendar
import ./sky { Sky }

const pane_width = 200

pub view Sill() {
  live hour = game.garden.hour
  live vent = if calendar.is_night(@hour) { game.garden.vent } else { Vent.shut }

  <svg class="sill" viewBox="0 0 800 400" role="img" aria-label="Four succulents on a windowsill">
    <Sky hour={@hour} weather={game.garden.weather()}/>
    <Frame/>
    <rect
      class="dusk"
      width="800"
      height="400"
      mask="url(#woodwork)"
      style.opacity={0.6 * (1.0 - sky.daylight(@hour))}
    />
    <Fanlights vent={@vent}/>
  </svg>
}

const woodwork =
  "M0 0 H800 V400 H0Z M12 12 V52 H195 V12Z M205 12 V52 H395 V12Z M405 12 V52 H595 V12Z"
    + " M605 12 V52 H788 V12Z M12 62 V318 H195 V62Z M205 62 V318 H395 V62Z M405 62 V318 H595 V62Z"
    + " M605 62 V318 H788 V62Z"

view Frame() {
  <mask id="woodwork"><path d={woodwork} fill="white"/></mask>
  <path class="paint" d={woodwork}/>
  <rect class="board" y="330" width="800" height="56"/>
  <rect class="edge" y="386" width="800" height="14"/>
}

// The small top windows, which tilt open at night.
view Fanlights(vent: Vent) {
  <g class="fanlights {vent.name}">
    for i in 0..4 {
      <g transform="translate({pane_width * i + pane_width / 2} 12)">
        <path
          class="draft"
          d="M-55 34 q-22 40 0 75 t0 70 M0 30 q22 45 0 85 t0 70 M55 34 q-22 40 0 75 t0 70"
        />
        <rect class="fanlight" x="-90" y="1" width="180" height="38"/>
      </g>
    }
  </g>
}
