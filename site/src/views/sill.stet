// The window, seen from the room.
import ../game
import ../rules/air { Shade, Vent }
import ../rules/calendar
import ../rules/kinds { Kind }
import ../rules/pot { Pot }
import ../rules/record { Growth }
import ../rules/water
import ./rosette { Flowers, Rosette }
import ./sky { Sky }

const pane_width = 200

pub view Sill() {
  live hour = game.garden.hour
  live vent = if calendar.is_night(@hour) { game.garden.vent } else { Vent.shut }

  <div class="sill" role="img" aria-label="Four succulents on a windowsill">
    <svg viewBox="0 0 800 400" style.--daylight="{100.0 * sky.daylight(@hour)}%">
      <Sky hour={@hour} weather={game.garden.weather()}/>
      for i, pot in game.garden.pots key i { <Blind pane={i} shade={pot.care.shade}/> }
      <Frame/>
      <Fanlights vent={@vent}/>
      for i, pot in game.garden.pots key i { <Flowerpot pot={pot}/> }
    </svg>

    // The leaves change only once a week. On a layer of their own, they aren't repainted with the
    // sky.
    <svg class="foliage" viewBox="0 0 800 400">
      for i, pot in game.garden.pots key i {
        <Crown
          kind={pot.plant.kind()}
          growths={pot.plant.growths()}
          bells={if pot.plant.is_flowering() { pot.plant.plump_weeks() } else { 0 }}
        />
      }
    </svg>
  </div>
}

// A fanlight, and the pane below it.
fn openings(pane: Int) -> Text {
  "M{pane_width * pane + 7} 12 v40 h186 v-40Z m0 50 v256 h186 v-256Z"
}

view Frame() {
  <path class="paint" d="M0 0 H800 V400 H0Z {List.filled_by(4, openings).join(" ")}"/>
  <rect class="board" y="330" width="800" height="56"/>
  <rect class="edge" y="386" width="800" height="14"/>
}

// The small top windows, which tilt open at night.
view Fanlights(vent: Vent) {
  <g class="fanlights {vent.name}">
    for i in 0..4 {
      <g transform="translate({pane_width * i + pane_width / 2} 12)">
        <path
          class="draft"
          d="M-55 34 q-22 40 0 75 t0 70 M0 30 q22 45 0 85 t0 70 M55 34 q-22 40 0 75 t0 70"
        />
        <rect class="fanlight" x="-92" y="1" width="184" height="38"/>
      </g>
    }
  </g>
}

view Blind(pane: Int, shade: Shade) {
  <g transform="translate({pane_width * pane} 62)">
    <g class="blind {shade.name}">
      <rect class="cloth" width={pane_width} height="215"/>
      <path class="weave" d="M{pane_width / 2} 0 V215"/>
      <rect class="hem" y="212" width={pane_width} height="5"/>
    </g>
  </g>
}

// Puts its children at the middle of a pot's soil. A click on them picks that plant, as the labels
// below the sill also do for the keyboard.
view InPot(kind: Kind, children: view()) {
  <g
    class="potted {kind.name}"
    role="presentation"
    transform="translate({pane_width * Int(kind) + pane_width / 2} 280)"
    on.click={game.select(kind)}
  >
    children()
  </g>
}

const pot_side = "M-56 4 L-43 76 A43 14 0 0 0 43 76 L56 4Z"

view Flowerpot(pot: Pot) {
  live kind = pot.plant.kind()

  <InPot kind={@kind}>
    <ellipse class="shadow" class.selected={game.selected == @kind} cy="84" rx="62" ry="15"/>
    <path class="clay" d={pot_side}/>
    <path
      class="damp"
      d={pot_side}
      style.opacity={F64(pot.plant.water.soil) / F64(water.full_pot)}
    />
    <path class="shine" d="M-47 30 L-38 74 l9 4 L-35 34Z"/>
    <path class="clay rim" d="M-60 0 v13 A60 24 0 0 0 60 13 V0 A60 24 0 0 0 -60 0Z"/>
    <ellipse class="soil" rx="54" ry="20"/>
    if pot.recent.last() is some(latest) and latest.pores.is_open { <DriftingCarbon/> }
  </InPot>
}

view Crown(kind: Kind, growths: List<Growth>, bells: Int) {
  <InPot kind={kind}>
    <g transform="translate(0 -6) scale(1.12)">
      <Rosette kind={kind} growths={growths} tilt={42.0}/>
    </g>
    if bells > 0 {
      <g transform="scale(0.88)"><Flowers kind={kind} bells={bells}/></g>
    }
  </InPot>
}

// Specks of carbon that drift in to a plant while its pores are open.
view DriftingCarbon() {
  <path
    class="drifting-carbon"
    d="M-95 -95 Q-45 -85 -32 -38 M-35 -135 Q-5 -95 -8 -48 M45 -130 Q10 -100 14 -46 M95 -85 Q55 -80 38 -34"
  />
}
