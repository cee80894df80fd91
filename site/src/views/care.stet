// The gardener's controls.
import icons { Icon }
import ../game
import ../rules/air { Shade, Vent }
import ../rules/garden { Breath }
import ../rules/water { Water }
import ../rules/watering { Watering }
import ./choice { Choice }

pub view CarePanel() {
  live care = game.selected_pot.care
  live name = game.selected.title
  live breath = game.garden.breath(game.selected)

  <fieldset class="care card" aria-label="Care" disabled={game.garden.is_over()}>
    <div>
      <h3><Icon name={icons.droplet}/>"Water {@name} each week"</h3>
      <Choice
        name="Watering"
        options={Watering.all}
        chosen={@care.watering}
        on.choose={game.set_watering(value)}
      >
        view label(watering) { {watering.title} }
      </Choice>
      <p class="can">{can_text(@care.watering)}</p>
      <p>
        <button class="small" on.click={game.pour_by_hand()}>"Water now"</button>
        <span class="soil" class.sodden={game.selected_pot.plant.water.is_sodden()}>
          {soil_text(game.selected_pot.plant.water)}
        </span>
      </p>
      <p>
        <button class="small" disabled={@breath != :available} on.click={game.breathe()}>
          "Breathe on it"
        </button>
        <span class="breath-note" class.coming={@breath == :on_its_way}>
          {breath_text(@breath)}
        </span>
      </p>
    </div>
    <div>
      <h3><Icon name={icons.blinds}/>"Shade {@name}"</h3>
      <Choice
        name="Shade"
        options={Shade.all}
        chosen={@care.shade}
        on.choose={game.set_shade(value)}
      >
        view label(shade) { {shade.title} }
      </Choice>
      <p class="sunlight">"It gets {@care.shade.light_percent}% of the sun."</p>
    </div>
    <div>
      <h3><Icon name={icons.moon}/>"Night window, for all"</h3>
      <Choice
        name="Night window"
        options={Vent.all}
        chosen={game.garden.vent}
        on.choose={game.set_vent(value)}
      >
        view label(vent) { {vent.title} }
      </Choice>
      <p class="fresh">"Up to {game.garden.vent.carbon} carbon an hour."</p>
    </div>
  </fieldset>
}

fn can_text(watering: Watering) -> Text {
  var nights = watering.nights().map(night => "{night}")
  last = nights.pop() else return "The can doesn't come."
  if nights.is_empty() { return "The can comes on night {last}." }
  "The can comes on nights {nights.join(", ")} and {last}."
}

table breath_text(breath: Breath) -> Str {
  :available   => "Once a night."
  :on_its_way  => "A breath is on its way."
  :had_tonight => "It's had one tonight."
  :not_by_day  => "Only at night."
  :season_over => "The season is over."
}

fn soil_text(pot: Water) -> Str {
  if pot.is_sodden() {
    "The soil is sodden."
  } else if pot.soil > 0 {
    "The soil is damp."
  } else {
    "The soil is dry."
  }
}
