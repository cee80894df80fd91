// What the gardener is told about the week: its weather, and at its end, how each plant did.
import icons { Icon }
import ../game
import ../rules/advice
import ../rules/garden { Garden }
import ../rules/plant { Plant }
import ../rules/pores
import ../rules/record { Week }
import ./forecast

pub view Bulletin() {
  live garden = game.garden
  live weather = @garden.weather()

  if game.is_save_unreadable {
    <p class="unreadable" role="alert">
      "Your saved garden couldn't be read. If you play on, this one takes its place."
    </p>
  }
  <div class="bulletin">
    <p role="status">
      if @garden.is_over() {
        <strong>"The season is over. "</strong>
        {season_result(@garden)}
      } else {
        <strong>
          "{if @garden.is_between_weeks() { "Coming up" } else { "This week" }}: {@weather.title.lower_ascii()}. "
        </strong>
        {forecast.outlook(@weather)}
      }
    </p>
    if @garden.is_over() {
      <button class="small primary" on.click={await game.start_over()}>
        <Icon name={icons.sprout}/>"Grow another season"
      </button>
    } else if @garden.is_between_weeks() and not game.is_playing {
      <button class="small primary" on.click={game.toggle_playing()}>
        "Start week {@garden.week() + 1}"
      </button>
    }
  </div>
}

fn season_result(garden: Garden) -> Text {
  names = garden.pots.filter(pot => pot.plant.is_flowering()).map(pot => pot.plant.kind().title)
  flowers = match names.size {
    0 => "None flowered"
    1 => "{names[0]} flowered"
    4 => "All four flowered"
    else => "{names[..names.size - 1].join(", ")} and {names[names.size - 1]} flowered"
  }

  plump = garden.pots.sum(pot => pot.plant.plump_weeks())
  "{flowers}, with {plump} of {garden.pots.size * garden.forecast.size} weeks plump."
}

// A card in the pane above each plant, while the clock waits between weeks.
pub view Verdicts() {
  if game.garden.is_between_weeks() and not game.garden.is_over() {
    <ul class="verdicts" aria-label="How week {game.garden.week()} went">
      for i, pot in game.garden.pots key i { <li><Verdict plant={pot.plant}/></li> }
    </ul>
  }
}

view Verdict(plant: Plant) {
  kind = plant.kind()
  week = plant.past_weeks.last() else return
  growth = week.growth(kind)

  <button class="plain verdict {growth.name}" on.click={game.select(kind)}>
    <strong><span class="name">"{kind.title}: "</span>{growth.title}</strong>
    <small>{comment(week, plant)}</small>
  </button>
}

// A plump week can still leave a plant at the edge of thirst, which the next week would punish.
fn comment(week: Week, plant: Plant) -> Text {
  if advice.remedy(week, plant.kind()) is some(remedy) { return remedy.tip }
  if plant.water.reserve < pores.thirst {
    "But now it's thirsty."
  } else {
    "It made {week.sugar} sugar."
  }
}
