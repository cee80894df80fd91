// The chosen rosette from above, beside the weeks that grew it.
import ../game
import ../narration
import ../rules/advice
import ../rules/calendar
import ../rules/carbon { Carbon }
import ../rules/kinds { Kind }
import ../rules/plant { Plant, weeks_to_flower }
import ../rules/record { Week }
import ./rosette { Rosette, Specimen }
import ./tallies { Settings, Tallies }

pub view PlantRecord(plant: Plant) {
  live picked = game.picked_week
  live kind = plant.kind()

  // Until a week is picked, the note is about the latest.
  live noted = @picked else (plant.past_weeks.size - 1)

  <section class="record card" aria-labelledby="record-title">
    <svg
      class="from-above"
      viewBox="-108 -108 216 216"
      role="img"
      aria-label="{@kind.title} from above"
    >
      <circle r="104"/>
      <g transform="scale(1.06)">
        <Rosette kind={@kind} growths={plant.growths()} tilt={90.0} picked={@picked}/>
      </g>
    </svg>
    <div class="pages">
      <hgroup>
        <h2 id="record-title">"{@kind.title}'s record"</h2>
        <p class="progress">{progress(plant)}</p>
      </hgroup>
      <div class="weeks">
        for number in 0..calendar.weeks_a_season {
          <WeekButton
            kind={@kind}
            number={number}
            week={plant.past_weeks.get(number)}
            is_picked={@picked == number}
            on.press={game.toggle_week(number)}
          />
        }
      </div>
      if plant.past_weeks.get(@noted) is some(week) {
        <Note kind={@kind} number={@noted} week={week}/>
      } else {
        <p class="note">
          "Each week grows five new leaves at the heart, and they keep the marks of that week for good. Finish a week to see the first."
        </p>
      }
      <Ledger carbon={plant.carbon}/>
    </div>
  </section>
}

fn progress(plant: Plant) -> Text {
  plump = plant.plump_weeks()
  outlook = if plant.is_flowering() {
    "It's in flower."
  } else if not plant.can_flower() {
    "It needed {weeks_to_flower} to flower this season."
  } else {
    "{weeks_to_flower - plump} more, and it will flower."
  }

  "{plump.with_noun("plump week", "plump weeks")}. {outlook}"
}

view WeekButton(kind: Kind, number: Int, week: Week?, is_picked: Bool, on.press) {
  live growth = week.map(past => past.growth(kind))

  <button class="plain week" disabled={week is none} aria-pressed={is_picked} on.click={on.press()}>
    <Specimen kind={kind} growth={@growth}/>
    <small>"Week {number + 1}"</small>
    if @growth is some(grown) { <span class={grown.name}>{grown.title}</span> }
  </button>
}

view Note(kind: Kind, number: Int, week: Week) {
  <p class="note">
    <strong>"Week {number + 1}, {game.garden.forecast[number].title.lower_ascii()}. "</strong>
    {narration.describe_week(week, kind)}
    if advice.remedy(week, kind) is some(remedy) { " "<em>{remedy.tip}</em> }
  </p>
  <Tallies kind={kind} week={week}/>
  if week.controls is some(controls) { <Settings lead="It ended with" controls={controls}/> }
}

view Ledger(carbon: Carbon) {
  <p class="ledger">
    <b>"{carbon.breathed.with_commas()} carbon"</b>
    " breathed in = "
    <b class="of-sugar">"{carbon.sugar.with_commas()} sugar"</b>
    " × 6 + "
    <b>{carbon.loose}</b>
    " toward the next + "
    <b>{carbon.acid}</b>
    " in the store"
  </p>
}
