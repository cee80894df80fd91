// A week's five gauges, each against its limit, and the controls that it had.
import ../rules/kinds { Kind }
import ../rules/limits { Measure }
import ../rules/record { Controls, Week }

// Every bar has its limit this far along, which leaves room to show how far over it a week went.
const limit_percent = 60

pub view Tallies(kind: Kind, week: Week) {
  <dl class="tallies" style.--limit="{limit_percent}%">
    for measure in Measure.all {
      limit = measure.limit(week, kind)
      <div
        class={measure.name}
        class.broken={measure.is_broken(week, kind)}
        style.--filled="{min(limit_percent * measure.amount(week) / limit, 100)}%"
      >
        <dt>{measure.title}</dt>
        <dd><b>{amount_text(measure, week)}</b>" "<small>{limit_text(measure, limit)}</small></dd>
      </div>
    }
  </dl>
}

fn amount_text(measure: Measure, week: Week) -> Text {
  if measure == :by_day {
    "{week.day_carbon} of {week.night_carbon + week.day_carbon}"
  } else {
    "{measure.amount(week)}"
  }
}

fn limit_text(measure: Measure, limit: Int) -> Text {
  match measure {
    :sugar => "needs {limit}"
    :glare => "scorched at {limit}"
    :thirst => "parched at {limit}"
    :sodden => "soggy at {limit}"
    :by_day => "floppy at a third"
  }
}

pub view Settings(lead: Str, controls: Controls) {
  <p class="settings">
    "{lead} "
    <span>"watering "<b>{controls.watering.title}</b>","</span>
    " "
    <span>"shade "<b>{controls.shade.title}</b>","</span>
    " "
    <span>"window "<b>{controls.vent.title}</b>"."</span>
  </p>
}
