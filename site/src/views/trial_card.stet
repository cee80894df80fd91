// The button that tries a week, and how that week would end for each plant.
import icons { Icon }
import ../game
import ../rules/advice
import ../rules/calendar
import ../rules/kinds { Kind }
import ../rules/trial { Trial }
import ./tallies { Settings, Tallies }

pub view TrialCard() {
  live left = game.garden.trials_left()

  <section id="trial" class="trial card" aria-label="Trial">
    <div class="bar">
      <button disabled={game.garden.is_over()} on.click={game.try_week()}>
        <Icon name={icons.flask_conical}/>"Try this week"
      </button>
      <p class="trials-left" role="status">"{@left.with_noun("trial", "trials")} left"</p>
      if game.garden.trial is not none {
        <button class="small" on.click={game.toggle_trial()}>
          if game.open_trial is none { "Reopen trial" } else { "Close trial" }
        </button>
      }
    </div>
    if game.was_trial_refused {
      <p class="refusal" role="alert">"No trial is left this season, so nothing new was tried."</p>
    }
    if game.open_trial is some(tried) {
      <hgroup>
        <h2>"How week {calendar.week_of(tried.first_hour) + 1} would end"</h2>
        <p>
          "Tried from {calendar.clock_text(tried.first_hour)} on {calendar.day_text(tried.first_hour)}."
        </p>
      </hgroup>
      <ul class="results">
        for kind in Kind.all {
          <Result kind={kind} tried={tried} is_current={game.garden.is_current(kind)}/>
        }
      </ul>
    }
  </section>
}

view Result(kind: Kind, tried: Trial, is_current: Bool) {
  live outcome = tried.outcome(kind)
  live week = @outcome.week
  live growth = @week.growth(kind)

  <li class="result {kind.name}" class.chosen={game.selected == kind} class.stale={not is_current}>
    <button
      class="plain {@growth.name}"
      aria-pressed={game.selected == kind}
      on.click={game.select(kind)}
    >
      "{kind.title}: "<strong>{@growth.title}</strong>
    </button>
    <div class="words">
      if not is_current { <p class="mark">"Out of date"</p> }
      if advice.remedy(@week, kind) is some(remedy) { <p class="tip">{remedy.tip}</p> }
      match @outcome.prospect {
        :flowers => <p class="prospect">"This week would bring it into flower."</p>
        :loses_its_chance => <p class="prospect lost">
          "This week would end its chance of flowering."
        </p>
        :unchanged => {}
      }
    </div>
    <Tallies kind={kind} week={@week}/>
    if @week.controls is some(controls) { <Settings lead="Tried with" controls={controls}/> }
  </li>
}
