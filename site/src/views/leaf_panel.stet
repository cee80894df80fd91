// A close look at the chosen plant.
import widgets/tabs
import ./rhythm { Rhythm, TrialRhythm }
import ../game
import ../narration
import ../rules/calendar
import ../rules/kinds { Kind }
import ../rules/plant { Reading }
import ../rules/pores { full_reserve }
import ../rules/trial { Trial }
import ./cutaway { Cutaway }

table character(kind: Kind) -> Str {
  :moonjar  => "A huge store, which takes fresh air to fill and sun to empty."
  :turncoat => "A roomy store, which it gives up for day breathing when it's wet."
  :tippler  => "A modest store. One drink too many, and it breathes by day."
  :thimble  => "A tiny store, which bright sun empties before noon."
}

pub view LeafPanel() {
  <tabs.Panel id="plants" class="leaf-panel card">
    <hgroup>
      <h2>{game.selected.title}</h2>
      <p>{character(game.selected)}</p>
    </hgroup>
    if game.open_trial is some(tried) {
      <TriedHours kind={game.selected} tried={tried}/>
    } else {
      <LivedHours kind={game.selected} recent={game.selected_pot.recent}/>
    }
  </tabs.Panel>
}

view LivedHours(kind: Kind, recent: List<Reading>) {
  if recent.get(recent.size - 1 - game.hours_back) is some(reading) {
    <Figure kind={kind} reading={reading} hour={game.garden.hour - 1 - game.hours_back}>
      if game.hours_back > 0 {
        <button class="small" on.click={game.look_back(0)}>"Back to now"</button>
      }
    </Figure>
    <Gauges kind={kind} reading={reading}/>
  }
  <div>
    <p class="chart-title"><strong>"The last two days"</strong>"Drag across to look back."</p>
    <Rhythm kind={kind} recent={recent}/>
  </div>
}

view TriedHours(kind: Kind, tried: Trial) {
  live outcome = tried.outcome(kind)
  live place = game.trial_place else @outcome.fullest()
  live reading = @outcome.hours[@place]
  live hour = tried.first_hour + @place

  <section class="in-trial" aria-label="{kind.title} in the trial">
    <header>
      <p class="banner">
        <strong>"Trial, {calendar.day_text(@hour)}. "</strong>
        if game.garden.is_current(kind) {
          "This isn't the real plant."
        } else {
          <em>"Out of date"</em>
        }
      </p>
      <button class="small" on.click={game.toggle_trial()}>"Back to now"</button>
    </header>
    <Figure kind={kind} reading={@reading} hour={@hour}></Figure>
    <Gauges kind={kind} reading={@reading}/>
    <div>
      <p class="chart-title">
        <strong>"{@outcome.hours.size.with_noun("hour", "hours")} tried"</strong>
        "Move across to see each."
      </p>
      <TrialRhythm kind={kind} hours={@outcome.hours} first_hour={tried.first_hour} place={@place}/>
    </div>
  </section>
}

view Figure(kind: Kind, reading: Reading, hour: Int, children: view()) {
  live span = "{calendar.clock_text(hour)} to {calendar.clock_text(hour + 1)}"

  <figure>
    <span class="air">"{@span} · {narration.describe_air(reading.air)}"</span>
    children()
    <Cutaway key={kind} kind={kind} reading={reading}/>
    <figcaption>{narration.describe_hour(reading)}</figcaption>
  </figure>
}

view Gauges(kind: Kind, reading: Reading) {
  <dl class="gauges">
    <Gauge name="Acid store" color="var(--carbon)" amount={reading.acid} full={kind.capacity}>
      "{reading.acid} of {kind.capacity}"
    </Gauge>
    <Gauge name="Water" color="var(--water)" amount={reading.reserve} full={full_reserve}>
      "{100 * reading.reserve / full_reserve}%"
    </Gauge>
    <Gauge name="Week's sugar" color="var(--sugar)" amount={reading.week_sugar} full={kind.goal}>
      "{reading.week_sugar}, needs {kind.goal}"
    </Gauge>
  </dl>
}

view Gauge(name: Str, color: Literal, amount: Int, full: Int, children: view()) {
  <div style.--color={color} style.--filled="{min(100 * amount / full, 100)}%">
    <dt>{name}</dt>
    <dd>children()</dd>
  </div>
}
