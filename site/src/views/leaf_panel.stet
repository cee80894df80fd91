// A close look at the chosen plant.
import widgets/tabs
import ./rhythm { Rhythm }
import ../game
import ../narration
import ../rules/calendar
import ../rules/kinds { Kind }
import ../rules/plant { Reading }
import ../rules/pores { full_reserve }
import ./cutaway { Cutaway }

table character(kind: Kind) -> Str {
  :moonjar  => "A huge store, which takes fresh air to fill and sun to empty."
  :turncoat => "A roomy store, which it gives up for day breathing when it's wet."
  :tippler  => "A modest store. One drink too many, and it breathes by day."
  :thimble  => "A tiny store, which bright sun empties before noon."
}

pub view LeafPanel() {
  live recent = game.selected_pot.recent

  <tabs.Panel id="plants" class="leaf-panel card">
    <hgroup>
      <h2>{game.selected.title}</h2>
      <p>{character(game.selected)}</p>
    </hgroup>
    if @recent.get(@recent.size - 1 - game.hours_back) is some(reading) {
      <Figure kind={game.selected} reading={reading} hour={game.garden.hour - 1 - game.hours_back}/>
      <Gauges kind={game.selected} reading={reading}/>
    }
    <div>
      <p class="chart-title"><strong>"The last two days"</strong>"Drag across to look back."</p>
      <Rhythm kind={game.selected} recent={@recent}/>
    </div>
  </tabs.Panel>
}

view Figure(kind: Kind, reading: Reading, hour: Int) {
  live span = "{calendar.clock_text(hour)} to {calendar.clock_text(hour + 1)}"

  <figure>
    <span class="air">"{@span} · {narration.describe_air(reading.air)}"</span>
    if game.hours_back > 0 {
      <button class="small" on.click={game.look_back(0)}>"Back to now"</button>
    }
    <Cutaway key={kind} kind={kind} reading={reading}/>
    <figcaption>{narration.describe_hour(reading)}</figcaption>
  </figure>
}

view Gauges(kind: Kind, reading: Reading) {
  <dl class="gauges">
    <Gauge name="Acid store" color="var(--carbon)" amount={reading.acid} full={kind.capacity}>
      "{reading.acid} of {kind.capacity}"
    </Gauge>
    <Gauge name="Water" color="var(--water)" amount={reading.reserve} full={full_reserve}>
      "{100 * reading.reserve / full_reserve}%"
    </Gauge>
    <Gauge name="Week's sugar" color="var(--sugar)" amount={reading.week_sugar} full={kind.goal}>
      "{reading.week_sugar}, needs {kind.goal}"
    </Gauge>
  </dl>
}

view Gauge(name: Str, color: Literal, amount: Int, full: Int, children: view()) {
  <div style.--color={color} style.--filled="{min(100 * amount / full, 100)}%">
    <dt>{name}</dt>
    <dd>children()</dd>
  </div>
}
