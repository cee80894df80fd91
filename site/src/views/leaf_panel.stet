// A close look at the chosen plant.
import widgets/tabs
import ../game
import ../narration
import ../rules/kinds { Kind }
import ../rules/plant { Reading }
import ../rules/pores { full_reserve }
import ./cutaway { Cutaway }

table character(kind: Kind) -> Str {
  :moonjar  => "A huge store, which takes fresh air to fill and sun to empty."
  :turncoat => "A roomy store, which it gives up for day breathing when it's wet."
  :tippler  => "A modest store. One drink too many, and it breathes by day."
  :thimble  => "A tiny store, which bright sun empties before noon."
}

pub view LeafPanel() {
  <tabs.Panel id="plants" class="leaf-panel card">
    <hgroup>
      <h2>{game.selected.title}</h2>
      <p>{character(game.selected)}</p>
    </hgroup>
    if game.selected_pot.recent.last() is some(reading) {
      <figure>
        <Cutaway key={game.selected} kind={game.selected} reading={reading}/>
        <span class="air">{narration.describe_air(reading.air)}</span>
        <figcaption>{narration.describe_hour(reading)}</figcaption>
      </figure>
      <Gauges
        kind={game.selected}
        reading={reading}
        sugar={game.selected_pot.plant.this_week.sugar}
      />
    }
  </tabs.Panel>
}

view Gauges(kind: Kind, reading: Reading, sugar: Int) {
  <dl class="gauges">
    <Gauge name="Acid store" color="var(--carbon)" amount={reading.acid} full={kind.capacity}>
      "{reading.acid} of {kind.capacity}"
    </Gauge>
    <Gauge name="Water" color="var(--water)" amount={reading.reserve} full={full_reserve}>
      "{100 * reading.reserve / full_reserve}%"
    </Gauge>
    <Gauge name="Week's sugar" color="var(--sugar)" amount={sugar} full={kind.goal}>
      "{sugar}, needs {kind.goal}"
    </Gauge>
  </dl>
}

view Gauge(name: Str, color: Literal, amount: Int, full: Int, children: view()) {
  <div style.--color={color} style.--filled="{min(100 * amount / full, 100)}%">
    <dt>{name}</dt>
    <dd>children()</dd>
  </div>
}
