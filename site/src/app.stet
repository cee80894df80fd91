// Plants That Breathe at Night: a windowsill of succulents to keep through a season.
import widgets/tooltips
import ./game
import ./rules/air { Vent }
import ./views/choice { Choice }
import ./views/clock { Clock }
import ./views/forecast { Forecast }
import ./views/rosette { LeafPaints }
import ./views/sill { Sill }

view Page() {
  <div class="page dark {game.pace.name}">
    <header>
      <h1>"Plants that breathe " <em>"at night"</em></h1>
      <Clock/>
    </header>
    <main>
      <section class="window" aria-label="The windowsill">
        <Forecast/>
        <Sill/>
        <Choice
          name="Night window"
          options={Vent.all}
          chosen={game.garden.vent}
          on.choose={game.set_vent(value)}
        >
          view label(vent) { {vent.title} }
        </Choice>
      </section>
    </main>
    <LeafPaints/>
    <tooltips.Tooltips/>
  </div>
}
