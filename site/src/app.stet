// Plants That Breathe at Night: a windowsill of succulents to keep through a season.
import widgets/tooltips
import ./game
import ./views/care { Care }
import ./views/clock { Clock }
import ./views/diary { Diary }
import ./views/forecast { Forecast }
import ./views/labels { Labels }
import ./views/leaf_panel { LeafPanel }
import ./views/rosette { LeafPaints }
import ./views/sill { Sill }

view Page() {
  <div class="page dark {game.pace.name}">
    <header>
      <h1>"Plants that breathe " <em>"at night"</em></h1>
      <Clock/>
    </header>
    <main>
      <section class="window" aria-label="The windowsill">
        <Forecast/>
        <div><Sill/><Labels/></div>
        <Care/>
      </section>
      <LeafPanel/>
      <Diary key={game.selected} plant={game.selected_pot.plant}/>
    </main>
    <LeafPaints/>
    <tooltips.Tooltips/>
  </div>
}
