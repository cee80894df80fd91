// Plants That Breathe at Night: a windowsill of succulents to keep through a season.
import widgets/dialog
import widgets/tooltips
import ./commands
import ./game
import ./rules/calendar { weeks_a_season }
import ./rules/plant { weeks_to_flower }
import ./views/care { CarePanel }
import ./views/clock { Clock }
import ./views/forecast { ForecastStrip }
import ./views/guide { Guide }
import ./views/labels { Labels }
import ./views/leaf_panel { LeafPanel }
import ./views/plant_record { PlantRecord }
import ./views/report { Bulletin, Verdicts }
import ./views/rosette { LeafPaints }
import ./views/sill { Sill }
import ./views/trial_card { TrialCard }

// The plants are never replaced until the gardener has agreed to lose them.
claim before game.start_season() { dialog.confirm returned true }

view Page() {
  var shows_guide = false

  fn open_guide() {
    game.stop_clock_everywhere()
    @shows_guide = true
  }

  <div
    class="page dark {game.pace.name}"
    class.playing={game.is_playing}
    on.keydown={commands.press(event)}
  >
    <header>
      <hgroup>
        <h1>"Plants that breathe " <em>"at night"</em></h1>
        <p>
          "Give each one {weeks_to_flower} plump weeks out of {weeks_a_season}, and it will flower. "
          <button class="link" on.click={open_guide()}>"How it works"</button>
        </p>
      </hgroup>
      <Clock/>
    </header>
    <main>
      <section class="window" aria-label="The windowsill">
        <ForecastStrip/>
        <Bulletin/>
        <div>
          <div class="scene"><Verdicts/><Sill/></div>
          <Labels/>
        </div>
        <CarePanel/>
        <TrialCard/>
      </section>
      <LeafPanel/>
      <PlantRecord plant={game.selected_pot.plant}/>
    </main>
    <footer>
      <p>
        "The plants are invented, but the trick is real. Botanists call it crassulacean acid metabolism."
      </p>
      <button class="small" on.click={await game.start_over()}>"Start over"</button>
    </footer>
    if @shows_guide { <Guide on.close={@shows_guide = false}/> }
    <LeafPaints/>
    <dialog.ConfirmDialog/>
    <tooltips.Tooltips/>
  </div>
}
