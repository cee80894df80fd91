// The time, and the buttons that move it on.
import icons { Icon }
import ../game { Pace }
import ../rules/calendar
import ./choice { Choice }

pub view Clock() {
  live hour = game.garden.hour
  live is_night = calendar.is_night(@hour)
  live is_over = game.garden.is_over()
  live day = calendar.day_text(@hour)

  <div class="clock">
    <p class="time">
      <strong>{calendar.clock_text(@hour)}</strong>
      <span>
        if @is_over { "Season over" } else { "Week {game.garden.week() + 1}, {@day}" }
      </span>
    </p>
    <button class="primary play" disabled={@is_over} on.click={game.toggle_playing()}>
      if game.is_playing {
        <Icon name={icons.pause}/>"Pause"
      } else {
        <Icon name={icons.play}/>"Play"
      }
    </button>
    <Choice name="Pace" options={Pace.all} chosen={game.pace} on.choose={game.set_pace(value)}>
      view label(pace) { {pace.title} }
    </Choice>
    <button class="twilight" disabled={@is_over} on.click={game.skip_to_twilight()}>
      if @is_night {
        <Icon name={icons.sunrise}/>"To dawn"
      } else {
        <Icon name={icons.sunset}/>"To dusk"
      }
    </button>
    <button disabled={@is_over} on.click={game.finish_week()}>
      <Icon name={icons.skip_forward}/>"Finish week"
    </button>
  </div>
}
