// The time, and the buttons that move it on.
import icons { Icon }
import ../game { Pace }
import ../rules/calendar
import ./choice { Choice }

const double_tap_ms = 500.0

pub view Clock() {
  var last_tap: F64? = none
  live hour = game.garden.hour
  live is_night = calendar.is_night(@hour)
  live is_over = game.garden.is_over()
  live day = calendar.day_text(@hour)

  // The browser counts a mouse's clicks, but may call every tap the first.
  fn finish_week(press: PointerEvent) {
    is_tap = press.touch or press.pen
    follows_a_tap = @last_tap is some(time) and press.time_stamp - time < double_tap_ms
    if is_tap { @last_tap = press.time_stamp }
    if press.click_count > 1 or (is_tap and follows_a_tap) { return }
    game.finish_week()
  }

  <div class="clock">
    <p class="time">
      <strong>{calendar.clock_text(@hour)}</strong>
      <span>
        if @is_over { "Season over" } else { "Week {game.garden.week() + 1}, {@day}" }
      </span>
    </p>
    <button class="primary play" disabled={@is_over} on.click={game.toggle_playing()}>
      if game.is_playing {
        <Icon name={icons.pause}/>"Pause"
      } else {
        <Icon name={icons.play}/>"Play"
      }
    </button>
    <Choice name="Pace" options={Pace.all} chosen={game.pace} on.choose={game.set_pace(value)}>
      view label(pace) { {pace.title} }
    </Choice>
    <button class="twilight" disabled={@is_over} on.click={game.skip_to_twilight()}>
      if @is_night {
        <Icon name={icons.sunrise}/>"To dawn"
      } else {
        <Icon name={icons.sunset}/>"To dusk"
      }
    </button>
    <button disabled={@is_over} on.click={finish_week(event)}>
      <Icon name={icons.skip_forward}/>"Finish week"
    </button>
  </div>
}
