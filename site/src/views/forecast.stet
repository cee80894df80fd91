// The season's weather, a week at a time.
import icons { Icon }
import ../game
import ../rules/air { Weather }
import ../rules/calendar

pub table outlook(weather: Weather) -> Str {
  :mild     => "Gentle sun, and cool, damp nights."
  :sunny    => "Strong sun, which soon empties a small store."
  :rainy    => "So little light that a full store may not empty."
  :heatwave => "Fierce sun and dry air. Plants need more shade and more water."
  :windy    => "The night air is so dry that only a plant with plenty of water will open to it."
  :frosty   => "With the window wide, the nights are too cold for pores to open."
}

pub view WeatherIcon(weather: Weather) {
  <Icon
    name={match weather {
      :mild => icons.cloud_sun
      :sunny => icons.sun
      :rainy => icons.cloud_rain
      :heatwave => icons.thermometer_sun
      :windy => icons.wind
      :frosty => icons.snowflake
    }}
  />
}

pub view ForecastStrip() {
  live now = calendar.week_of(game.garden.hour)

  <ol class="forecast" aria-label="Forecast">
    for week, weather in game.garden.forecast key week {
      <li
        class={weather.name}
        class.past={week < @now}
        aria-current={week == @now}
        data-tip="Week {week + 1}. {outlook(weather)}"
        tabindex="0"
      >
        <WeatherIcon weather={weather}/>
        <span>{weather.title}</span>
      </li>
    }
  </ol>
}
