// The date, the temperature, and the forecast for the whole winter.
import icons { Icon }
import ../rules/weather { Weather, day_of, days, is_night, ticks_per_day, warmest }
import ../wording
import ./session

// The forecast is drawn with a unit for each degree, and this many for each day.
const day_width = 6

// The chart's edges. Its y runs down, so that's minus the temperature.
const chart_top = -warmest
const chart_bottom = 42

data Forecast { key day: Int, low: Int, high: Int }

fn forecasts(weather: Weather) -> List<Forecast> {
  List.filled_by(days, day => {
    degrees = List.filled_by(ticks_per_day, k => weather.degrees_at(day * ticks_per_day + k))
    Forecast { day, low: weather.low_on(day + 1), high: degrees.max() else 0 }
  })
}

pub view Almanac() {
  live now = session.game.haulage.now
  live now_x = F64(@now * day_width) / F64(ticks_per_day)
  live weather = Weather(Int(session.seed))

  <section class="panel almanac" aria-label="Weather">
    <h1>"Before the Ice Road Melts"</h1>
    <p class="headline">
      <strong>"Day {day_of(@now)}"</strong>
      <span class="temperature">
        <Icon name={if is_night(@now) { icons.moon } else { icons.sun }}/>
        {wording.celsius(@weather.degrees_at(@now))}
      </span>
    </p>
    <svg
      viewBox="0 {chart_top} {days * day_width} {chart_bottom - chart_top}"
      preserveAspectRatio="none"
      role="img"
      aria-label="Each day's low and high"
    >
      <Bars weather={@weather}/>
      <line class="freezing" x1="0" x2={days * day_width} y1="0" y2="0"/>
      <line class="now" x1={@now_x} x2={@now_x} y1={chart_top} y2={chart_bottom}/>
    </svg>
    <p class="season">{wording.season(session.game)}</p>
  </section>
}

view Bars(weather: Weather) {
  for day in forecasts(weather) {
    <rect
      class={if day.high > 0 { "mild" } else { "cold" }}
      x={day.day * day_width + 1}
      y={-day.high}
      width={day_width - 2}
      height={day.high - day.low}
    />
  }
}
