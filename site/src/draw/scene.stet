// The conditions that every shader draws by: the view, the hour and the season.
import math { tau }
import shading { Camera2d, Rgb, Vec2, cos, mix, noise, rgb, saturate, sin, smoothstep, vec2 }
import ../game { Game }
import ../rules/ice { swiftest_current }
import ../rules/weather { Tick, Weather, days, last_tick, ticks_per_day }

// `pixel` is the width of one in the map's units, and `seconds` runs on while the game is paused.
// `shadow` is where the top of a thing one unit tall casts its shadow. `night`, `spring`, `aurora`
// and `snowfall` run from 0.0 to 1.0. `lake_tonnes` is the open lake's strength for each Current.
pub data Scene {
  view: Camera2d,
  pixel: F32,
  seconds: F32,
  tick: F32,
  night: F32,
  light: Rgb,
  shadow: Vec2,
  spring: F32,
  aurora: F32,
  snowfall: F32,
  lake_tonnes: [F32; 8],
}

const noon: Rgb = rgb(0.95, 0.94, 0.93)
const sunset: Rgb = rgb(1.0, 0.62, 0.5)
const moonlight: Rgb = rgb(0.075, 0.125, 0.28)

// `tick` is the game's own, and the part of the next that has gone by.
pub fn Scene.new(game: Game, tick: F32, seconds: F32, view: Camera2d, pixels_across: Int) -> Scene {
  day = tick / F32(ticks_per_day)

  // The sun stays up longer as the winter goes on, and by the end it doesn't set.
  sun_height = 0.25 + (day / F32(days)).powi(6) * 1.2 - cos(day * tau)
  night = smoothstep(0.15, -0.45, sun_height)

  // Snow comes in spells while it's freezing, and the aurora on the coldest clear nights.
  chill = degrees_around(game.haulage.weather, game.haulage.now)
  spell = noise(vec2(day * 0.55, F32(game.seed) + 0.5))
  snowfall = smoothstep(0.52, 0.72, spell) * smoothstep(-2, -8, chill)
  var lake_tonnes: [F32; 8] = [0; 8]
  for current in 0..=swiftest_current {
    lake_tonnes[current] = F32(game.haulage.lake.ice_over(current).strength) / 1000
  }

  Scene {
    view,
    pixel: view.size.x / F32(pixels_across),
    seconds,
    tick,
    night,
    light: sunset.mix(noon, smoothstep(0.05, 0.75, sun_height)).mix(moonlight, night),
    shadow: vec2(0.55 - sin(day * tau) * 0.6, 0.42) * mix(1.5, 1.1, saturate(sun_height)),
    spring: saturate(F32(game.haulage.weather.thaw_between(0, game.haulage.now)) / 6500),
    aurora: night.powi(5) * smoothstep(-16, -27, chill) * (1 - snowfall),
    snowfall,
    lake_tonnes,
  }
}

// The mean of the next few hours, which changes more smoothly than whole degrees do.
fn degrees_around(weather: Weather, now: Tick) -> F32 {
  F32(List.filled_by(24, k => weather.degrees_at(min(now + k, last_tick))).sum()) / 24
}

// How much of a pixel a shape covers, given the distance to its outline, which is negative inside.
pub fn Scene.coverage(self, distance: F32) -> F32 { saturate(0.5 - distance / @pixel) }

// The same for a line. One that's thinner than a pixel is drawn fainter.
pub fn Scene.line(self, distance: F32, width: F32) -> F32 {
  @coverage(distance - max(width, @pixel) / 2) * min(width / @pixel, 1)
}

// The strength of the open lake where the current is this fast.
pub fn Scene.tonnes_at(self, current: F32) -> F32 {
  slower = current.to_int_clamped(0, 6)
  mix(@lake_tonnes[slower], @lake_tonnes[slower + 1], current - F32(slower))
}
