// One winter, as it's played: the rules' state, and the country that it takes place in.
import ./rules/crates { Crates }
import ./rules/haulage { Haulage }
import ./rules/ice { Current, Ice, swiftest_current }
import ./rules/weather { Day, Weather, ticks_per_day, ticks_per_hour }
import ./terrain { Terrain }

const truck_count = 6
const opening_tick = 11 * ticks_per_hour

// `open_lake` is the ice away from any road, with an entry for each Current.
pub type Game {
  pub readonly seed: u16,
  pub readonly terrain: Terrain,
  pub readonly haulage: Haulage,
  pub readonly open_lake: List<Ice>,
}

// The game as it stands late in the morning of the given day.
pub fn Game.new(seed: u16, day: Day = 1) -> Game {
  var game = Game {
    seed,
    terrain: Terrain(seed),
    haulage: Haulage(Weather(Int(seed)), truck_count, Crates {}),
    open_lake: List.filled_by(swiftest_current + 1, k => {
      Ice { strength: 11_500 - 700 * k, current: Current(k) }
    }),
  }

  while game.haulage.now < (day - 1) * ticks_per_day + opening_tick { game.tick() }
  game
}

pub fn Game.tick(edit self) {
  if @haulage.is_over() { return }
  _ = @haulage.tick()
  @weather_the_lake()
}

fn Game.weather_the_lake(edit self) {
  now = @haulage.now
  (frost, thaw) = (@haulage.weather.frost_at(now), @haulage.weather.thaw_between(now - 1, now))
  for edit sheet in @open_lake { sheet = sheet.weathered(:snow, frost, thaw) }
}
