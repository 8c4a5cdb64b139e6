// The calendar, and one winter's weather. It's all settled at the start, so the forecast is exact.
import math { tau }
import random
import ./ice { Cover, Ice }

// A tick is ten minutes, and the winter begins at midnight.
pub const ticks_per_hour = 6
pub const ticks_per_day = 24 * ticks_per_hour
pub const days = 40
pub const last_tick = days * ticks_per_day

pub type Tick = Int where 0 <= it <= last_tick
pub type Day = Int where 1 <= it <= days

// A spring that's too cold is warmed from here on. The warmth takes a day to come in, and stops at
// what the mildest spring reaches by itself.
const last_days = last_tick - 4 * ticks_per_day
pub const warmest = 27

// `thaw` is a running total of the degrees above freezing, with an entry for each tick. `lows` has
// one for each day.
pub type Weather {
  degrees: List<Int>,
  thaw: List<Size>,
  lows: List<Int>,
  pub readonly last_frost: Tick,
} where degrees.size == last_tick + 1 and thaw.size == last_tick + 1 and lows.size == days
  claim every later in 0..@thaw.size {
    every earlier in 0..later { @thaw[earlier] <= @thaw[later] }
  }
  // Each tick adds its own degrees above freezing, and no others.
  claim every tick in 1..@thaw.size { @thaw[tick] == @thaw[tick - 1] + max(@degrees[tick], 0) }
  claim every tick in @last_frost + 1..@degrees.size { @degrees[tick] >= 0 }

// The weather that has these temperatures, in Celsius, with one for each tick.
pub fn Weather.of(degrees: List<Int>) -> Weather {
  require degrees.size == last_tick + 1
  claim every tick: Tick { result.degrees_at(tick) == degrees[tick] }
  claim every day: Day {
    degrees[(day - 1) * 144..day * 144].min() == result.low_on(day)
  }

  var thaw = List<Size>(), total: Size = 0
  for degree in degrees {
    total += max(degree, 0)
    thaw.push(total)
  }

  lows = List.filled_by(days, k => {
    degrees[k * ticks_per_day..(k + 1) * ticks_per_day].min() else panic("a day has ticks")
  })

  last_frost = degrees.find_last_where(degree => degree < 0) else 0
  Weather { degrees, thaw, lows, last_frost }
}

// About one spring in twenty would leave some ice, so its last days are warmed until it doesn't.
pub fn Weather.new(seed: Int) -> Weather {
  claim result.clears_the_lakes()

  degrees = temperatures(seed)
  var weather = Weather.of(degrees), warmth = 0
  while not weather.clears_the_lakes() {
    warmth += 1
    weather = Weather.of(List.filled_by(last_tick + 1, tick => {
      added = warmth * (tick - last_days).clamp(0, ticks_per_day) / ticks_per_day
      min(degrees[tick] + added, warmest)
    }))
  }

  weather
}

fn temperatures(seed: Int) -> List<Int> {
  var rng = random.new(seed)
  spells = List.filled_by(days, _ => rng.float() * 2.0 - 1.0)
  List.filled_by(last_tick + 1, tick => {
    day = F64(tick) / F64(ticks_per_day)
    sunshine = -5.0 * (day * tau - 0.5).cos()
    (between(seasons, day / 4.0) + 7.0 * between(spells, day / 2.0) + sunshine).round()
      .to_int_clamped()
  })
}

// The usual temperature on every fourth day.
const seasons: [F64; _] = [
  -17.0, -23.0, -28.0, -30.0, -27.0, -22.0, -14.0, -4.0, 4.0, 11.0, 15.0, 15.0,
]

// Reads a list at a position that may lie between two of its items.
fn between(values: [F64], position: F64) -> F64 {
  index = position.floor().to_int_clamped()
  values[index] + (values[index + 1] - values[index]) * (position - F64(index))
}

pub fn Weather.degrees_at(self, tick: Tick) -> Int { @degrees[tick] }

// The midnight that ends a day counts toward the next one's low.
pub fn Weather.low_on(self, day: Day) -> Int { @lows[day - 1] }

// The degrees of frost that thicken the ice in this tick. Only the nights count.
pub fn Weather.frost_at(self, tick: Tick) -> Size {
  if is_night(tick) { max(-@degrees[tick], 0) } else { 0 }
}

// The degrees of thaw in the ticks after `from`, up to and including `to`.
pub fn Weather.thaw_between(self, from: Tick, to: Tick) -> Int {
  claim if from <= to { result >= 0 }
  claim if to == from + 1 { result == max(@degrees_at(to), 0) }

  @thaw[to] - @thaw[from]
}

// Whether the thaw after the last frost would melt even the thickest ice, on the stillest water.
pub fn Weather.clears_the_lakes(self) -> Bool {
  thickest = Ice { strength: Cover.plowed.most_strength, current: 0 }
  thickest.melt(@thaw_between(@last_frost, last_tick)) >= thickest.strength
}

pub fn hour_of(tick: Tick) -> Int { tick % ticks_per_day / ticks_per_hour }

pub fn is_night(tick: Tick) -> Bool { not (6 <= hour_of(tick) < 18) }

// How many days have ended by this tick.
pub fn midnights_by(tick: Tick) -> Size { tick / ticks_per_day }

// Days are counted from 1, and the winter's last moment belongs to its last day.
pub fn day_of(tick: Tick) -> Day { min(tick / ticks_per_day + 1, days) }
