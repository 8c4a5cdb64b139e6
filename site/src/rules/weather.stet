// The calendar, and one winter's weather. It's all settled at the start, so the forecast is exact.
import math { tau }
import random

// A tick is ten minutes, and the winter begins at midnight.
pub const ticks_per_hour = 6
pub const ticks_per_day = 24 * ticks_per_hour
pub const days = 40
pub const last_tick = days * ticks_per_day

pub type Tick = Int where 0 <= it <= last_tick
pub type Day = Int where 1 <= it <= days

// `thaw` is a running total of the degrees above freezing, with an entry for each tick.
pub type Weather { degrees: List<Int>, thaw: List<Size> }
  where degrees.size == last_tick + 1 and thaw.size == last_tick + 1
  claim every later in 0..@thaw.size {
    every earlier in 0..later { @thaw[earlier] <= @thaw[later] }
  }
  // Each tick adds its own degrees above freezing, and no others.
  claim every tick in 1..@thaw.size { @thaw[tick] == @thaw[tick - 1] + max(@degrees[tick], 0) }

// The weather that has these temperatures, in Celsius, with one for each tick.
pub fn Weather.of(degrees: List<Int>) -> Weather {
  require degrees.size == last_tick + 1
  claim every tick: Tick { result.degrees_at(tick) == degrees[tick] }

  var thaw = List<Size>(), total: Size = 0
  for degree in degrees {
    total += max(degree, 0)
    thaw.push(total)
  }

  Weather { degrees, thaw }
}

pub fn Weather.new(seed: Int) -> Weather {
  var rng = random.new(seed)
  spells = List.filled_by(days, _ => rng.float() * 2.0 - 1.0)
  Weather.of(List.filled_by(last_tick + 1, tick => {
    day = F64(tick) / F64(ticks_per_day)
    sunshine = -5.0 * (day * tau - 0.5).cos()
    (between(seasons, day / 4.0) + 7.0 * between(spells, day / 2.0) + sunshine).round()
      .to_int_clamped()
  }))
}

// The usual temperature on every fourth day.
const seasons: [F64; _] = [
  -17.0, -23.0, -28.0, -30.0, -27.0, -22.0, -14.0, -4.0, 4.0, 11.0, 15.0, 15.0,
]

// Reads a list at a position that may lie between two of its items.
fn between(values: [F64], position: F64) -> F64 {
  index = position.floor().to_int_clamped()
  values[index] + (values[index + 1] - values[index]) * (position - F64(index))
}

pub fn Weather.degrees_at(self, tick: Tick) -> Int { @degrees[tick] }

// The degrees of frost that thicken the ice in this tick. Only the nights count.
pub fn Weather.frost_at(self, tick: Tick) -> Size {
  if is_night(tick) { max(-@degrees[tick], 0) } else { 0 }
}

// The degrees of thaw in the ticks after `from`, up to and including `to`.
pub fn Weather.thaw_between(self, from: Tick, to: Tick) -> Int {
  claim if from <= to { result >= 0 }
  claim if to == from + 1 { result == max(@degrees_at(to), 0) }

  @thaw[to] - @thaw[from]
}

pub fn hour_of(tick: Tick) -> Int { tick % ticks_per_day / ticks_per_hour }

pub fn is_night(tick: Tick) -> Bool { not (6 <= hour_of(tick) < 18) }

// Days are counted from 1, and the winter's last moment belongs to its last day.
pub fn day_of(tick: Tick) -> Day { min(tick / ticks_per_day + 1, days) }
