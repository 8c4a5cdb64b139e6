test "every winter is bitter in the middle, and thaws at the end" (seed: u16) {
  weather = Weather(Int(seed))
  expect weather.thaw_between(0, 20 * ticks_per_day) == 0
  expect weather.degrees_at(12 * ticks_per_day) < -20
  expect weather.degrees_at(last_tick) > 0
}

test "the thaw adds up the degrees above freezing, and no others" {
  weather = Weather.of(List.filled_by(last_tick + 1, tick => [3, -8, 4, 5][tick % 4]))
  expect weather.thaw_between(0, 3) == 9
  expect weather.thaw_between(3, 5) == 3
}

test "frost only counts from six in the evening to six in the morning" {
  weather = Weather.of(List.filled(last_tick + 1, -20))
  expect [35, 36, 107, 108].map(tick => weather.frost_at(tick)) == [20, 0, 0, 20]
}

expect [0, 143, 144, last_tick].map(tick => day_of(tick)) == [1, 1, 2, 40]
