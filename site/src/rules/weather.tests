test "every winter is bitter in the middle, and thaws at the end" (seed: u16) {
  weather = Weather(Int(seed))
  expect weather.thaw_between(0, 20 * ticks_per_day) == 0
  expect weather.degrees_at(12 * ticks_per_day) < -20
  expect weather.degrees_at(last_tick) > 0
}

test "a spring is only warmed if it would leave ice, and then just in its last four days" (
  seed: u16,
) {
  (plain, weather) = (Weather.of(temperatures(Int(seed))), Weather(Int(seed)))
  expect (weather == plain) == plain.clears_the_lakes()
  expect weather.degrees[..=36 * ticks_per_day] == plain.degrees[..=36 * ticks_per_day]
}

// The proof only covers a Weather that gets made. This shows that the warming always comes to an
// end.
test "each of the 65,536 winters has its weather, and none is absurdly warm" {
  set_time_limit(2m)
  first = each(0..64) * 1024
  for seed in first..first + 1024 { expect Weather(seed).degrees.all(degrees => degrees <= 27) }
}

// 30 t of ice on still water takes 7,500 degrees of thaw.
test "only the thaw after the last frost counts toward clearing the lakes" {
  (mild_ticks, has_late_frost) = (each(749, 750), each(false, true))
  var degrees =
    List.filled_by(last_tick + 1, tick => if tick > last_tick - mild_ticks { 10 } else { 0 })
  if has_late_frost { (degrees[100], degrees[last_tick - 5]) = (50, -1) }
  expect Weather.of(degrees).clears_the_lakes() == (mild_ticks == 750 and not has_late_frost)
}

test "the thaw adds up the degrees above freezing, and no others" {
  weather = Weather.of(List.filled_by(last_tick + 1, tick => [3, -8, 4, 5][tick % 4]))
  expect weather.thaw_between(0, 3) == 9
  expect weather.thaw_between(3, 5) == 3
}

test "frost only counts from six in the evening to six in the morning" {
  weather = Weather.of(List.filled(last_tick + 1, -20))
  expect [35, 36, 107, 108].map(tick => weather.frost_at(tick)) == [20, 0, 0, 20]
}

expect [0, 143, 144, last_tick].map(tick => day_of(tick)) == [1, 1, 2, 40]
