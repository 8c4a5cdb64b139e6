import ./supplying { bare_winter, midnight_after, noon, run_to, send }
import ./weather { last_tick }

test "winter 1 needs 1 fuel a night for five days, then 2 to day 16, 1 to day 34, and then none" {
  forecast = Weather(1)
  needs = List.filled_by(days, k => need_on(forecast, k + 1))
  expect needs.map(need => need.fuel)
    == List.filled(5, 1) + List.filled(11, 2) + List.filled(18, 1) + List.filled(6, 0)
  expect needs.all(need => need.flour == 1 and need.lumber == 0)
}

// Day 2 runs from tick 144 to tick 287.
test "fuel goes by the coldest moment of the day, and the midnight that ends it is the next day's" {
  (low, fuel) = each((-31, 2), (-30, 2), (-29, 1), (-1, 1), (0, 0))
  coldest = each(143, 144, 287, 288)
  forecast =
    Weather.of(List.filled_by(last_tick + 1, tick => if tick == coldest { low } else { 5 }))
  expect need_on(forecast, 2).fuel == (if coldest is 144 | 287 { fuel } else { 0 })
}

test "a village that's sent nothing uses up its store, and has 34 hard nights" {
  var haulage = bare_winter()
  run_to(edit haulage, midnight_after(7) - 1)
  expect haulage.in_store(1) == Crates { fuel: 1, flour: 2 } and haulage.all_hard_nights() == 0
  run_to(edit haulage, midnight_after(7))
  expect haulage.in_store(1) == Crates { flour: 1 } and haulage.store_of(1).hard_nights == 1
  run_to(edit haulage, noon(9))
  expect haulage.in_store(1) == Crates {}
  run_to(edit haulage, last_tick)
  expect haulage.store_of(1).hard_nights == 34 and haulage.all_hard_nights() == 7 * 34
  expect haulage.all_delivered() == Crates {}
}

test "a crate that comes at the very midnight is in time, and one that's a tick later isn't" {
  late_by = each(0, 1)
  var haulage = bare_winter()
  send(edit haulage, 1, Crates { fuel: 1 }, midnight_after(7) + late_by)
  run_to(edit haulage, midnight_after(7))
  expect haulage.store_of(1).hard_nights == late_by
  run_to(edit haulage, midnight_after(8))
  expect haulage.store_of(1).hard_nights == late_by + 1
}

test "a night that's short of both goods counts once, and nothing is owed afterward" {
  var haulage = bare_winter()
  send(edit haulage, 1, Crates { fuel: 3 }, noon(2))
  run_to(edit haulage, midnight_after(9))
  expect haulage.store_of(1).hard_nights == 1
  send(edit haulage, 1, Crates { fuel: 2, flour: 1, lumber: 1 }, noon(10))
  run_to(edit haulage, midnight_after(10))
  expect haulage.store_of(1).hard_nights == 1 and haulage.in_store(1) == Crates { lumber: 1 }
}
