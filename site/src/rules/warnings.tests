import ./roads { Stretch }
import ./supplying { bare_winter, midnight_after, noon, run_to, send }
import ./trips { Leg }
import ./weather { Weather, last_tick }

fn hard_night(day: Day, fuel: Size = 0, flour: Size = 0) -> HardNight? {
  HardNight { day, short: Crates { fuel, flour } }
}

test "a village that's sent nothing is warned of day 7 from the start, and then of each next day" {
  var haulage = bare_winter()
  while haulage.now < midnight_after(7) {
    expect next_hard_night(haulage, 1) == hard_night(7, fuel: 1)
    _ = haulage.tick()
  }

  expect next_hard_night(haulage, 1) == hard_night(8, fuel: 2)
  run_to(edit haulage, last_tick - 1)
  expect next_hard_night(haulage, 1) == hard_night(40, flour: 1)
  run_to(edit haulage, last_tick)
  expect next_hard_night(haulage, 1) is none
}

test "a booked crate puts off a hard night if it's due by that very midnight, and not a tick later" {
  (late_by, warning) = each((0, hard_night(8, fuel: 2)), (1, hard_night(7, fuel: 1)))
  var haulage = bare_winter()
  send(edit haulage, 1, Crates { fuel: 1 }, midnight_after(7) + late_by)
  while haulage.now < midnight_after(7) {
    expect next_hard_night(haulage, 1) == warning
    _ = haulage.tick()
  }
}

test "three fuel last until the flour runs out too, and a whole order lasts until spring" {
  var haulage = bare_winter()
  order = Crates { fuel: 38, flour: 32, lumber: 18 }
  send(edit haulage, 1, Crates { fuel: 3 }, noon(2))
  send(edit haulage, 2, order, noon(2))
  expect next_hard_night(haulage, 1) == hard_night(9, fuel: 2, flour: 1)
  while not haulage.is_over() {
    expect next_hard_night(haulage, 2) is none
    _ = haulage.tick()
  }

  expect haulage.store_of(2).hard_nights == 0 and haulage.delivered_to(2) == order
}

test "a village only counts on the crates that come off there, when a truck goes on to another" {
  var haulage = bare_winter()
  for (from, to) in [(0, 1), (1, 2), (2, 0)] {
    haulage.lay(Stretch { from, to, surface: :land, ticks: 10 })
  }

  trip = Trip.of([
    Leg { stretch: 0, from: 0, to: 1, leaves: 0, arrives: 10, load: Crates { fuel: 4 } },
    Leg { stretch: 1, from: 1, to: 2, leaves: 10, arrives: 20, load: Crates { fuel: 3 } },
    Leg { stretch: 2, from: 2, to: 0, leaves: 20, arrives: 30, load: Crates {} },
  ]) else panic("it leads home")
  expect haulage.book(0, trip)
  expect [1, 2, 3].map(village => next_hard_night(haulage, village)?.day)
    == [some(8), some(9), some(7)]
}

expect is_near(7, noon(5))
  and is_near(7, midnight_after(4))
  and not is_near(7, midnight_after(4) - 1)

// Plays a copy on, with no more bookings, until the village has a hard night.
fn played_out(take haulage: Haulage, village: Village) -> Int? {
  so_far = haulage.store_of(village).hard_nights
  while not haulage.is_over() {
    _ = haulage.tick()
    if haulage.store_of(village).hard_nights > so_far { return haulage.now / 144 }
  }

  none
}

type Few = Int where 0 <= it <= 14
type Halves = Int where 1 <= it <= 4
type Nudge = Int where -1 <= it <= 1

// The trucks come at noon or midnight, or a tick to either side.
test "a warning is just what happens if no more is booked, and a booking never brings it sooner" (
  seed: u16,
  trucks: [(Halves, Halves, Nudge, Few, Few); 6],
) {
  set_time_limit(2m)
  var haulage = bare_winter(Weather(Int(seed)))
  for (pause, journey, nudge, fuel, flour) in trucks {
    run_to(edit haulage, haulage.now + pause * 144)
    before = next_hard_night(haulage, 1)?.day else 41
    send(edit haulage, 1, Crates { fuel, flour }, haulage.now + journey * 72 + nudge)
    warned = next_hard_night(haulage, 1)?.day
    expect warned == played_out(haulage, 1) and (warned else 41) >= before
  }
}
