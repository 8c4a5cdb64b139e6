const flour = Crates { flour: 2 }

// To the first village by way of place 9, and back.
const there_and_back: List<Leg> = [
  Leg { stretch: 0, from: 0, to: 9, leaves: 0, arrives: 4, load: flour },
  Leg { stretch: 1, from: 9, to: 1, leaves: 4, arrives: 8, load: flour },
  Leg { stretch: 1, from: 1, to: 9, leaves: 14, arrives: 18, load: Crates {} },
  Leg { stretch: 0, from: 9, to: 0, leaves: 18, arrives: 22, load: Crates {} },
]

fn is_trip_after(change: fn(edit List<Leg>)) -> Bool {
  var legs = copy there_and_back
  change(edit legs)
  Trip.of(legs) is not none
}

test "a trip wears each stretch twice, and more on the way out" {
  trip = Trip.of(there_and_back) else panic("it leads home")
  expect trip.aboard() == flour and trip.rest().rest().aboard() == Crates {}
  expect trip.wear_on(1) == 96 + 62 and trip.wear_on(2) == 0
}

test "a trip has to be unbroken, and end at the depot" {
  expect not is_trip_after((edit legs) => legs.truncate(3))
  expect not is_trip_after((edit legs) => _ = legs.remove(2))
}

test "a truck can't wait, drop crates or find them out on the road" {
  expect not is_trip_after((edit legs) => legs[1].leaves = 5)
  expect not is_trip_after((edit legs) => legs[1].load = Crates { flour: 1 })
  expect not is_trip_after((edit legs) => legs[0].load = Crates { flour: 1 })
  expect is_trip_after((edit legs) => legs[2].leaves = 9)
}
