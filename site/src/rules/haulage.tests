import ./ice { Ice }
import ./roads { Surface }
import ./supplying { ice_road, land_road, steady_winter }
import ./weather { ticks_per_day }

const supply = Crates { fuel: 20, flour: 5, lumber: 5 }

// One stretch of ice, which takes ten ticks to cross, runs from the depot to the first village.
fn one_lake(strength: Size, degrees: Int = 0) -> Haulage {
  steady_winter([ice_road(0, 1, strength)], degrees, supply)
}

// Five crates of fuel make a truck of 10 t, which wears away 250 kg. Coming back it takes 62 more.
fn round_trip(
  load: Crates = Crates { fuel: 5 },
  stay: Size = 0,
  out: Size = 10,
  back: Size = 10,
) -> Trip {
  Trip.of([
    Leg { stretch: 0, from: 0, to: 1, leaves: 0, arrives: out, load },
    Leg {
      stretch: 0,
      from: 1,
      to: 0,
      leaves: out + stay,
      arrives: out + stay + back,
      load: Crates {},
    },
  ]) else panic("it leads home")
}

fn run(edit haulage: Haulage, ticks: Int) {
  for _ in 0..ticks { _ = haulage.tick() }
}

test "a trip takes its crates from the depot to the village, and wears the ice both ways" {
  var haulage = one_lake(12_000)
  expect haulage.book(0, round_trip())
  expect haulage.at_depot.fuel == 15 and haulage.all_aboard() == Crates { fuel: 5 }
  run(edit haulage, 9)
  expect haulage.all_delivered() == Crates {}
  expect haulage.tick().map(leg => leg.to) == [1]
  expect haulage.delivered_to(1) == Crates { fuel: 5 } and haulage.all_aboard() == Crates {}
  expect haulage.stretches[0].strength() == 11_750
  run(edit haulage, 10)
  expect haulage.trips[0].is_parked() and haulage.stretches[0].strength() == 11_688
}

test "the ice has to bear the truck and the wear of the whole trip, to the kilogram" {
  expect one_lake(10_312).can_book(0, round_trip())
  expect not one_lake(10_311).can_book(0, round_trip())
}

test "the wear of a trip that's already booked counts against the next" {
  strength = each(20_623, 20_624)
  var haulage = one_lake(strength)
  expect haulage.book(0, round_trip())
  expect haulage.book(1, round_trip()) == (strength == 20_624)
  expect not haulage.book(2, round_trip())
}

test "a light truck can't use up the strength that a heavy one was promised" {
  var haulage = one_lake(10_400)
  light = round_trip(load: Crates { flour: 1 })
  expect haulage.can_book(1, light)
  expect haulage.book(0, round_trip())
  expect not haulage.book(1, light)
}

test "a truck isn't sent if the thaw would take its way home" {
  haulage = one_lake(12_000, degrees: 10)
  expect haulage.can_book(0, round_trip())
  expect not haulage.can_book(0, round_trip(stay: ticks_per_day + 10))
}

test "a trip needs a parked truck, crates at the depot and a road that's there" {
  var haulage = one_lake(30_000)
  expect not haulage.book(0, round_trip(load: Crates { flour: 6 }))
  expect not haulage.book(0, round_trip().rest())
  expect haulage.book(0, round_trip()) and not haulage.book(0, round_trip())
  expect not Haulage(Weather(1), 1, supply).can_book(0, round_trip())
}

test "a cold night strengthens the road" {
  var haulage = one_lake(10_000, degrees: -30)
  run(edit haulage, 1)
  expect haulage.stretches[0].strength() == 10_030
}

test "a resting road takes no bookings, and those that it has still get home" {
  var haulage = one_lake(20_000)
  expect haulage.book(0, round_trip())
  haulage.set_resting(0, true)
  expect not haulage.can_book(1, round_trip())
  run(edit haulage, 20)
  expect haulage.trips[0].is_parked()
}

test "flooding needs a hard frost, and ice that's there and could be thicker" {
  var haulage = one_lake(10_000, degrees: -8)
  haulage.flood(0)
  expect haulage.stretches[0].strength() == 12_000
  expect not one_lake(10_000, degrees: -7).can_flood(0)
  expect not one_lake(0, degrees: -30).can_flood(0)
    and not one_lake(28_001, degrees: -30).can_flood(0)
}

test "a resting road is the same ice, and stays shut until it's reopened" {
  var haulage = one_lake(20_000)
  before = copy haulage.stretches[0]
  haulage.set_resting(0, true)
  run(edit haulage, 5)
  expect haulage.stretches == [Stretch { ..before, is_resting: true }]
  haulage.set_resting(0, false)
  expect haulage.stretches == [before]
}

test "a flooded road keeps its current, and melts the faster for it" {
  cold_then_mild =
    Weather.of(List.filled_by(last_tick + 1, tick => if tick == 0 { -8 } else { 10 }))
  var haulage = Haulage(cold_then_mild, 1, supply, lake: Lake.even(10_000))
  for surface in [
    Surface.ice(Ice { strength: 8000, current: 5 }),
    :ice(Ice { strength: 10_000, current: 0 }),
    :land,
  ] {
    haulage.lay(Stretch { from: 0, to: 1, surface, ticks: 10 })
  }

  haulage.flood(0)
  run(edit haulage, 10)
  expect haulage.stretches.map(stretch => stretch.strength()) == [some(9100), some(9600), none]
}

test "each crossing takes just as long as its stretch does, so a timetable can't outrun the thaw" {
  haulage = steady_winter([ice_road(0, 1, 12_000, ticks: 200)], 10, supply)
  expect not haulage.can_book(0, round_trip(out: 1, back: 1))
  expect not haulage.can_book(0, round_trip(out: 200, back: 200))

  (out, back) = (each(9, 10, 11), each(9, 10, 11))
  expect one_lake(20_000).can_book(0, round_trip(out: out, back: back))
    == (out == 10 and back == 10)
}

test "trucks that arrive together each wear the ice, and unload in their own villages" {
  var haulage = one_lake(20_000)
  haulage.lay(Stretch { from: 1, to: 2, surface: :land, ticks: 3 })
  mixed = Crates { fuel: 2, lumber: 1 }
  two_stops = Trip.of([
    Leg { stretch: 0, from: 0, to: 1, leaves: 0, arrives: 10, load: mixed },
    Leg { stretch: 1, from: 1, to: 2, leaves: 10, arrives: 13, load: Crates { lumber: 1 } },
    Leg { stretch: 1, from: 2, to: 1, leaves: 13, arrives: 16, load: Crates {} },
    Leg { stretch: 0, from: 1, to: 0, leaves: 16, arrives: 26, load: Crates {} },
  ]) else panic("it leads home")
  expect haulage.book(0, round_trip()) and haulage.book(2, two_stops)

  run(edit haulage, 9)
  expect haulage.tick().map(leg => leg.load) == [Crates { fuel: 5 }, mixed]
  expect haulage.stretches[0].strength() == 20_000 - 250 - 176
  run(edit haulage, 3)
  expect haulage.delivered_to(1) == Crates { fuel: 7 }
  expect haulage.delivered_to(2) == Crates { lumber: 1 }
}

// Eight ticks of ice join the first two villages, and each is a tick from the depot by land. One
// degree of frost is too little to thicken ice that bears over 10 t.
fn strait(strength: Size, degrees: Int = -1) -> Haulage {
  by_ice = ice_road(1, 2, strength, ticks: 8)
  steady_winter([by_ice, land_road(1, ticks: 1), land_road(2, ticks: 1)], degrees, supply)
}

// The truck stands in the first village until `out`, and then takes its flour over the strait. It
// goes home by land, unless it's to cross again at `back`.
fn over_strait(out: Tick, flour: Size = 0, back: Tick? = none) -> Trip {
  (load, empty) = (Crates { flour }, Crates {})
  var legs: List<Leg> = [
    Leg { stretch: 1, from: 0, to: 1, leaves: 0, arrives: 1, load },
    Leg { stretch: 0, from: 1, to: 2, leaves: out, arrives: out + 8, load },
  ]
  if back is some(leaves) {
    legs.push(Leg { stretch: 0, from: 2, to: 1, leaves, arrives: leaves + 8, load: empty })
  }

  (from, leaves) = (legs[legs.size - 1].to, legs[legs.size - 1].arrives)
  legs.push(Leg { stretch: from, from, to: 0, leaves, arrives: leaves + 1, load: empty })
  Trip.of(legs) else panic("it leads home")
}

// The trucks weigh 5,000 and 6,800 kg, and their three crossings take 62, 115 and 62.
test "trucks that meet are weighed together, with the wear of both trips, to the kilogram" {
  (strength, leaves) = (each(12_038, 12_039), each(10, 15, 19, 20))
  var haulage = one_lake(strength + 62, degrees: -1)
  expect haulage.book(0, round_trip(load: Crates {}))
  run(edit haulage, 10)
  expect haulage.stretches[0].strength() == strength and haulage.trips[0].home_at() == 20

  run(edit haulage, leaves - 10)
  laden = Trip.of(round_trip(load: Crates { flour: 3 }).legs.map(leg => {
    Leg { ..leg, leaves: leg.leaves + leaves, arrives: leg.arrives + leaves }
  })) else panic("it leads home")

  before = copy haulage
  is_booked = haulage.book(1, laden)
  expect is_booked == (strength == 12_039 or leaves == 20)
  expect is_booked or haulage == before
}

test "a truck that drives on at the very tick that another is across isn't weighed with it" {
  var haulage = strait(12_038)
  expect haulage.book(0, over_strait(100))
  out = each(91..=109)
  expect haulage.can_book(1, over_strait(out, flour: 3, back: 200)) == (out <= 92 or out >= 108)
}

test "only the trucks that are on a stretch at the same moment are added up" {
  var haulage = strait(11_000)
  expect haulage.book(0, over_strait(100)) and haulage.book(1, over_strait(104))
  expect haulage.can_book(2, over_strait(108))
  expect not haulage.can_book(2, over_strait(107))
}

test "a trip is refused if its wear alone would let down trucks that cross together" {
  strength = each(10_200, 10_263, 10_264)
  var haulage = strait(strength)
  alone = each(over_strait(10, flour: 1, back: 30), over_strait(200, flour: 1, back: 230))
  expect haulage.can_book(2, alone)
  expect haulage.book(0, over_strait(100)) and haulage.book(1, over_strait(100))
  expect haulage.can_book(2, alone) == (strength == 10_000 + 124 + 78 + 62)
}

test "a truck is weighed on its way home, and not while it stands in a village" {
  var haulage = strait(11_000)
  expect haulage.book(0, over_strait(100, flour: 3))
  expect not haulage.can_book(1, over_strait(10, back: 107))
  expect haulage.can_book(1, over_strait(10, back: 108))
}

// The ice loses 40 kg a tick, and the first truck is across at tick 18.
test "trucks that share a stretch have to outlast the thaw until one of them is across" {
  lacks = each(0, 1)
  var haulage = strait(10_000 + 124 + 18 * 40 - lacks, degrees: 10)
  expect haulage.book(0, over_strait(10))
  expect haulage.can_book(1, over_strait(14)) == (lacks == 0)
}

test "a road can't be taken up until every truck that's booked over it is across, both ways" {
  (road, spur) = (Span { first: 0, end: 1 }, Span { first: 1, end: 2 })
  var haulage = one_lake(12_000)
  haulage.lay(Stretch { from: 1, to: 9, surface: :land, ticks: 3 })
  expect not haulage.is_booked_over(road)
  expect haulage.book(0, round_trip(stay: 5))

  ticks = each(0, 10, 14, 24, 25)
  run(edit haulage, ticks)
  expect haulage.is_booked_over(road) == (ticks < 25) and not haulage.is_booked_over(spur)
}

test "trucks keep to their roads and their timetables when other stretches are taken up" {
  var haulage = one_lake(20_000)
  for to in 8..=9 {
    haulage.lay(Stretch { from: 0, to, surface: :land, ticks: 3 })
  }

  haulage.lay(Stretch { ..haulage.stretches[0], to: 2 })
  over_the_last = Trip.of([
    Leg { stretch: 3, from: 0, to: 2, leaves: 0, arrives: 10, load: Crates { fuel: 1 } },
    Leg { stretch: 3, from: 2, to: 0, leaves: 10, arrives: 20, load: Crates {} },
  ]) else panic("it leads home")
  expect haulage.book(0, round_trip()) and haulage.book(1, over_the_last)

  haulage.take_up(Span { first: 1, end: 3 })
  expect haulage.stretches.map(stretch => stretch.to) == [1, 2]
  expect haulage.trips[0] == round_trip() and haulage.trips[1].legs.all(leg => leg.stretch == 1)
  run(edit haulage, 20)
  expect haulage.stretches.map(stretch => stretch.strength()) == [some(19_688), some(19_848)]
  expect haulage.delivered_to(2) == Crates { fuel: 1 } and haulage.trips[1].is_parked()
}
