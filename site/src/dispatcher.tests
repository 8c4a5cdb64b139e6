import ./dispatcher/outlook { round_trip_wear }
import ./dispatcher/plans { crates_per_truck }
import ./dispatcher/timetable { unloading_ticks }
import ./rules/ice { Current, Ice }
import ./rules/roads { Stretch, village_count }
import ./rules/supplying {
  bare_winter, ice_road, land_road, midnight_after, noon, run_to, send, steady_winter,
}
import ./rules/trips { Leg, Trip }

const order = Crates { fuel: 30 }
const orders = Orders { wanted: List.filled(village_count, order) }

// A village that begins with this much is never in need, in any winter.
const plenty = Crates { fuel: 80, flour: 40 }

// A steady winter with four trucks, whose depot has all that the villages want.
fn winter_with(
  stretches: [Stretch],
  degrees: Int = 0,
  wanted: [Crates] = orders.wanted,
  first_store: Crates = plenty,
) -> Haulage {
  steady_winter(stretches, degrees, Crates.total(wanted), trucks: 4, first_store: first_store)
}

fn load_of(plan: Plan?) -> Int? { plan.map(found => found.trip.aboard().count()) }

test "a load is sized for the weakest stretch" {
  expect load_of(propose(winter_with([ice_road(0, 9, 25_000), ice_road(9, 1, 10_312)]), orders))
    == 5
  expect load_of(propose(winter_with([ice_road(0, 9, 10_311), ice_road(9, 1, 25_000)]), orders))
    == 4
  expect load_of(propose(winter_with([ice_road(0, 1, 25_000)]), orders)) == crates_per_truck
}

// The first truck weighs 17 t on its way out, and its trip takes 784 kg. A second one of 7 t would
// take 184 more.
test "a load is lighter if the truck will share the ice, and land bears any number" {
  (road, crates) =
    each((ice_road(0, 1, 24_968), 2), (ice_road(0, 1, 24_967), 1), (land_road(1, ticks: 10), 12))
  any_load = Orders { ..orders, least_load: 1 }
  var haulage = winter_with([road])
  first = propose(haulage, any_load) else panic("the road is strong")
  expect load_of(first) == 12 and haulage.book(0, first.trip)
  expect load_of(propose(haulage, any_load)) == crates
}

test "a longer way is taken if it carries much more, but not if it's far slower" {
  weak = ice_road(0, 1, 9000)
  by_land = land_road(1, ticks: 100)
  expect load_of(propose(winter_with([weak, ice_road(0, 1, 25_000, ticks: 15)]), orders)) == 12
  expect load_of(propose(winter_with([weak, by_land]), orders)) == 3
}

test "a truck waits for ice that will take the least load" {
  haulage = winter_with([ice_road(0, 1, 7500)])
  expect propose(haulage, orders) is none
  expect load_of(propose(haulage, Orders { ..orders, least_load: 1 })) == 2
}

test "a truck takes lighter goods if that's the only way to make up the least load" {
  mixed = Orders { wanted: List.filled(village_count, Crates { fuel: 30, flour: 20 }) }
  plan = propose(winter_with([ice_road(0, 1, 7500)], wanted: mixed.wanted), mixed)
  expect plan.map(found => found.trip.aboard()) == Crates { fuel: 1, flour: 2 }
}

test "a truck goes by land if the quicker ice wouldn't last until it was home" {
  by_ice = ice_road(0, 1, 25_000, ticks: 200)
  by_land = land_road(1, ticks: 300)
  expect propose(winter_with([by_ice], degrees: 15), orders) is none
  expect load_of(propose(winter_with([by_ice, by_land], degrees: 15), orders)) == crates_per_truck
}

test "a village's last crates are sent even if they're less than the least load, and then no more" {
  few = Orders { wanted: List.filled(village_count, Crates { flour: 2 }), least_load: 5 }
  var haulage = winter_with([ice_road(0, 1, 25_000)], wanted: few.wanted)
  plan = propose(haulage, few) else panic("the village lacks two crates")
  expect plan.trip.aboard() == Crates { flour: 2 } and haulage.book(0, plan.trip)
  for _ in 0..40 {
    expect propose(haulage, few) is none
    _ = haulage.tick()
  }

  expect haulage.delivered_to(1) == Crates { flour: 2 }
}

test "the village that lacks most is next, unless another is the favorite" {
  var haulage = winter_with([ice_road(0, 1, 29_000), ice_road(0, 2, 29_000)])
  first = propose(haulage, orders) else panic("both roads are strong")
  expect first.village == 1 and haulage.book(0, first.trip)
  expect propose(haulage, orders)?.village == 2
  expect propose(haulage, Orders { ..orders, favorite: 1 })?.village == 1
}

test "of two villages that lack as much, the one that can be sent more is next" {
  expect propose(winter_with([ice_road(0, 1, 10_000), ice_road(0, 2, 20_000)]), orders)?.village
    == 2
}

test "nothing is sent on a road that's resting or unplowed, or that the thaw would cut" {
  road = ice_road(0, 1, 20_000, ticks: 200)
  expect propose(winter_with([road]), orders) is not none
  expect propose(winter_with([Stretch { ..road, is_resting: true }]), orders) is none
  expect propose(winter_with([Stretch { ..road, opens: 1 }]), orders) is none
  expect propose(winter_with([road], degrees: 10), orders) is none
}

type End = Int where 0 <= it <= 3
type Tonnes = Int where 5 <= it <= 24
type Degrees = Int where -12 <= it <= 12
type Length = Int where 1 <= it <= 16

fn with_extra(trip: Trip, good: Good) -> Trip {
  Trip.of(trip.legs.map(leg => {
    if leg.load.count() == 0 {
      leg
    } else {
      Leg { ..leg, load: leg.load.with_more(Crates.one(good)) }
    }
  })) else panic("it has the same legs")
}

// The dispatcher works out the ice's limits in its own quicker way, and the proved check judges it.
test "each proposal can be booked, and couldn't with one more crate" (
  roads: [(End, End, Tonnes, Current, Length); 6],
  degrees: Degrees,
  scant: (Count, Count),
) {
  first_store = each(plenty, Crates { fuel: scant.0, flour: scant.1 })
  mixed = Orders { wanted: List.filled(village_count, Crates { fuel: 14, flour: 13, lumber: 12 }) }
  stretches = roads.map(((from, to, tonnes, current, ticks)) => {
    Stretch { from, to, surface: :ice(Ice { strength: tonnes * 1000, current }), ticks }
  })

  var haulage =
    winter_with(stretches, degrees: degrees, wanted: mixed.wanted, first_store: first_store)
  for _ in 0..100 {
    _ = haulage.tick()
    truck = haulage.trips.find_where(trip => trip.is_parked()) else continue
    plan = propose(haulage, mixed) else continue
    lacking = Needs(haulage, plan.village, mixed.wanted[plan.village - 1]).lacking
    left = lacking.less(plan.trip.aboard())
    for good in Good.all {
      if left.count_of(good) == 0 or plan.trip.aboard().count() == crates_per_truck { continue }
      expect not haulage.can_book(truck, with_extra(plan.trip, good))
    }

    expect plan.trip.legs.first_where(leg => leg.to == plan.village)?.arrives == plan.arrives
    expect haulage.book(truck, plan.trip)
  }
}

type Count = Int where 0 <= it <= 8
type LeastLoad = Int where 1 <= it <= 12
type Hundredweight = Int where 100 <= it <= 500
type Ticks = Int where 1 <= it <= 400

// Whether the rules would let any load of this many crates go to the first village on one stretch.
fn could_send(haulage: Haulage, id: Size, count: Int, wanted: Crates) -> Bool {
  ticks = haulage.stretches[id].ticks
  for fuel in 0..=count {
    for flour in 0..=count - fuel {
      load = Crates { fuel, flour, lumber: count - fuel - flour }
      back = ticks + unloading_ticks
      trip = Trip.of([
        Leg { stretch: id, from: 0, to: 1, leaves: 0, arrives: ticks, load },
        Leg { stretch: id, from: 1, to: 0, leaves: back, arrives: back + ticks, load: Crates {} },
      ]) else panic("it leads home")
      if wanted.includes(load) and haulage.can_book(0, trip) { return true }
    }
  }

  false
}

test "with a road over ice, and maybe one by land, a truck only waits if neither takes the least load" (
  lake: (Hundredweight, Current, Ticks),
  land_ticks: Ticks?,
  degrees: Degrees,
  needs: (Count, Count, Count),
  least_load: LeastLoad,
) {
  (hundredweight, current, ticks) = lake
  surface = roads.Surface.ice(Ice { strength: hundredweight * 50, current })
  var stretches: List<Stretch> = [Stretch { from: 0, to: 1, surface, ticks }]
  if land_ticks is some(slow) { stretches.push(land_road(1, ticks: slow)) }

  need = Crates { fuel: needs.0 + 1, flour: needs.1, lumber: needs.2 }
  asked = Orders { wanted: List.filled(village_count, need), least_load }
  haulage = winter_with(stretches, degrees: degrees, wanted: asked.wanted)
  least = min(least_load, need.count())
  could_go = any id in 0..stretches.size { could_send(haulage, id, least, need) }
  expect (propose(haulage, asked) is not none) == could_go
  expect (load_of(propose(haulage, asked)) else least) >= least
}

// ## Villages that live on their stores

const full_order = Crates { fuel: 45, flour: 35, lumber: 25 }
const by_sixes = Orders { wanted: List.filled(village_count, full_order), least_load: 6 }

// Ice that takes so many kilograms of crates, and no more.
fn ice_for(kilograms: Int, to: Village = 1) -> Stretch {
  ice_road(0, to, 5000 + kilograms + round_trip_wear(5000 + kilograms))
}

// Winter 1 at this tick, with just these roads open. The first villages have had these crates.
fn winter_at(tick: Int, stretches: [Stretch], had: [Crates] = []) -> Haulage {
  var haulage = bare_winter()
  for k, load in had {
    send(edit haulage, k + 1, load, 10)
    haulage.set_resting(k, true)
  }

  run_to(edit haulage, tick)
  for stretch in stretches { haulage.lay(stretch) }
  haulage
}

fn aboard(plan: Plan?) -> Crates? { plan.map(found => found.trip.aboard()) }

test "a truck waits for the least load until its village is three midnights from going short" {
  tick = each(noon(4), midnight_after(4) - 1, midnight_after(4), noon(5))
  plan = propose(winter_at(tick, [ice_for(2000)]), by_sixes)
  expect aboard(plan) == (if tick >= midnight_after(4) { some(Crates { fuel: 2 }) } else { none })
}

test "no need sends a truck onto ice that won't take a crate" {
  expect propose(winter_at(noon(each(4, 5, 20)), [ice_for(599)]), by_sixes) is none
}

test "a trip that only carries what isn't needed yet waits for the least load" {
  haulage = winter_at(noon(5), [ice_for(999)])
  expect propose(haulage, by_sixes) is none
  expect aboard(propose(haulage, Orders { ..by_sixes, least_load: 1 })) == Crates { flour: 1 }
  expect aboard(propose(winter_at(noon(7), [ice_for(999)]), by_sixes)) == Crates { flour: 1 }
}

test "needed fuel isn't left behind to make up the least load with flour" {
  by_threes = Orders { ..by_sixes, least_load: 3 }
  expect aboard(propose(winter_at(noon(4), [ice_for(2200)]), by_threes))
    == Crates { fuel: 1, flour: 2 }
  expect aboard(propose(winter_at(noon(5), [ice_for(2200)]), by_threes)) == Crates { fuel: 2 }
}

test "a slow route that takes what's needed is better than a quick one that doesn't" {
  haulage = winter_at(noon(5), [ice_for(999), land_road(1, ticks: 1000)])
  expect load_of(propose(haulage, Orders { ..by_sixes, least_load: 1 })) == 12
}

test "a load is filled with whichever of fuel and flour would be short first, and fuel in a tie" {
  expect aboard(propose(winter_at(noon(5), [land_road(1)]), by_sixes))
    == Crates { fuel: 9, flour: 3 }

  tied = winter_at(noon(7), [ice_for(1000)], had: [Crates { fuel: 3 }])
  expect aboard(propose(tied, by_sixes)) == Crates { fuel: 1 }
}

// Winter 1 takes 37 fuel and 32 flour, beyond the first store.
test "once neither fuel nor flour would be short, a load is filled with what's most lacking" {
  haulage = winter_at(noon(5), [land_road(1)], had: [Crates { fuel: 35, flour: 31 }])
  expect aboard(propose(haulage, by_sixes)) == Crates { fuel: 2, flour: 1, lumber: 9 }
}

test "the soonest shortage is served first, unless there's a favorite" {
  had = [Crates {}, Crates { fuel: 1 }, Crates { fuel: 12, flour: 12 }]
  haulage = winter_at(noon(6), [land_road(1), land_road(2), land_road(3)], had: had)
  expect propose(haulage, by_sixes)?.village == 1
  expect propose(haulage, Orders { ..by_sixes, favorite: 3 })?.village == 3
}

test "a sooner need comes before a fuller truck, and of two as soon, the fuller truck is next" {
  (fuel, village) = each((1, 1), (0, 2))
  haulage = winter_at(noon(6), [ice_for(1000), land_road(2)], had: [Crates {}, Crates { fuel }])
  expect propose(haulage, by_sixes)?.village == village
}

test "crates on their way count as in store, even if they'll come too late" {
  var haulage = winter_at(noon(5), [ice_for(2000)])
  send(edit haulage, 1, Crates { fuel: 1 }, noon(12))
  haulage.set_resting(1, true)
  expect propose(haulage, by_sixes) is none
}

test "a village in need is sent no more than it ordered" {
  few = Orders { ..by_sixes, wanted: List.filled(village_count, Crates { fuel: 2, lumber: 1 }) }
  expect aboard(propose(winter_at(noon(9), [land_road(1)]), few)) == Crates { fuel: 2, lumber: 1 }
}

// The first day that this many crates wouldn't see a village through, in winter 1.
fn runs_out(good: Good, crates: Int, today: Int) -> Int {
  var left = crates
  for day in today..=40 {
    left -= if good == :flour or day <= 5 or 17 <= day <= 34 {
      1
    } else if day <= 16 {
      2
    } else {
      0
    }

    if left < 0 { return day }
  }

  41
}

type Today = Int where 1 <= it <= 25
type Had = Int where 0 <= it <= 20
type Payload = Int where 0 <= it <= 6000

test "with one road, a truck leaves just when a plain reading of the rules says, and with that load" (
  today: Today,
  had: (Had, Had),
  payload: Payload,
  least_load: LeastLoad,
) {
  set_time_limit(2m)
  haulage = winter_at(noon(today), [ice_for(payload)], had: [Crates { fuel: had.0, flour: had.1 }])
  plan = propose(haulage, Orders { ..by_sixes, least_load })
  stock = haulage.in_store(1)
  needs_fuel = runs_out(:fuel, stock.fuel, today) < today + 3
  needs_flour = runs_out(:flour, stock.flour, today) < today + 3
  meets_need = (needs_fuel and payload >= 1000) or (needs_flour and payload >= 600)
  expect (plan is not none) == (meets_need or payload >= 600 * least_load)

  sent = aboard(plan) else return
  least = if meets_need { 1 } else { least_load }
  var load = Crates {}
  while load.kilograms() + 600 <= payload {
    is_fuel_first = runs_out(:fuel, stock.fuel + load.fuel, today)
      <= runs_out(:flour, stock.flour + load.flour, today)
    fuel_fits = load.kilograms() + 1000 + 600 * max(least - load.count() - 1, 0) <= payload
    if is_fuel_first and fuel_fits { load.fuel += 1 } else { load.flour += 1 }
  }

  expect sent == load
}

// ## Being in time

fn unloads_at(plan: Plan) -> Int { plan.trip.legs[0].arrives }

type Journey = Int where 1 <= it <= 600

test "if either of two roads would meet a need in time, the trip that's sent isn't too late for it" (
  today: Today,
  had: (Had, Had),
  by_ice: (Payload, Journey),
  longer_by_land: Journey,
) {
  set_time_limit(2m)
  loads = [Crates { fuel: had.0, flour: had.1 }]
  both = [
    Stretch { ..ice_for(by_ice.0), ticks: by_ice.1 },
    land_road(1, ticks: by_ice.1 + longer_by_land),
  ]
  haulage = winter_at(noon(today), both, had: loads)
  for road in both {
    alone = propose(winter_at(noon(today), [road], had: loads), by_sixes) else continue
    sent = propose(haulage, by_sixes) else panic("that road is still there")
    for good in [Good.fuel, :flour] {
      day = runs_out(good, haulage.in_store(1).count_of(good), today)
      is_needed = day < today + 3 and alone.trip.aboard().count_of(good) > 0
      if is_needed and unloads_at(alone) <= midnight_after(day) {
        expect unloads_at(sent) <= midnight_after(day)
      }
    }
  }
}

// Fuel would be short on day 7, whose midnight is 360 ticks away.
test "a lighter load only goes first if it's there by that very midnight, and the fuller one isn't" {
  (by_ice, by_land, crates) = each((300, 360, 12), (300, 361, 2), (360, 361, 2), (361, 362, 12))
  both = [Stretch { ..ice_for(2000), ticks: by_ice }, land_road(1, ticks: by_land)]
  expect load_of(propose(winter_at(noon(5), both), by_sixes)) == crates
}

// Fuel is short tonight, and flour would be on day 9. The ice won't take a crate of fuel.
test "if no trip is in time for one need, one that's in time for the other goes first" {
  both = [Stretch { ..ice_for(999), ticks: 300 }, land_road(1, ticks: 400)]
  expect aboard(propose(winter_at(noon(7), both), by_sixes)) == Crates { flour: 1 }
}

test "a village keeps its turn, whether its trip is late, or lighter so as to be in time" {
  late = land_road(1, ticks: 400)
  later_need = winter_at(noon(6), [late, land_road(2)], had: [Crates {}, Crates { fuel: 1 }])
  expect propose(later_need, by_sixes)?.village == 1

  in_time = Stretch { ..ice_for(2000), ticks: 300 }
  plan = propose(winter_at(noon(5), [late, in_time, ice_for(4000, to: 2)]), by_sixes)
  expect plan?.village == 1 and load_of(plan) == 2
}
