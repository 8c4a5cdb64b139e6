// What a village needs, and what a midnight does to its store. Like safety.stet, none of this runs,
// and it repeats the figures on purpose.
import ./crates { Crates, Good }
import ./stores { Store }
import ./trips { Leg, leads_home }
import ./weather { Day, Weather }

// The crates of one good that a village needs at the midnight that ends a day.
pub spec fn need_on(weather: Weather, day: Day, good: Good) -> Int {
  low = weather.low_on(day)
  match good {
    :fuel => if low <= -30 { 2 } else if low < 0 { 1 } else { 0 }
    :flour => 1
    :lumber => 0
  }
}

// What it needs at the winter's first so many midnights.
pub spec fn need_through(weather: Weather, nights: Int, good: Good) -> Int {
  if 1 <= nights <= 40 {
    need_through(weather, nights - 1, good) + need_on(weather, nights, good)
  } else {
    0
  }
}

pub spec fn stock(store: Store, delivered: Crates, good: Good) -> Int {
  store.began.count_of(good) + delivered.count_of(good) - store.used.count_of(good)
}

// The village has used what it needs, or else all that it has. That's one hard night if any good
// was short.
pub spec fn has_passed_midnight(
  before: Store,
  after: Store,
  delivered: Crates,
  weather: Weather,
  day: Day,
) -> Bool {
  is_hard = any good: Good { stock(before, delivered, good) < need_on(weather, day, good) }
  after.began == before.began
    and after.hard_nights == before.hard_nights + (if is_hard { 1 } else { 0 })
    and every good: Good {
      after.used.count_of(good) - before.used.count_of(good)
        == min(need_on(weather, day, good), stock(before, delivered, good))
    }
}

// The crates of one good that will have come off a truck in a village, by this tick.
pub spec fn unloaded_by(legs: [Leg], village: Int, good: Good, tick: Int) -> Int {
  claim if leads_home(legs) { result >= 0 }
  claim if legs.all(leg => leg.arrives > tick) { result == 0 }

  if legs.size < 2 { return 0 }
  is_there = legs[0].to == village and legs[0].arrives <= tick
  first = if is_there { legs[0].load.count_of(good) - legs[1].load.count_of(good) } else { 0 }
  first + unloaded_by(legs[1..], village, good, tick)
}

pub spec fn unload_alike(legs: [Leg], others: [Leg]) -> Bool {
  every village: Int {
    every good: Good {
      every tick: Int {
        unloaded_by(legs, village, good, tick) == unloaded_by(others, village, good, tick)
      }
    }
  }
}

pub proof fn unloading_ignores_stretches(legs: [Leg], others: [Leg]) {
  require legs.size == others.size
    and every k, leg in legs { leg == Leg { ..others[k], stretch: leg.stretch } }

  claim unload_alike(legs, others)

  if legs.size > 1 { unloading_ignores_stretches(legs[1..], others[1..]) }
}
