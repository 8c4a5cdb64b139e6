// What it means for a booking to be safe. None of this runs: haulage.stet is proved against it.
// It repeats the weights and the formulas on purpose, so that a slip in the code can't change it.
import ./roads { Stretch }
import ./trips { Leg, Trip }
import ./weather { Tick, Weather, last_tick }

// The truck and its load, in kilograms.
pub spec fn weight(leg: Leg) -> Int {
  5000 + 1000 * leg.load.fuel + 600 * leg.load.flour + 1400 * leg.load.lumber
}

pub spec fn leg_wear(leg: Leg) -> Int {
  opaque

  claim result >= 0

  weight(leg) * weight(leg) / 400_000
}

pub spec fn trip_wear(trip: Trip, stretch: Int) -> Int {
  claim result >= 0

  trip.legs.sum(leg => if leg.stretch == stretch { leg_wear(leg) } else { 0 })
}

// The wear that a stretch is in for, from the crossings that are booked and not yet made.
pub spec fn booked_wear(trips: [Trip], stretch: Int) -> Int {
  claim result >= 0

  trips.sum(trip => trip_wear(trip, stretch))
}

// What a leg puts on a stretch in the ten minutes that end at `tick`. So a truck that drives on
// just as another is across is never weighed with it.
pub spec fn leg_weight_on(leg: Leg, stretch: Int, tick: Int) -> Int {
  claim result >= 0

  if leg.stretch == stretch and leg.leaves < tick <= leg.arrives { weight(leg) } else { 0 }
}

pub spec fn trip_weight_on(trip: Trip, stretch: Int, tick: Int) -> Int {
  claim result >= 0

  trip.legs.sum(leg => leg_weight_on(leg, stretch, tick))
}

// All the trucks that are on the stretch then, whichever way they're going.
pub spec fn weight_on(trips: [Trip], stretch: Int, tick: Int) -> Int {
  claim result >= 0

  trips.sum(trip => trip_weight_on(trip, stretch, tick))
}

// Land bears anything. Ice has to bear the weight after so much wear and so many degrees of thaw.
pub spec fn bears(stretch: Stretch, kilograms: Int, wear: Int, thaw: Int) -> Bool {
  match stretch.surface {
    :land => true
    :ice(sheet) => kilograms + wear + thaw * (4 + sheet.current) <= sheet.strength
  }
}

// The leg is on a real stretch, takes as long as that does, and isn't overdue. At every tick until
// it's across, the stretch will bear all the trucks that are on it, even if every booked crossing
// comes first, and after all of the thaw until then.
pub spec fn is_safe(
  leg: Leg,
  trips: [Trip],
  stretches: [Stretch],
  weather: Weather,
  now: Tick,
) -> Bool {
  leg.stretch < stretches.size
    and stretches[leg.stretch].joins(leg.from, leg.to)
    and leg.arrives == leg.leaves + stretches[leg.stretch].ticks
    and leg.arrives > max(leg.leaves, now)
    and every tick in max(leg.leaves, now) + 1..=leg.arrives {
      bears(
        stretches[leg.stretch],
        weight_on(trips, leg.stretch, tick),
        booked_wear(trips, leg.stretch),
        weather.thaw_between(now, tick),
      )
    }
}

pub spec fn are_safe(trips: [Trip], stretches: [Stretch], weather: Weather, now: Tick) -> Bool {
  every trip in trips {
    every leg in trip.legs { is_safe(leg, trips, stretches, weather, now) }
  }
}

// A plow weighs as much as an empty truck. Ice that it has yet to clear will bear it until it's
// across, after all of the thaw until then.
pub spec fn bears_its_plow(stretch: Stretch, weather: Weather, now: Tick) -> Bool {
  if stretch.opens > now and stretch.surface is :ice(sheet) {
    thaw = weather.thaw_between(now, min(stretch.opens, last_tick))
    5000 + thaw * (4 + sheet.current) <= sheet.strength
  } else {
    true
  }
}
