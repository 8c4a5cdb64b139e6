// How a stretch may change once it's laid, and a trip once it's booked. Like safety.stet, none of
// this runs, and it repeats the figures on purpose.
import ./roads { Stretch }
import ./trips { Leg, Trip }
import ./weather { Tick, Weather }

// It has the same ends and takes as long. Land is still land, and ice has the same current.
pub spec fn is_same_road(before: Stretch, after: Stretch) -> Bool {
  (after.from, after.to, after.ticks, after.opens)
      == (before.from, before.to, before.ticks, before.opens)
    and match before.surface {
      :land => after.surface is :land
      :ice(was) => after.surface is :ice(sheet) and sheet.current == was.current
    }
}

// No road is removed or rebuilt.
pub spec fn roads_last(before: [Stretch], after: [Stretch]) -> Bool {
  after.size >= before.size and every id, stretch in before { is_same_road(stretch, after[id]) }
}

// No truck is added or lost, and none is let off a crossing before it's due to be across.
pub spec fn timetables_last(before: [Trip], after: [Trip], now: Tick) -> Bool {
  after.size == before.size and every truck, trip in before {
    every leg in trip.legs { leg.arrives <= now or after[truck].legs.has(leg) }
  }
}

// Each truck makes the same crossings, at the same times, with the same loads and over the same
// ice. Only the stretches' numbers may differ.
pub spec fn are_same_trips(
  before: [Trip],
  roads_before: [Stretch],
  after: [Trip],
  roads_after: [Stretch],
) -> Bool {
  after.size == before.size and every truck, trip in before {
    after[truck].legs.size == trip.legs.size and every k, was in trip.legs {
      leg = after[truck].legs[k]
      leg == Leg { ..was, stretch: leg.stretch }
        and roads_after.get(leg.stretch) == roads_before.get(was.stretch)
    }
  }
}

// The strength of ice after one tick at this temperature. Above freezing it melts, and the faster
// for a current. On a cold night it gains a share of what it lacks of `most`.
pub spec fn weathered(strength: Int, current: Int, most: Int, degrees: Int, tick: Int) -> Int {
  is_night = tick % 144 < 36 or tick % 144 >= 108
  room = max(most - 2000 * current - strength, 0)
  if degrees > 0 {
    max(strength - degrees * (4 + current), 0)
  } else if is_night {
    strength + min(-degrees * room / 20_000, room)
  } else {
    strength
  }
}

// Only the strength of its ice has changed, and that by this much.
pub spec fn has_gained(before: Stretch, after: Stretch, kilograms: Int) -> Bool {
  is_same_road(before, after)
    and after.is_resting == before.is_resting
    and if before.surface is :ice(was) {
      after.surface is :ice(sheet) and sheet.strength == was.strength + kilograms
    }
}

// It has taken this wear, and then the weather of one tick.
pub spec fn has_aged(before: Stretch, after: Stretch, wear: Int, degrees: Int, tick: Int) -> Bool {
  match before.surface {
    :land => after == before
    :ice(was) => {
      left = weathered(was.strength - wear, was.current, 30_000, degrees, tick)
      has_gained(before, after, left - was.strength)
    }
  }
}

// The most that any ice can bear by now. Once the last frost is past, it only falls.
pub spec fn strongest_ice(weather: Weather, now: Tick) -> Int {
  if now <= weather.last_frost {
    30_000
  } else {
    max(30_000 - 4 * weather.thaw_between(weather.last_frost, now), 0)
  }
}
