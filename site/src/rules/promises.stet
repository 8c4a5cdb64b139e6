// What a village's sign means, and that it comes true. None of this runs.
import ./crates { Good }
import ./haulage { Haulage, legs_after, unloaded }
import ./living
import ./roads { Village }
import ./warnings { HardNight, next_hard_night }

// The crates that a village will have been delivered by this tick, if no more trips are booked.
pub spec fn supplied_by(haulage: Haulage, village: Village, good: Good, tick: Int) -> Int {
  haulage.delivered_to(village).count_of(good)
    + haulage.trips.sum(trip => living.unloaded_by(trip.legs, village, good, tick))
}

// What it would have left after every midnight up to the end of this day. That's below zero if it
// would have gone short by then.
pub spec fn spare(haulage: Haulage, village: Village, good: Good, day: Int) -> Int {
  store = haulage.store_of(village)
  need = living.need_through(haulage.weather, day, good)
    - living.need_through(haulage.weather, haulage.now / 144, good)
  store.began.count_of(good)
    + supplied_by(haulage, village, good, day * 144)
    - store.used.count_of(good)
    - need
}

// This day is yet to end, and nothing is short at any midnight before it does. Day 41 is spring.
pub spec fn is_stocked_until(haulage: Haulage, village: Village, first: Int) -> Bool {
  haulage.now / 144 < first <= 41 and every day in haulage.now / 144 + 1..first {
    every good: Good { spare(haulage, village, good, day) >= 0 }
  }
}

// Nothing is short before that night, and what it names is short then.
pub spec fn is_next_hard_night(haulage: Haulage, village: Village, night: HardNight?) -> Bool {
  is_stocked_until(haulage, village, night?.day else 41)
    and if night is some(hard) {
      hard.short.count() > 0 and every good: Good {
        hard.short.count_of(good) == max(-spare(haulage, village, good, hard.day), 0)
      }
    }
}

// A village that was stocked until some day still is, and has had no hard night, till that day
// ends.
pub spec fn are_kept(before: Haulage, after: Haulage) -> Bool {
  after.now >= before.now and every village: Village {
    every first in after.now / 144 + 1..=41 {
      if is_stocked_until(before, village, first) {
        is_stocked_until(after, village, first)
          and after.store_of(village).hard_nights == before.store_of(village).hard_nights
      }
    }
  }
}

// A tick leaves a village's next hard night as it was, until that comes. Then the village has it,
// and lacks just what was said.
pub spec fn comes_true(
  before: Haulage,
  after: Haulage,
  village: Village,
  night: HardNight?,
) -> Bool {
  (was, store) = (before.store_of(village), after.store_of(village))
  if night is some(hard) and after.now == hard.day * 144 {
    store.hard_nights == was.hard_nights + 1 and every good: Good {
      store.used.count_of(good) - was.used.count_of(good) + hard.short.count_of(good)
        == living.need_on(before.weather, hard.day, good)
    }
  } else {
    store.hard_nights == was.hard_nights and is_next_hard_night(after, village, night)
  }
}

pub proof fn a_tick_keeps_them(before: Haulage, after: Haulage) {
  require after.now == before.now + 1 and after.weather == before.weather
  require after.trips.size == before.trips.size
    and every truck, trip in after.trips { trip.legs == legs_after(before.trips[truck], after.now) }

  require every village: Village {
    every good: Good {
      arrived = before.trips.sum(trip => unloaded(trip, after.now, village, good))
      after.delivered_to(village).count_of(good)
        == before.delivered_to(village).count_of(good) + arrived
    }
  }

  require every village: Village {
    (was, store) = (before.store_of(village), after.store_of(village))
    if after.now % 144 == 0 {
      living.has_passed_midnight(
        was,
        store,
        after.delivered_to(village),
        after.weather,
        after.now / 144,
      )
    } else {
      store == was
    }
  }

  claim are_kept(before, after)
  claim every village: Village {
    every night: HardNight? {
      if is_next_hard_night(before, village, night) { comes_true(before, after, village, night) }
    }
  }

  prove every village: Village {
    every good: Good {
      every tick: Int {
        if tick >= after.now {
          supplied_by(after, village, good, tick) == supplied_by(before, village, good, tick)
        }
      }
    }
  } by {
    if tick >= after.now { crates_come_when_due(before, after, village, good, tick) }
  }

  prove every village: Village {
    every good: Good {
      supplied_by(after, village, good, after.now) == after.delivered_to(village).count_of(good)
    }
  } by {
    none_is_overdue(after, village, good)
  }
}

proof fn crates_come_when_due(
  before: Haulage,
  after: Haulage,
  village: Village,
  good: Good,
  tick: Int,
) {
  require after.now <= tick
  require after.trips.size == before.trips.size
    and every truck, trip in after.trips { trip.legs == legs_after(before.trips[truck], after.now) }

  claim before.trips.sum(trip => living.unloaded_by(trip.legs, village, good, tick))
    == before.trips.sum(trip => unloaded(trip, after.now, village, good))
      + after.trips.sum(trip => living.unloaded_by(trip.legs, village, good, tick))
}

proof fn none_is_overdue(haulage: Haulage, village: Village, good: Good) {
  claim haulage.trips.sum(trip => living.unloaded_by(trip.legs, village, good, haulage.now)) == 0
}

// ## What must never happen

// Haulage keeps its promises at each change, and so through any number of them.
pub proof fn promises_outlast_any_changes(first: Haulage, second: Haulage, third: Haulage) {
  claim if are_kept(first, second) and are_kept(second, third) { are_kept(first, third) }
}

// No village has a hard night sooner than its sign said, and the sign never moves to a sooner day.
pub proof fn no_hard_night_comes_sooner(before: Haulage, after: Haulage, village: Village) {
  require are_kept(before, after)

  claim if next_hard_night(before, village) returns sign {
    if next_hard_night(after, village) returns later {
      said = sign?.day else 41
      if after.now < said * 144 {
        after.store_of(village).hard_nights == before.store_of(village).hard_nights
          and (later?.day else 41) >= said
      }
    }
  }
}
