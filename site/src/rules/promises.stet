// What a village's sign means, and that it comes true. None of this runs.
import ./crates { Good }
import ./haulage { Haulage }
import ./living
import ./roads { Village }
import ./warnings { HardNight }

// The crates that a village will have been delivered by this tick, if no more trips are booked.
pub spec fn supplied_by(haulage: Haulage, village: Village, good: Good, tick: Int) -> Int {
  haulage.delivered_to(village).count_of(good)
    + haulage.trips.sum(trip => living.unloaded_by(trip.legs, village, good, tick))
}

// What it would have left after every midnight up to the end of this day. That's below zero if it
// would have gone short by then.
pub spec fn spare(haulage: Haulage, village: Village, good: Good, day: Int) -> Int {
  store = haulage.store_of(village)
  need = living.need_through(haulage.weather, day, good)
    - living.need_through(haulage.weather, haulage.now / 144, good)
  store.began.count_of(good)
    + supplied_by(haulage, village, good, day * 144)
    - store.used.count_of(good)
    - need
}

// This day is yet to end, and nothing is short at any midnight before it does. Day 41 is spring.
pub spec fn is_stocked_until(haulage: Haulage, village: Village, first: Int) -> Bool {
  haulage.now / 144 < first <= 41 and every day in haulage.now / 144 + 1..first {
    every good: Good { spare(haulage, village, good, day) >= 0 }
  }
}

// Nothing is short before that night, and what it names is short then.
pub spec fn is_next_hard_night(haulage: Haulage, village: Village, night: HardNight?) -> Bool {
  is_stocked_until(haulage, village, night?.day else 41)
    and if night is some(hard) {
      hard.short.count() > 0 and every good: Good {
        hard.short.count_of(good) == max(-spare(haulage, village, good, hard.day), 0)
      }
    }
}
