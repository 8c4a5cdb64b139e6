// Looks ahead to a village's next hard night, as it would be if no more trips were booked.
import ./crates { Crates, Good }
import ./haulage { Haulage }
import ./living
import ./roads { Village, village_count, villages }
import ./stores { need_on }
import ./trips { Trip }
import ./weather { Day, Tick, days, midnights_by, ticks_per_day }

// `short` is what the village will lack at the midnight that ends the day.
pub data HardNight { day: Day, short: Crates }

// Whether the day ends at one of the next three midnights.
pub fn is_near(day: Int, now: Tick) -> Bool { day <= midnights_by(now) + 3 }

// It's none if the village is stocked until spring.
pub fn next_hard_night(haulage: Haulage, village: Village) -> HardNight? {
  claim is_next_hard_night(haulage, village, result)

  (stock, due) = (haulage.in_store(village), deliveries(haulage.trips, village))
  var need = Crates {}
  for day in midnights_by(haulage.now) + 1..=days {
    need = need.with_more(need_on(haulage.weather, day))
    had = stock.with_more(come_by(due, day * ticks_per_day))
    short = Crates { fuel: max(need.fuel - had.fuel, 0), flour: max(need.flour - had.flour, 0) }
    if short.count() > 0 { return HardNight { day, short } }
  }

  none
}

// Given each village's next hard night, one whose is soonest, and its day.
pub fn soonest(nights: [HardNight?]) -> (Village, Day)? {
  require nights.size == village_count
  claim match result {
    none => nights.all(night => night is none)
    some((village, day)) =>
      nights[village - 1]?.day == day and nights.all(night => (night?.day else day) >= day)
  }

  villages
    .filter_map(village => nights[village - 1].map(night => (village, night.day)))
    .min_by(((_, day)) => day)
}

data Delivery { arrives: Tick, crates: Crates }

// What's booked to come off the trucks in a village.
fn deliveries(booked: [Trip], village: Village) -> List<Delivery> {
  var due = List<Delivery>()
  for trip in booked {
    for k in 1..trip.legs.size {
      (leg, next) = (trip.legs[k - 1], trip.legs[k])
      if leg.to == village {
        due.push(Delivery { arrives: leg.arrives, crates: leg.load.less(next.load) })
      }
    }
  }

  due
}

fn come_by(due: [Delivery], tick: Int) -> Crates {
  var come = Crates {}
  for delivery in due {
    if delivery.arrives <= tick { come = come.with_more(delivery.crates) }
  }

  come
}

// What the village would have left of a good after every midnight up to the end of this day. It's
// below zero if it would have gone short by then.
pub spec fn spare(haulage: Haulage, village: Village, good: Good, day: Int) -> Int {
  need = living.need_through(haulage.weather, day, good)
    - living.need_through(haulage.weather, haulage.now / 144, good)
  living.stock(haulage.store_of(village), haulage.delivered_to(village), good)
    + haulage.trips.sum(trip => living.unloaded_by(trip.legs, village, good, day * 144))
    - need
}

// Nothing is short before that night, and what it names is short then.
pub spec fn is_next_hard_night(haulage: Haulage, village: Village, night: HardNight?) -> Bool {
  first = night?.day else 41
  first > haulage.now / 144
    and every day in haulage.now / 144 + 1..first {
      every good: Good { spare(haulage, village, good, day) >= 0 }
    }
    and if night is some(hard) {
      hard.short.count() > 0 and every good: Good {
        hard.short.count_of(good) == max(-spare(haulage, village, good, hard.day), 0)
      }
    }
}
