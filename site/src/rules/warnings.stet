// Looks ahead to a village's next hard night, as it would be if no more trips were booked.
import ./crates { Crates, Good }
import ./haulage { Haulage }
import ./living
import ./promises
import ./roads { Village, village_count, villages }
import ./stores { need_on }
import ./trips { Trip }
import ./weather { Day, Tick, days, midnights_by, ticks_per_day }

// `short` is what the village will lack at the midnight that ends the day.
pub data HardNight { day: Day, short: Crates }

// Whether the day ends at one of the next three midnights.
pub fn is_near(day: Int, now: Tick) -> Bool { day <= midnights_by(now) + 3 }

// It's none if the village is stocked until spring.
pub fn next_hard_night(haulage: Haulage, village: Village) -> HardNight? {
  claim promises.is_next_hard_night(haulage, village, result)

  (stock, due) = (haulage.in_store(village), deliveries(haulage.trips, village))
  var need = Crates {}
  for day in midnights_by(haulage.now) + 1..=days {
    invariant promises.is_stocked_until(haulage, village, day)
    invariant every good: Good {
      need.count_of(good)
        == living.need_through(haulage.weather, day - 1, good)
          - living.need_through(haulage.weather, haulage.now / 144, good)
    }

    need = need.with_more(need_on(haulage.weather, day))
    had = stock.with_more(come_by(due, day * ticks_per_day))
    short = Crates { fuel: max(need.fuel - had.fuel, 0), flour: max(need.flour - had.flour, 0) }
    prove need.lumber == 0
    if short.count() > 0 { return HardNight { day, short } }
  }

  none
}

// Given each village's next hard night, one whose is soonest, and its day.
pub fn soonest(nights: [HardNight?]) -> (Village, Day)? {
  require nights.size == village_count
  claim match result {
    none => nights.all(night => night is none)
    some((village, day)) =>
      nights[village - 1]?.day == day and nights.all(night => (night?.day else day) >= day)
  }

  villages
    .filter_map(village => nights[village - 1].map(night => (village, night.day)))
    .min_by(((_, day)) => day)
}

data Delivery { arrives: Tick, crates: Crates }

// What's booked to come off the trucks in a village.
fn deliveries(booked: [Trip], village: Village) -> List<Delivery> {
  claim every good: Good {
    every tick: Int {
      due_by(result, good, tick)
        == booked.sum(trip => living.unloaded_by(trip.legs, village, good, tick))
    }
  }

  var due = List<Delivery>()
  for done, trip in booked {
    invariant every good: Good {
      every tick: Int {
        due_by(due, good, tick)
          == booked[..done].sum(it => living.unloaded_by(it.legs, village, good, tick))
      }
    }

    for k in 1..trip.legs.size {
      invariant every good: Good {
        every tick: Int {
          due_by(due, good, tick) + living.unloaded_by(trip.legs[k - 1..], village, good, tick)
            == booked[..done + 1].sum(it => living.unloaded_by(it.legs, village, good, tick))
        }
      }

      (leg, next) = (trip.legs[k - 1], trip.legs[k])
      if leg.to == village {
        due.push(Delivery { arrives: leg.arrives, crates: leg.load.less(next.load) })
      }
    }
  }

  due
}

spec fn due_by(due: [Delivery], good: Good, tick: Int) -> Int {
  due.sum(delivery => if delivery.arrives <= tick { delivery.crates.count_of(good) } else { 0 })
}

fn come_by(due: [Delivery], tick: Int) -> Crates {
  claim every good: Good { result.count_of(good) == due_by(due, good, tick) }

  var come = Crates {}
  for delivery in due {
    if delivery.arrives <= tick { come = come.with_more(delivery.crates) }
  }

  come
}
