// The dispatcher chooses a village, a route and a load for the next truck. It only proposes a trip:
// Haulage.book decides whether the truck may go.
import ./dispatcher/needs { Needs, urgency }
import ./dispatcher/outlook { Outlook, Room }
import ./dispatcher/timetable { Timetable }
import ./rules/crates { Crates, Good }
import ./rules/haulage { Haulage }
import ./rules/roads { Village, villages }
import ./rules/trips { Trip }
import ./rules/weather { Day, Tick, ticks_per_day }

pub const crates_per_truck = 12
const lightest_first: List<Good> = Good.all.sorted_by(good => good.kilograms)

// `wanted` has each village's order for the whole winter. A truck waits until it can take
// `least_load` crates, or all that a village still lacks, unless it carries a good that's needed.
pub data Orders { wanted: List<Crates>, favorite: Village? = none, least_load: Int = 3 }

// `arrives` is when the truck gets to the village. `needed_by` is the day of the soonest shortage
// among the goods aboard that the village is in need of, if any.
pub data Plan { village: Village, trip: Trip, arrives: Tick, needed_by: Day? }

// Of two trips to one village, the one with the sooner need aboard, and then the busier truck.
fn Plan.merit(self, now: Tick) -> (Int, F64) { (urgency(@needed_by), crates_per_tick(@trip, now)) }

// The day by which the village needs a good, if the trip brings some by that midnight.
fn Plan.meets(self, needs: Needs, good: Good) -> Day? {
  day = try needs.needed_by(@trip.aboard(), good)
  if @arrives <= day * ticks_per_day { day } else { none }
}

// The day of the soonest need that the trip meets, if any.
fn Plan.soonest_met(self, needs: Needs) -> Day? {
  claim every good: Good {
    if @meets(needs, good) is some(day) { result is some(soonest) and soonest <= day }
  }

  claim if result is some(day) { @arrives <= day * 144 }

  var soonest: Day? = none
  for good in Good.all {
    if @meets(needs, good) is some(day) { soonest = min(day, soonest else day) }
  }

  soonest
}

// The trip that's in time for the soonest need, and then for the most needs, however little it
// carries.
fn most_timely(plans: [Plan], needs: Needs) -> Plan? {
  // If any of them would bring a needed good in time, the chosen one isn't too late for that.
  claim every other in plans {
    every good: Good {
      if needs.short_on(good) is some(day)
          and day <= min(needs.now / 144 + 3, 40)
          and other.trip.aboard().count_of(good) > 0
          and other.arrives <= day * 144 {
        result is some(chosen) and chosen.arrives <= day * 144
      }
    }
  }

  soonest = plans.filter_map(plan => plan.soonest_met(needs)).min()
  plans
    .filter(plan => plan.soonest_met(needs) == soonest)
    .max_by(
      plan => (Good.all.count(good => plan.meets(needs, good) is not none), plan.merit(needs.now))
    )
}

// The favorite comes first, and then the soonest need. Otherwise a trip is worth more if it's
// fuller, and far more if its village lacks much of its order.
fn Orders.worth(self, plan: Plan, needs: Needs) -> (Bool, Int, Int) {
  percent = 100 * needs.lacking.count() / @wanted[plan.village - 1].count()
  (
    @favorite == plan.village,
    urgency(plan.needed_by),
    plan.trip.aboard().count() * percent * percent,
  )
}

// The next trip to make, or none if no village can be sent a load that's worth the wear.
pub fn propose(haulage: Haulage, orders: Orders) -> Plan? {
  outlook = Outlook(haulage)
  choices = outlook.routes_to_try()
  all_needs = villages.map(village => Needs(haulage, village, orders.wanted[village - 1]))
  found = villages.map(village => {
    needs = all_needs[village - 1]
    least = max(min(orders.least_load, needs.lacking.count()), 1)

    // Nothing that's needed is left behind to make up the least load.
    made_up_to = if needs.soonest_for(needs.lacking) is none { least } else { 1 }
    choices
      .filter_map(routes => routes.to(village, haulage.stretches))
      .filter_map(route => {
        times = try Timetable.along(route, haulage)
        load = fullest_load(outlook.room_for(times), needs, made_up_to)
        trip = try times.carrying(load)
        Plan { village, trip, arrives: times.arrives(), needed_by: needs.soonest_for(load) }
      })
      .filter(plan => plan.needed_by is not none or plan.trip.aboard().count() >= least)
  })

  // A village is ranked by its best trip, and doesn't lose its turn by needing a lighter one in
  // time.
  next = try found
    .filter_map(plans => plans.max_by(plan => plan.merit(haulage.now)))
    .max_by(plan => orders.worth(plan, all_needs[plan.village - 1]))
  most_timely(found[next.village - 1], all_needs[next.village - 1])
}

fn crates_per_tick(trip: Trip, now: Tick) -> F64 {
  F64(trip.aboard().count()) / F64(trip.home_at() - now)
}

// Loads the truck a crate at a time, with whatever would be short first, or else is most lacking,
// while there's room for that and for enough light crates to make up the least load.
fn fullest_load(room: Room, needs: Needs, least: Int) -> Crates {
  var load = Crates {}
  while load.count() < crates_per_truck {
    left = needs.lacking.less(load)
    good = Good.all
        .filter(good => left.count_of(good) > 0)
        .sorted_by(good => {
          day = needs.short_on(good, load: load)
          (-urgency(day), if day is none { -left.count_of(good) } else { Int(good) })
        })
        .first_where(
          good => room.takes(made_up(load.with_more(Crates.one(good)), needs.lacking, least))
        )
      else break
    load = load.with_more(Crates.one(good))
  }

  load
}

// The load, with the lightest of the other crates that are lacking added until it has `least`.
fn made_up(take load: Crates, lacking: Crates, least: Int) -> Crates {
  for good in lightest_first {
    while load.count() < least and load.count_of(good) < lacking.count_of(good) {
      load = load.with_more(Crates.one(good))
    }
  }

  load
}
