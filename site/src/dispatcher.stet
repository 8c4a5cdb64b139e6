// The dispatcher chooses a village, a route and a load for the next truck. It only proposes a trip:
// Haulage.book decides whether the truck may go.
import ./dispatcher/needs { Needs, urgency }
import ./dispatcher/outlook { Outlook }
import ./dispatcher/plans { Plan }
import ./rules/crates { Crates, Good }
import ./rules/haulage { Haulage }
import ./rules/roads { Village, villages }
import ./rules/weather { Day, Tick, ticks_per_day }

// `wanted` has each village's order for the whole winter. A truck waits until it can take
// `least_load` crates, or all that a village still lacks, unless it carries a good that's needed.
pub data Orders { wanted: List<Crates>, favorite: Village? = none, least_load: Int = 3 }

// The next trip to make, or none if no village can be sent a load that's worth the wear.
pub fn propose(haulage: Haulage, orders: Orders) -> Plan? {
  outlook = Outlook(haulage)
  choices = outlook.routes_to_try()
  candidates = villages.filter_map(village => {
    needs = Needs(haulage, village, orders.wanted[village - 1])
    found = plans.find(needs, orders.least_load, outlook, choices)
    Candidate { turn: try orders.turn(needs, found), needs, found }
  })

  next = try candidates.max_by(candidate => candidate.turn)
  most_timely(next.found, next.needs)
}

// A village, and the safe trips that were found to it.
data Candidate { turn: Turn, needs: Needs, found: List<Plan> }

// ## Whose turn it is

// The greatest goes first. The fields are compared in this order.
data Turn { is_favorite: Bool, urgency: Int, worth: Int }

Turn is Ordered

// A village is ranked by its best trip, and doesn't lose its turn by needing a lighter one in time.
// One that has no trip has no turn.
fn Orders.turn(self, needs: Needs, found: [Plan]) -> Turn? {
  best = try found.max_by(plan => merit(plan, needs.now))

  // A trip is worth more if it's fuller, and far more if its village lacks much of its order.
  percent = 100 * needs.lacking.count() / @wanted[needs.village - 1].count()
  Turn {
    is_favorite: @favorite == needs.village,
    urgency: urgency(best.needed_by),
    worth: best.trip.aboard().count() * percent * percent,
  }
}

// Of two trips to one village, the one with the sooner need aboard, and then the busier truck.
fn merit(plan: Plan, now: Tick) -> (Int, F64) {
  crates_per_tick = F64(plan.trip.aboard().count()) / F64(plan.trip.home_at() - now)
  (urgency(plan.needed_by), crates_per_tick)
}

// ## Which trip that village is sent

// The trip that's in time for the soonest need, and then for the most needs, however little it
// carries.
fn most_timely(found: [Plan], needs: Needs) -> Plan? {
  // If any of them would bring a needed good in time, the chosen one isn't too late for that.
  claim every other in found {
    every good: Good {
      if needs.short_on(good) is some(day)
          and day <= min(needs.now / 144 + 3, 40)
          and other.trip.aboard().count_of(good) > 0
          and other.arrives <= day * 144 {
        result is some(chosen) and chosen.arrives <= day * 144
      }
    }
  }

  soonest = found.filter_map(plan => soonest_met(plan, needs)).min()
  found.filter(plan => soonest_met(plan, needs) == soonest).max_by(plan => {
    needs_met = Good.all.count(good => need_met(plan, needs, good) is not none)
    (needs_met, merit(plan, needs.now))
  })
}

// The day by which the village needs a good, if the trip brings some by that midnight.
fn need_met(plan: Plan, needs: Needs, good: Good) -> Day? {
  day = try needs.needed_by(plan.trip.aboard(), good)
  if plan.arrives <= day * ticks_per_day { day } else { none }
}

// The day of the soonest need that the trip meets, if any.
fn soonest_met(plan: Plan, needs: Needs) -> Day? {
  claim every good: Good {
    if need_met(plan, needs, good) is some(day) { result is some(soonest) and soonest <= day }
  }

  claim if result is some(day) { plan.arrives <= day * 144 }

  var soonest: Day? = none
  for good in Good.all {
    if need_met(plan, needs, good) is some(day) { soonest = min(day, soonest else day) }
  }

  soonest
}
