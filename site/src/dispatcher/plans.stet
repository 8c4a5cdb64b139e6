// Finds the safe trips to one village, each with the fullest load that its route will take.
import ../routes { Routes }
import ../rules/crates { Crates, Good }
import ../rules/roads { Village }
import ../rules/trips { Trip }
import ../rules/weather { Day, Tick }
import ./needs { Needs, urgency }
import ./outlook { Outlook, Room }
import ./timetable { Timetable }

pub const crates_per_truck = 12
const lightest_first: List<Good> = Good.all.sorted_by(good => good.kilograms)

// `arrives` is when the truck gets to the village. `needed_by` is the day of the soonest shortage
// among the goods aboard that the village is in need of, if any.
pub type Plan {
  pub readonly village: Village,
  pub readonly trip: Trip,
  pub readonly arrives: Tick,
  pub readonly needed_by: Day?,
}
  // That's halfway through its legs.
  claim @trip.legs.size >= 2 and @trip.legs[@trip.legs.size / 2 - 1].arrives == @arrives

// A trip has to carry the least load, or all that the village lacks, or a good that's needed.
pub fn find(needs: Needs, least_load: Int, outlook: Outlook, choices: [Routes]) -> List<Plan> {
  least = max(min(least_load, needs.lacking.count()), 1)

  // Nothing that's needed is left behind to make up the least load.
  made_up_to = if needs.soonest_for(needs.lacking) is none { least } else { 1 }
  choices
    .filter_map(routes => routes.to(needs.village, outlook.haulage.stretches))
    .filter_map(route => fullest_trip(route, outlook, needs, made_up_to))
    .filter(plan => plan.needed_by is not none or plan.trip.aboard().count() >= least)
}

fn fullest_trip(route: [Size], outlook: Outlook, needs: Needs, least: Int) -> Plan? {
  times = try Timetable.along(route, outlook.haulage)
  load = fullest_load(outlook.room_for(times), needs, least)
  trip = try times.carrying(load)
  Plan {
    village: needs.village,
    trip,
    arrives: times.arrives(),
    needed_by: needs.soonest_for(load),
  }
}

// Loads the truck a crate at a time, with whatever would be short first, or else is most lacking,
// while there's room for that and for enough light crates to make up the least load.
fn fullest_load(room: Room, needs: Needs, least: Int) -> Crates {
  var load = Crates {}
  while load.count() < crates_per_truck {
    left = needs.lacking.less(load)
    good = Good.all
        .filter(good => left.count_of(good) > 0)
        .sorted_by(good => {
          day = needs.short_on(good, load: load)
          (-urgency(day), if day is none { -left.count_of(good) } else { Int(good) })
        })
        .first_where(
          good => room.takes(made_up(load.with_more(Crates.one(good)), needs.lacking, least))
        )
      else break
    load = load.with_more(Crates.one(good))
  }

  load
}

// The load, with the lightest of the other crates that are lacking added until it has `least`.
fn made_up(take load: Crates, lacking: Crates, least: Int) -> Crates {
  for good in lightest_first {
    while load.count() < least and load.count_of(good) < lacking.count_of(good) {
      load = load.with_more(Crates.one(good))
    }
  }

  load
}
