// The dispatcher chooses a village, a route and a load for the next truck. It only proposes a trip:
// Haulage.book decides whether the truck may go.
import ./dispatcher/needs { Needs, urgency }
import ./routes { Routes }
import ./rules/crates { Crates, Good }
import ./rules/haulage { Haulage }
import ./rules/ice { wear }
import ./rules/roads { Village, depot, villages }
import ./rules/trips { Leg, Trip, empty_truck_kilograms, weight_on }
import ./rules/weather { Day, Tick, last_tick, ticks_per_day }

pub const crates_per_truck = 12
const unloading_ticks = 10
const unlimited = Int.max_value()
const lightest_first: List<Good> = Good.all.sorted_by(good => good.kilograms)

// The fastest route is often the weakest, so routes are sought for trucks of several weights.
const trial_kilograms: [Int; _] = [6000, 9000, 12_000, 15_000, 18_000]

// `wanted` has each village's order for the whole winter. A truck waits until it can take
// `least_load` crates, or all that a village still lacks, unless it carries a good that's needed.
pub data Orders { wanted: List<Crates>, favorite: Village? = none, least_load: Int = 3 }

// `needed_by` is the day of the soonest shortage among the goods aboard that the village is in need
// of, if any.
pub data Plan { village: Village, trip: Trip, needed_by: Day? }

// When the truck gets to the village. The first half of its legs is the way out.
fn Plan.arrives(self) -> Tick { @trip.legs[@trip.legs.size / 2 - 1].arrives }

// Of two trips to one village, the one with the sooner need aboard, and then the busier truck.
fn Plan.merit(self, now: Tick) -> (Int, F64) { (urgency(@needed_by), crates_per_tick(@trip, now)) }

// The day by which the village needs a good, if the trip brings some by that midnight.
fn Plan.meets(self, needs: Needs, good: Good) -> Day? {
  day = try needs.needed_by(@trip.aboard(), good)
  if @arrives() <= day * ticks_per_day { day } else { none }
}

// The day of the soonest need that the trip meets, if any.
fn Plan.soonest_met(self, needs: Needs) -> Day? {
  claim every good: Good {
    if @meets(needs, good) is some(day) { result is some(soonest) and soonest <= day }
  }

  claim if result is some(day) { @arrives() <= day * 144 }

  var soonest: Day? = none
  for good in Good.all {
    if @meets(needs, good) is some(day) { soonest = min(day, soonest else day) }
  }

  soonest
}

// The trip that's in time for the soonest need, and then for the most needs, however little it
// carries.
fn most_timely(plans: [Plan], needs: Needs) -> Plan? {
  // If any of them would bring a needed good in time, the chosen one isn't too late for that.
  claim every other in plans {
    every good: Good {
      if needs.short_on(good) is some(day)
          and day <= min(needs.now / 144 + 3, 40)
          and other.trip.aboard().count_of(good) > 0
          and other.arrives() <= day * 144 {
        result is some(chosen) and chosen.arrives() <= day * 144
      }
    }
  }

  soonest = plans.filter_map(plan => plan.soonest_met(needs)).min()
  plans
    .filter(plan => plan.soonest_met(needs) == soonest)
    .max_by(
      plan => (Good.all.count(good => plan.meets(needs, good) is not none), plan.merit(needs.now))
    )
}

// The favorite comes first, and then the soonest need. Otherwise a trip is worth more if it's
// fuller, and far more if its village lacks much of its order.
fn Orders.worth(self, plan: Plan, needs: Needs) -> (Bool, Int, Int) {
  percent = 100 * needs.lacking.count() / @wanted[plan.village - 1].count()
  (
    @favorite == plan.village,
    urgency(plan.needed_by),
    plan.trip.aboard().count() * percent * percent,
  )
}

// The next trip to make, or none if no village can be sent a load that's worth the wear.
pub fn propose(haulage: Haulage, orders: Orders) -> Plan? {
  outlook = Outlook(haulage)
  networks =
    trial_kilograms.map(kilograms => outlook.routes_for(kilograms)).list() + outlook.last_resorts()
  all_needs = villages.map(village => Needs(haulage, village, orders.wanted[village - 1]))
  found = villages.map(village => {
    needs = all_needs[village - 1]
    least = max(min(orders.least_load, needs.lacking.count()), 1)

    // Nothing that's needed is left behind to make up the least load.
    made_up_to = if needs.soonest_for(needs.lacking) is none { least } else { 1 }
    networks
      .filter_map(network => network.to(village, haulage.stretches))
      .filter_map(route => outlook.fullest_trip(route, needs, made_up_to))
      .map(trip => Plan { village, trip, needed_by: needs.soonest_for(trip.aboard()) })
      .filter(plan => plan.needed_by is not none or plan.trip.aboard().count() >= least)
  })

  // A village is ranked by its best trip, and doesn't lose its turn by needing a lighter one in
  // time.
  next = try found
    .filter_map(plans => plans.max_by(plan => plan.merit(haulage.now)))
    .max_by(plan => orders.worth(plan, all_needs[plan.village - 1]))
  most_timely(found[next.village - 1], all_needs[next.village - 1])
}

fn crates_per_tick(trip: Trip, now: Tick) -> F64 {
  F64(trip.aboard().count()) / F64(trip.home_at() - now)
}

// `crossings` has the legs that are booked over each stretch, and `booked` the wear that they'll
// do. `slack` is how much more it could take without letting down trucks that are already on their
// way.
type Outlook {
  haulage: read Haulage,
  crossings: List<List<Leg>>,
  booked: List<Int>,
  slack: List<Int> = [],
}

fn Outlook.new(haulage: Haulage) -> Outlook {
  var crossings = List.filled(haulage.stretches.size, List<Leg>())
  for trip in haulage.trips {
    for leg in trip.legs { crossings[leg.stretch].push(leg) }
  }

  booked = List.filled_by(crossings.size, id => crossings[id].sum(leg => leg.wear_on(id)))
  var outlook = Outlook { haulage, crossings, booked }
  outlook.slack = outlook.crossings.map(legs => {
    legs.map(leg => outlook.spare(leg.stretch, leg.arrives)).min() else unlimited
  })

  outlook
}

// The strength that a stretch has left at this tick, under the trucks that are booked to be on it.
fn Outlook.spare(self, id: Size, tick: Tick) -> Int {
  :ice(sheet) = @haulage.stretches[id].surface else return unlimited
  melt = sheet.melt(@haulage.weather.thaw_between(@haulage.now, tick))
  sheet.strength - @booked[id] - melt - weight_on(@crossings[id], id, tick)
}

// The least that's spare during a new leg. That comes just as some truck gets across.
fn Outlook.room_on(self, leg: Leg) -> Int {
  var room = @spare(leg.stretch, leg.arrives)
  for other in @crossings[leg.stretch] {
    if leg.leaves < other.arrives < leg.arrives {
      room = min(room, @spare(leg.stretch, other.arrives))
    }
  }

  room
}

// Whether a stretch will bear a truck until then, on a trip that wears it by `trip_wear` in all.
fn Outlook.bears(self, id: Size, kilograms: Int, trip_wear: Int, until: Tick) -> Bool {
  thaw = @haulage.weather.thaw_between(@haulage.now, until)
  trip_wear <= @slack[id] and @haulage.stretches[id].bears(kilograms, @booked[id] + trip_wear, thaw)
}

fn round_trip_wear(kilograms: Int) -> Int { wear(kilograms) + wear(empty_truck_kilograms) }

// The routes that look strong enough for this weight over the next few hours.
fn Outlook.routes_for(self, kilograms: Int) -> Routes {
  soon = min(@haulage.now + ticks_per_day / 4, last_tick)
  @routes_over(id => @bears(id, kilograms, round_trip_wear(kilograms), soon))
}

// A few hours may be too long or too short to judge by. So routes are also sought over any ice that
// bears a truck now, and over land alone.
fn Outlook.last_resorts(self) -> List<Routes> {
  [
    @routes_over(id => @bears(id, empty_truck_kilograms, 0, @haulage.now)),
    @routes_over(id => @haulage.stretches[id].surface is :land),
  ]
}

fn Outlook.routes_over(self, is_usable: fn(Size) -> Bool) -> Routes {
  Routes(
    @haulage.stretches,
    id => @haulage.stretches[id].takes_bookings(@haulage.now) and is_usable(id),
  )
}

// Loads the truck a crate at a time, with whatever would be short first, or else is most lacking,
// while the route will take that and enough light crates to make up the least load.
fn Outlook.fullest_trip(self, route: [Size], needs: Needs, least: Int) -> Trip? {
  var legs = try @timetable(route), load = Crates {}
  room = @room_for(legs)
  while load.count() < crates_per_truck {
    left = needs.lacking.less(load)
    good = Good.all
        .filter(good => left.count_of(good) > 0)
        .sorted_by(good => {
          day = needs.short_on(good, load: load)
          (-urgency(day), if day is none { -left.count_of(good) } else { Int(good) })
        })
        .first_where(
          good => room.takes(made_up(load.with_more(Crates.one(good)), needs.lacking, least))
        )
      else break
    load = load.with_more(Crates.one(good))
  }

  for edit leg in legs[..route.size] { leg.load = load }
  Trip.of(legs)
}

// The load, with the lightest of the other crates that are lacking added until it has `least`.
fn made_up(take load: Crates, lacking: Crates, least: Int) -> Crates {
  for good in lightest_first {
    while load.count() < least and load.count_of(good) < lacking.count_of(good) {
      load = load.with_more(Crates.one(good))
    }
  }

  load
}

// The least that the ice has to spare on a trip's way out, on its way home, and for wear alone.
data Room { out: Int, home: Int, wear: Int }

// The first half of the legs is the way out.
fn Outlook.room_for(self, legs: [Leg]) -> Room {
  rooms = legs.map(leg => @room_on(leg))
  Room {
    out: rooms[..legs.size / 2].min() else unlimited,
    home: rooms[legs.size / 2..].min() else unlimited,
    wear: legs.map(leg => @slack[leg.stretch]).min() else unlimited,
  }
}

fn Room.takes(self, load: Crates) -> Bool {
  laden = empty_truck_kilograms + load.kilograms()
  worn = round_trip_wear(laden)
  laden + worn <= @out and empty_truck_kilograms + worn <= @home and worn <= @wear
}

// The legs out along the route and home again, or none if they would outlast the winter.
fn Outlook.timetable(self, route: [Size]) -> List<Leg>? {
  var legs = List<Leg>(), from: Size = depot, time: Int = @haulage.now
  for k, id in route.list() + route.reversed() {
    if k == route.size { time += unloading_ticks }
    stretch = @haulage.stretches[id]
    (to, leaves, arrives) =
      (stretch.other_end(from), try Tick.of(time), try Tick.of(time + stretch.ticks))
    legs.push(Leg { stretch: id, from, to, leaves, arrives, load: Crates {} })
    (from, time) = (to, arrives)
  }

  legs
}
