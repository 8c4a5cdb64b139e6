// What the ice has left to spare for one more trip. This is the dispatcher's own quick estimate,
// and is kept apart from the rules that judge its trips.
import ../routes { Routes }
import ../rules/crates { Crates }
import ../rules/haulage { Haulage }
import ../rules/ice { wear }
import ../rules/trips { Leg, empty_truck_kilograms, weight_on }
import ../rules/weather { Tick, last_tick, ticks_per_day }
import ./timetable { Timetable }

const unlimited = Int.max_value()

// The fastest route is often the weakest, so routes are sought for trucks of several weights.
const trial_kilograms: [Int; _] = [6000, 9000, 12_000, 15_000, 18_000]

// `crossings` has the legs that are booked over each stretch, and `booked` the wear that they'll
// do. `slack` is how much more it could take without letting down trucks that are already on their
// way.
pub type Outlook {
  pub readonly haulage: read Haulage,
  crossings: List<List<Leg>>,
  booked: List<Int>,
  slack: List<Int> = [],
}

pub fn Outlook.new(haulage: Haulage) -> Outlook {
  var crossings = List.filled(haulage.stretches.size, List<Leg>())
  for trip in haulage.trips {
    for leg in trip.legs { crossings[leg.stretch].push(leg) }
  }

  booked = List.filled_by(crossings.size, id => crossings[id].sum(leg => leg.wear_on(id)))
  var outlook = Outlook { haulage, crossings, booked }
  outlook.slack = outlook.crossings.map(legs => {
    legs.map(leg => outlook.spare(leg.stretch, leg.arrives)).min() else unlimited
  })

  outlook
}

// The strength that a stretch has left at this tick, under the trucks that are booked to be on it.
fn Outlook.spare(self, id: Size, tick: Tick) -> Int {
  :ice(sheet) = @haulage.stretches[id].surface else return unlimited
  melt = sheet.melt(@haulage.weather.thaw_between(@haulage.now, tick))
  sheet.strength - @booked[id] - melt - weight_on(@crossings[id], id, tick)
}

// The least that's spare during a new leg. That comes just as some truck gets across.
fn Outlook.room_on(self, leg: Leg) -> Int {
  var room = @spare(leg.stretch, leg.arrives)
  for other in @crossings[leg.stretch] {
    if leg.leaves < other.arrives < leg.arrives {
      room = min(room, @spare(leg.stretch, other.arrives))
    }
  }

  room
}

// Whether a stretch will bear a truck until then, on a trip that wears it by `trip_wear` in all.
fn Outlook.bears(self, id: Size, kilograms: Int, trip_wear: Int, until: Tick) -> Bool {
  thaw = @haulage.weather.thaw_between(@haulage.now, until)
  trip_wear <= @slack[id] and @haulage.stretches[id].bears(kilograms, @booked[id] + trip_wear, thaw)
}

pub fn round_trip_wear(kilograms: Int) -> Int { wear(kilograms) + wear(empty_truck_kilograms) }

// ## Routes

// The fastest routes over each of several choices of road.
pub fn Outlook.routes_to_try(self) -> List<Routes> {
  trial_kilograms.map(kilograms => @routes_for(kilograms)).list() + @last_resorts()
}

// The routes that look strong enough for this weight over the next few hours.
fn Outlook.routes_for(self, kilograms: Int) -> Routes {
  soon = min(@haulage.now + ticks_per_day / 4, last_tick)
  @routes_over(id => @bears(id, kilograms, round_trip_wear(kilograms), soon))
}

// A few hours may be too long or too short to judge by. So routes are also sought over any ice that
// bears a truck now, and over land alone.
fn Outlook.last_resorts(self) -> List<Routes> {
  [
    @routes_over(id => @bears(id, empty_truck_kilograms, 0, @haulage.now)),
    @routes_over(id => @haulage.stretches[id].surface is :land),
  ]
}

fn Outlook.routes_over(self, is_usable: fn(Size) -> Bool) -> Routes {
  Routes(
    @haulage.stretches,
    id => @haulage.stretches[id].takes_bookings(@haulage.now) and is_usable(id),
  )
}

// ## Room for a load

// The least that the ice has to spare on a trip's way out, on its way home, and for wear alone.
pub data Room { out: Int, home: Int, wear: Int }

// A truck comes home over the same stretches, so those of its way out give the room for wear.
pub fn Outlook.room_for(self, times: Timetable) -> Room {
  Room {
    out: times.out.map(leg => @room_on(leg)).min() else unlimited,
    home: times.home.map(leg => @room_on(leg)).min() else unlimited,
    wear: times.out.map(leg => @slack[leg.stretch]).min() else unlimited,
  }
}

pub fn Room.takes(self, load: Crates) -> Bool {
  laden = empty_truck_kilograms + load.kilograms()
  worn = round_trip_wear(laden)
  laden + worn <= @out and empty_truck_kilograms + worn <= @home and worn <= @wear
}
