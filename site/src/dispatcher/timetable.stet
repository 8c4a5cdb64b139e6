// When a truck that left now would cross each stretch of a route, going out and coming home.
import ../rules/crates { Crates }
import ../rules/haulage { Haulage }
import ../rules/roads { Place, depot }
import ../rules/trips { Leg, Trip }
import ../rules/weather { Tick }

pub const unloading_ticks = 10

// The truck is empty on all these legs, until it's given a load.
pub type Timetable { pub readonly out: List<Leg>, pub readonly home: List<Leg> }
  where 0 < out.size == home.size

// It's none if the trip would outlast the winter.
pub fn Timetable.along(route: [Size], haulage: Haulage) -> Timetable? {
  require route.size > 0

  out = try legs_along(route, haulage, depot, haulage.now)
  last = out[out.size - 1]
  home = try legs_along(route.reversed(), haulage, last.to, last.arrives + unloading_ticks)
  Timetable { out, home }
}

fn legs_along(route: [Size], haulage: Haulage, start: Place, sets_out: Int) -> List<Leg>? {
  var legs = List<Leg>(), from: Size = start, time: Int = sets_out
  for id in route {
    stretch = haulage.stretches[id]
    (to, leaves, arrives) =
      (stretch.other_end(from), try Tick.of(time), try Tick.of(time + stretch.ticks))
    legs.push(Leg { stretch: id, from, to, leaves, arrives, load: Crates {} })
    (from, time) = (to, arrives)
  }

  legs
}

// When the truck gets to the village.
pub fn Timetable.arrives(self) -> Tick { @out[@out.size - 1].arrives }

pub fn Timetable.carrying(self, load: Crates) -> Trip? {
  Trip.of(@out.map(leg => Leg { ..leg, load }) + @home)
}
