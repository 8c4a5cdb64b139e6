// A trip is a truck's timetable: each stretch that it has yet to cross, when, and with what aboard.
import ./crates { Crates }
import ./ice
import ./living
import ./roads { Place, Span, depot, is_village }
import ./safety
import ./weather { Tick }

pub const empty_truck_kilograms = 5000

// One crossing of one stretch. The truck stands at `from` until `leaves`.
pub data Leg { stretch: Size, from: Place, to: Place, leaves: Tick, arrives: Tick, load: Crates }

pub fn Leg.kilograms(self) -> Int { empty_truck_kilograms + @load.kilograms() }

pub fn Leg.wear_on(self, stretch: Int) -> Size {
  claim result == (if @stretch == stretch { safety.leg_wear(self) } else { 0 })

  if @stretch == stretch { ice.wear(@kilograms()) } else { 0 }
}

// What these legs put on a stretch in the ten minutes that end at this tick.
pub fn weight_on(legs: [Leg], stretch: Int, tick: Int) -> Int {
  claim result == legs.sum(leg => safety.leg_weight_on(leg, stretch, tick))

  legs.sum(leg => {
    if leg.stretch == stretch and leg.leaves < tick <= leg.arrives { leg.kilograms() } else { 0 }
  })
}

// A leg begins where the last one ended. Nothing is taken aboard on the way, and a truck only
// stops or unloads in a village.
fn Leg.leads_to(self, next: Leg) -> Bool {
  drives_on = next.load == @load and next.leaves == @arrives
  unloads = is_village(@to) and @load.includes(next.load) and next.leaves >= @arrives
  next.from == @to and next.arrives > next.leaves and (drives_on or unloads)
}

// Whether these legs are an unbroken way to the depot, on which everything is unloaded.
pub fn leads_home(legs: [Leg]) -> Bool {
  last = legs.last() else return true
  last.to == depot
    and last.load == Crates {}
    and every k in 1..legs.size { legs[k - 1].leads_to(legs[k]) }
}

// A truck that has no legs left is parked at the depot.
pub type Trip { pub readonly legs: List<Leg> }
  claim leads_home(@legs)

pub fn Trip.parked() -> Trip { Trip { legs: [] } }

// It's none unless the legs lead home.
pub fn Trip.of(legs: List<Leg>) -> Trip? {
  claim (result is not none) == leads_home(legs)
  claim if result is some(trip) { trip.legs == legs }

  if leads_home(legs) { Trip { legs } } else { none }
}

pub fn Trip.is_parked(self) -> Bool { @legs.is_empty() }

// The place where the truck is, or that it passed last.
pub fn Trip.place(self) -> Place { @legs.first()?.from else depot }

pub fn Trip.aboard(self) -> Crates { @legs.first()?.load else Crates {} }

pub fn Trip.wear_on(self, stretch: Int) -> Int {
  claim result == safety.trip_wear(self, stretch)

  @legs.sum(leg => leg.wear_on(stretch))
}

// What's left of the trip when its first leg is done.
pub fn Trip.rest(self) -> Trip {
  require not @is_parked()
  claim result.legs == @legs[1..]
  claim result.place() == @legs[0].to
  claim every leg in result.legs { leg.arrives > @legs[0].arrives }

  Trip { legs: @legs[1..] }
}

pub fn Trip.crosses(self, span: Span) -> Bool { @legs.any(leg => span.has(leg.stretch)) }

// The same trip, by the numbers that its stretches have once these others are gone.
pub fn Trip.renumbered(self, gone: Span) -> Trip {
  require not @crosses(gone)
  claim result.legs == @legs.map(leg => Leg { ..leg, stretch: gone.renumber(leg.stretch) })

  // It wears and weighs on each stretch as it did, and delivers the same.
  claim every id: Size {
    if not gone.has(id) {
      safety.trip_wear(result, gone.renumber(id)) == safety.trip_wear(self, id)
        and every tick: Int {
          safety.trip_weight_on(result, gone.renumber(id), tick)
            == safety.trip_weight_on(self, id, tick)
        }
    }
  }

  claim living.unload_alike(result.legs, @legs)

  legs = @legs.map(leg => Leg { ..leg, stretch: gone.renumber(leg.stretch) })
  proof living.unloading_ignores_stretches(legs, @legs)
  Trip { legs }
}

// The village where the last of the load comes off, or none if the truck is empty.
pub fn Trip.destination(self) -> Place? { @legs.last_where(leg => leg.load.count() > 0)?.to }

pub fn Trip.home_at(self) -> Tick {
  require not @is_parked()

  @legs[@legs.size - 1].arrives
}
