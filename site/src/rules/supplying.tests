// Helpers for the tests that set up a winter, and send a village its crates, by hand.
import ./crates { Crates }
import ./haulage { Haulage }
import ./ice { Ice }
import ./lake { Lake }
import ./roads { Stretch, Village, depot, village_count }
import ./trips { Leg, Trip }
import ./weather { Weather, last_tick, ticks_per_day }

// A winter with no roads, in which every village begins with 8 fuel and 8 flour.
pub fn bare_winter(weather: Weather = Weather(1)) -> Haulage {
  first_stores = List.filled(village_count, Crates { fuel: 8, flour: 8 })
  Haulage(weather, 8, Crates { fuel: 999, flour: 999, lumber: 999 }, first_stores: first_stores)
}

// A winter that's always the same temperature, with these roads open, on a lake that bears them.
pub fn steady_winter(
  stretches: [Stretch],
  degrees: Int,
  supply: Crates,
  trucks: Size = 3,
  first_store: Crates = Crates {},
) -> Haulage {
  steady = Weather.of(List.filled(last_tick + 1, degrees))
  first_stores = List.filled(village_count, first_store)
  var haulage = Haulage(steady, trucks, supply, lake: Lake.even(30_000), first_stores: first_stores)
  for stretch in stretches { haulage.lay(stretch) }
  haulage
}

pub fn ice_road(from: Size, to: Size, strength: Size, ticks: Size = 10) -> Stretch {
  Stretch { from, to, surface: :ice(Ice { strength, current: 0 }), ticks }
}

pub fn land_road(to: Village, ticks: Size = 10) -> Stretch {
  Stretch { from: depot, to, surface: :land, ticks }
}

pub fn noon(day: Int) -> Int { midnight_after(day) - ticks_per_day / 2 }

pub fn midnight_after(day: Int) -> Int { day * ticks_per_day }

pub fn run_to(edit haulage: Haulage, tick: Int) {
  while haulage.now < tick { _ = haulage.tick() }
}

// Books a truck that gets there at just that tick, on a land road of its own.
pub fn send(edit haulage: Haulage, village: Village, load: Crates, arrives: Int) {
  (stretch, ticks) = (haulage.stretches.size, arrives - haulage.now)
  haulage.lay(Stretch { from: depot, to: village, surface: :land, ticks })
  trip = Trip.of([
    Leg { stretch, from: depot, to: village, leaves: haulage.now, arrives, load },
    Leg {
      stretch,
      from: village,
      to: depot,
      leaves: arrives,
      arrives: arrives + ticks,
      load: Crates {},
    },
  ]) else panic("it leads home")
  truck = haulage.trips.find_where(it => it.is_parked()) else panic("a truck is free")
  if not haulage.book(truck, trip) { panic("land bears anything") }
}
