// One winter, as it's played: the rules' state, and the country that it takes place in.
import shading { Vec2 }
import ./cracks { Crack }
import ./dispatcher { Orders }
import ./shapes
import ./foreman
import ./network { Network, Road, is_same_spot }
import ./rules/changes
import ./rules/crates { Crates }
import ./rules/haulage { Haulage, only_adds_roads }
import ./rules/ice { Current }
import ./rules/promises
import ./rules/roads { Place, Span, Stretch, Surface, Village }
import ./rules/stores { first_store }
import ./rules/trips { Leg, empty_truck_kilograms }
import ./rules/weather { Day, Tick, Weather, ticks_per_day, ticks_per_hour }
import ./sites { Site }
import ./survey { Piece, Survey }
import ./terrain { Terrain }

part game/building, game/searching, game/surveying, game/undoing

pub const truck_count = 8
const opening_tick = 10 * ticks_per_hour

// Trucks leave at least this far apart, so that they don't drive on top of each other.
const ticks_between_trucks = 8
const ticks_between_jobs = 2 * ticks_per_hour

// So many roads are already plowed when the winter begins.
const first_roads = 2

// The road crew gets a tick of work to spend for each that passes, and can save up this many.
pub const most_crew_ticks = 120 * ticks_per_hour

// A truck as it left the depot. `weakest_ice` is none if its route is all on land.
pub data Departure { village: Village, crates: Int, kilograms: Int, weakest_ice: Size? }

// `places` says where each Place is. While a truck is free and there's nowhere to send it,
// `held_for` is the least load that was sought. `drawn` has the player's roads, the latest last.
pub type Game {
  pub readonly seed: u16,
  pub readonly terrain: Terrain,
  pub readonly sites: List<Site>,
  pub readonly places: List<Vec2>,
  pub readonly haulage: Haulage,
  pub readonly orders: Orders,
  pub readonly cracks: List<Crack> = [],
  pub readonly crew_ticks: Size = most_crew_ticks,
  pub readonly last_sent: Departure? = none,
  pub readonly held_for: Int? = none,
  pub has_foreman: Bool = true,
  drawn: List<DrawnRoad> = [],
}
  claim @haulage.weather.clears_the_lakes()
  claim @crew_ticks <= most_crew_ticks
  claim every stretch in @haulage.stretches { is_among_first(stretch, @places.size) }
  // The player's roads are in order, and share no stretch. No earlier stretch uses their places.
  claim every k, road in @drawn {
    road.stretches.first < road.stretches.end <= @haulage.stretches.size
      and road.places_before <= @places.size
      and every earlier in @drawn[..k] {
        earlier.stretches.end <= road.stretches.first
          and earlier.places_before <= road.places_before
      }
      and every id in 0..road.stretches.first {
        is_among_first(@haulage.stretches[id], road.places_before)
      }
  }
  // Nothing that the foreman lays is ever noted as the player's.
  claim every method except [draw_road, undo_road] { @drawn == old @drawn }
  // Cracks stay where they were etched.
  claim every method { begins_with(@cracks, old @cracks) }
  // It stays the same winter.
  claim every method {
    @haulage.weather == old @haulage.weather and @haulage.supply == old @haulage.supply
  }
  // Only an undo takes a road or a place away.
  claim every method except [undo_road] {
    begins_with(@places, old @places)
      and changes.roads_last(old @haulage.stretches, @haulage.stretches)
  }
  // Once the winter is over it stays over, no road is laid, and the crew does no more work.
  claim every method {
    if (old @haulage).is_over() {
      @haulage.is_over()
        and @haulage.stretches.size <= old @haulage.stretches.size
        and @crew_ticks >= old @crew_ticks
    }
  }
  // Whatever the player does, no hard night comes sooner than a sign said.
  claim every method { promises.are_kept(old @haulage, @haulage) }

spec fn begins_with<T>(items: [T], first: [T]) -> Bool {
  items.size >= first.size and identical(items[..first.size], first)
}

spec fn is_among_first(stretch: Stretch, places: Int) -> Bool {
  stretch.from < places and stretch.to < places
}

// The game as it stands late in the morning of the given day.
pub fn Game.new(
  seed: u16,
  day: Day = 1,
  has_foreman: Bool = true,
  roads: Size = first_roads,
) -> Game {
  terrain = Terrain(seed)
  settled = sites.settle(terrain, Int(seed))
  wanted = settled[1..].map(site => site.order)
  forecast = Weather(Int(seed))
  first_stores = wanted.map(order => first_store(forecast, order))
  var game = Game {
    seed,
    terrain,
    sites: settled,
    places: settled.map(site => site.at),
    haulage: Haulage(forecast, truck_count, Crates.total(wanted), first_stores: first_stores),
    orders: Orders { wanted },
    has_foreman,
  }

  for _ in 0..roads {
    foreman.build_next_road(edit game)
    game.crew_ticks = most_crew_ticks
  }

  while game.haulage.now < (day - 1) * ticks_per_day + opening_tick { game.tick() }
  game
}

pub data Score { hard_nights: Int, crates: Int }

pub fn Game.score(self) -> Score {
  Score { hard_nights: @haulage.all_hard_nights(), crates: @haulage.all_delivered().count() }
}

// ## Time

pub fn Game.tick(edit self) {
  if @haulage.is_over() { return }
  for leg in @haulage.tick() { @mark_the_ice(leg) }
  @crew_ticks = min(@crew_ticks + 1, most_crew_ticks)
  if @haulage.now % ticks_between_trucks == 0 { @dispatch() }
  if @has_foreman and @haulage.now % ticks_between_jobs == 0 { foreman.work(edit self) }
}

fn Game.mark_the_ice(edit self, leg: Leg) {
  strength = @haulage.stretches[leg.stretch].strength() else return
  crack = cracks.left_by(leg, @places[leg.from], @places[leg.to], strength) else return
  @cracks.push(crack)
}

fn Game.dispatch(edit self) {
  truck = @haulage.trips.find_where(trip => trip.is_parked()) else return
  proposal = dispatcher.propose(@haulage, @orders)
  @held_for = if proposal is none { @orders.least_load } else { none }
  plan = proposal else return
  if not @haulage.book(truck, plan.trip) { panic("the dispatcher proposed a trip that isn't safe") }

  legs = plan.trip.legs
  @last_sent = Departure {
    village: plan.village,
    crates: legs[0].load.count(),
    kilograms: legs[0].kilograms(),
    weakest_ice: legs.filter_map(leg => @haulage.stretches[leg.stretch].strength()).min(),
  }
}

pub fn Game.toggle_favorite(edit self, village: Village) {
  @orders.favorite = if @orders.favorite == village { none } else { village }
}

pub fn Game.set_least_load(edit self, crates: Int) { @orders.least_load = crates }

// ## What always happens

// In every winter, and whatever the player does, no ice is left at the end, on a road or off it.
pub proof fn the_thaw_takes_all_the_ice(game: Game) {
  claim if game.haulage.is_over() {
    game.haulage.lake.is_open_water()
      and every current: Current { game.haulage.lake.ice_over(current).strength == 0 }
      and every stretch in game.haulage.stretches {
        if stretch.surface is :ice(sheet) { sheet.strength == 0 }
      }
  }
}
