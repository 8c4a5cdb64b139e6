// One winter, as it's played: the rules' state, and the country that it takes place in.
import shading { Vec2 }
import ./cracks { Crack }
import ./dispatcher { Orders }
import ./shapes
import ./foreman
import ./network { Network, is_same_spot }
import ./rules/changes
import ./rules/crates { Crates }
import ./rules/haulage { Haulage, only_adds_roads }
import ./rules/ice { Current }
import ./rules/promises
import ./rules/roads { Place, Span, Stretch, Surface, Village }
import ./rules/stores { first_store }
import ./rules/trips { Leg, empty_truck_kilograms }
import ./rules/weather { Day, Tick, Weather, ticks_per_day, ticks_per_hour }
import ./sites { Site }
import ./survey { Piece }
import ./terrain { Terrain }

pub const truck_count = 8
const opening_tick = 10 * ticks_per_hour

// Trucks leave at least this far apart, so that they don't drive on top of each other.
const ticks_between_trucks = 8
const ticks_between_jobs = 2 * ticks_per_hour

// So many roads are already plowed when the winter begins.
const first_roads = 2

// The road crew gets a tick of work to spend for each that passes, and can save up this many.
pub const most_crew_ticks = 120 * ticks_per_hour

pub const flood_cost = 10 * ticks_per_hour

pub const hours_to_undo = 48

// A truck as it left the depot. `weakest_ice` is none if its route is all on land.
pub data Departure { village: Village, crates: Int, kilograms: Int, weakest_ice: Size? }

// All that one line of the player's laid. `cost` is in the crew's ticks.
pub data DrawnRoad { stretches: Span, cost: Size, laid_at: Tick, places_before: Size }

// `places` says where each Place is. While a truck is free and there's nowhere to send it,
// `held_for` is the least load that was sought. `drawn` has the player's roads, the latest last.
pub type Game {
  pub readonly seed: u16,
  pub readonly terrain: Terrain,
  pub readonly sites: List<Site>,
  pub readonly places: List<Vec2>,
  pub readonly haulage: Haulage,
  pub readonly orders: Orders,
  pub readonly cracks: List<Crack> = [],
  pub readonly crew_ticks: Size = most_crew_ticks,
  pub readonly last_sent: Departure? = none,
  pub readonly held_for: Int? = none,
  pub has_foreman: Bool = true,
  drawn: List<DrawnRoad> = [],
}
  claim @haulage.weather.clears_the_lakes()
  claim @crew_ticks <= most_crew_ticks
  claim every stretch in @haulage.stretches { is_among_first(stretch, @places.size) }
  // The player's roads are in order, and share no stretch. No earlier stretch uses their places.
  claim every k, road in @drawn {
    road.stretches.first < road.stretches.end <= @haulage.stretches.size
      and road.places_before <= @places.size
      and every earlier in @drawn[..k] {
        earlier.stretches.end <= road.stretches.first
          and earlier.places_before <= road.places_before
      }
      and every id in 0..road.stretches.first {
        is_among_first(@haulage.stretches[id], road.places_before)
      }
  }
  // Nothing that the foreman lays is ever noted as the player's.
  claim every method except [draw_road, undo_road] { @drawn == old @drawn }
  // Cracks stay where they were etched.
  claim every method { begins_with(@cracks, old @cracks) }
  // It stays the same winter.
  claim every method {
    @haulage.weather == old @haulage.weather and @haulage.supply == old @haulage.supply
  }
  // Only an undo takes a road or a place away.
  claim every method except [undo_road] {
    begins_with(@places, old @places)
      and changes.roads_last(old @haulage.stretches, @haulage.stretches)
  }
  // Once the winter is over it stays over, no road is laid, and the crew does no more work.
  claim every method {
    if (old @haulage).is_over() {
      @haulage.is_over()
        and @haulage.stretches.size <= old @haulage.stretches.size
        and @crew_ticks >= old @crew_ticks
    }
  }
  // Whatever the player does, no hard night comes sooner than a sign said.
  claim every method { promises.are_kept(old @haulage, @haulage) }

spec fn begins_with<T>(items: [T], first: [T]) -> Bool {
  items.size >= first.size and identical(items[..first.size], first)
}

spec fn is_among_first(stretch: Stretch, places: Int) -> Bool {
  stretch.from < places and stretch.to < places
}

// The game as it stands late in the morning of the given day.
pub fn Game.new(
  seed: u16,
  day: Day = 1,
  has_foreman: Bool = true,
  roads: Size = first_roads,
) -> Game {
  terrain = Terrain(seed)
  settled = sites.settle(terrain, Int(seed))
  wanted = settled[1..].map(site => site.order)
  forecast = Weather(Int(seed))
  first_stores = wanted.map(order => first_store(forecast, order))
  var game = Game {
    seed,
    terrain,
    sites: settled,
    places: settled.map(site => site.at),
    haulage: Haulage(forecast, truck_count, Crates.total(wanted), first_stores: first_stores),
    orders: Orders { wanted },
    has_foreman,
  }

  for _ in 0..roads {
    foreman.build_next_road(edit game)
    game.crew_ticks = most_crew_ticks
  }

  while game.haulage.now < (day - 1) * ticks_per_day + opening_tick { game.tick() }
  game
}

pub data Score { hard_nights: Int, crates: Int }

pub fn Game.score(self) -> Score {
  Score { hard_nights: @haulage.all_hard_nights(), crates: @haulage.all_delivered().count() }
}

// ## Time

pub fn Game.tick(edit self) {
  if @haulage.is_over() { return }
  for leg in @haulage.tick() { @mark_the_ice(leg) }
  @crew_ticks = min(@crew_ticks + 1, most_crew_ticks)
  if @haulage.now % ticks_between_trucks == 0 { @dispatch() }
  if @has_foreman and @haulage.now % ticks_between_jobs == 0 { foreman.work(edit self) }
}

fn Game.mark_the_ice(edit self, leg: Leg) {
  strength = @haulage.stretches[leg.stretch].strength() else return
  crack = cracks.left_by(leg, @places[leg.from], @places[leg.to], strength) else return
  @cracks.push(crack)
}

fn Game.dispatch(edit self) {
  truck = @haulage.trips.find_where(trip => trip.is_parked()) else return
  proposal = dispatcher.propose(@haulage, @orders)
  @held_for = if proposal is none { @orders.least_load } else { none }
  plan = proposal else return
  if not @haulage.book(truck, plan.trip) { panic("the dispatcher proposed a trip that isn't safe") }

  legs = plan.trip.legs
  @last_sent = Departure {
    village: plan.village,
    crates: legs[0].load.count(),
    kilograms: legs[0].kilograms(),
    weakest_ice: legs.filter_map(leg => @haulage.stretches[leg.stretch].strength()).min(),
  }
}

pub fn Game.toggle_favorite(edit self, village: Village) {
  @orders.favorite = if @orders.favorite == village { none } else { village }
}

pub fn Game.set_least_load(edit self, crates: Int) { @orders.least_load = crates }

// ## Roads

// The crew's ticks that a piece takes. Cutting through the bush is three times the work of plowing.
pub fn cost(piece: Piece) -> Size { 2 * piece.ticks() }

// The pieces of road along the whole of a line, apart from those that are there already.
pub fn Game.survey(self, line: [Vec2]) -> List<Piece> {
  pieces = survey.survey(@terrain, @network(), line)

  // A line that only traces roads asks for nothing, so it doesn't matter if they've melted.
  if pieces.all(piece => piece.is_cut) { return [] }

  // It may only have met that ice by joining a road, where the line itself was on land.
  thin = pieces.get(@plowable(pieces)) else return pieces
  by_land = survey.survey(@terrain, @network(), line, keeps_to_land: true)
  if by_land.get(@plowable(by_land)) == thin { pieces } else { by_land }
}

// When a plow that sets out now will have cleared these pieces. Those that are laid before the
// winter begins are open at once.
fn Game.plowed_by(self, pieces: [Piece]) -> Size {
  if @haulage.now == 0 { 0 } else { @haulage.now + pieces.sum(piece => piece.ticks()) }
}

// How many of these pieces come before the first that the plow would break through.
pub fn Game.plowable(self, pieces: [Piece]) -> Size {
  claim result <= pieces.size and every k in 0..result { @can_plow(pieces, k) }
  claim result == pieces.size or not @can_plow(pieces, result)

  for k in 0..pieces.size {
    if not @can_plow(pieces, k) { return k }
  }

  pieces.size
}

fn Game.can_plow(self, pieces: [Piece], k: Size) -> Bool {
  require k < pieces.size

  if pieces[k].is_cut { return false }
  current = pieces[k].current else return true
  @haulage.bears_plow(current, @plowed_by(pieces[..k + 1]))
}

// How many of these pieces, counting from the first, the crew can manage now.
pub fn Game.affordable(self, pieces: [Piece]) -> Size {
  claim result <= pieces.size and pieces[..result].sum(cost) <= @crew_ticks
  claim result == pieces.size or pieces[..result + 1].sum(cost) > @crew_ticks

  var total = 0
  for k, piece in pieces {
    total += cost(piece)
    if total > @crew_ticks { return k }
  }

  pieces.size
}

pub type Obstacle = thin_ice | crew_hours

// What would stop a road first, or none if all these pieces can be laid. A tie is the ice's fault.
pub fn Game.obstacle(self, pieces: [Piece]) -> Obstacle? {
  spec stop = min(@affordable(pieces), @plowable(pieces))
  claim match result {
    none => stop == pieces.size
    some(:thin_ice) => stop < pieces.size and not @can_plow(pieces, stop)
    some(:crew_hours) => {
      stop < pieces.size and @can_plow(pieces, stop) and pieces[..stop + 1].sum(cost) > @crew_ticks
    }
  }

  plowable = @plowable(pieces)
  if @affordable(pieces) < plowable { return :crew_hours }
  if plowable < pieces.size { :thin_ice } else { none }
}

// The stretch is just what was surveyed. On the lake, it has the ice that lies over its own
// current.
spec fn Game.is_built_as(self, stretch: Stretch, piece: Piece) -> Bool {
  @is_at(stretch.from, piece.from)
    and @is_at(stretch.to, piece.to)
    and stretch.ticks == piece.ticks()
    and not stretch.is_resting
    and match piece.current {
      none => stretch.surface is :land
      some(current) => stretch.surface == :ice(@haulage.lake.ice_over(current))
    }
}

spec fn Game.is_at(self, place: Place, at: Vec2) -> Bool {
  place < @places.size and (identical(@places[place], at) or is_same_spot(@places[place], at))
}

// How many of these pieces the crew can manage and the ice will bear, while the winter lasts.
spec fn Game.layable(self, pieces: [Piece]) -> Int {
  if @haulage.is_over() { 0 } else { min(@affordable(pieces), @plowable(pieces)) }
}

// Lays as many of the pieces as it can. The plow opens them one after another.
pub fn Game.build(edit self, pieces: [Piece]) {
  spec laid = old @haulage.stretches.size
  spec count = (old self).layable(pieces)
  claim @haulage.stretches.size == laid + count and @haulage.lake == old @haulage.lake
  claim every k in 0..count { @is_built_as(@haulage.stretches[laid + k], pieces[k]) }
  claim @crew_ticks == old @crew_ticks - pieces[..count].sum(cost)
  claim only_adds_roads(old @haulage, @haulage) and (count > 0 or identical(@places, old @places))
  claim identical(self, Game {
    ..old self,
    places: @places,
    haulage: @haulage,
    crew_ticks: @crew_ticks,
  })

  if @haulage.is_over() { return }
  for done, piece in pieces[..min(@affordable(pieces), @plowable(pieces))] {
    invariant @haulage.stretches.size == laid + done and @haulage.lake == old @haulage.lake
    invariant every k in 0..done { @is_built_as(@haulage.stretches[laid + k], pieces[k]) }

    @crew_ticks -= cost(piece)
    opens = @plowed_by(pieces[..done + 1])
    surface: Surface = if piece.current is some(current) {
      :ice(@haulage.lake.ice_over(current))
    } else {
      :land
    }

    (from, to) = (@place_at(piece.from), @place_at(piece.to))
    @haulage.lay(Stretch { from, to, surface, ticks: piece.ticks(), opens })
  }
}

pub fn Game.can_flood(self, id: Size) -> Bool {
  require id < @haulage.stretches.size

  @crew_ticks >= flood_cost and @haulage.can_flood(id)
}

pub fn Game.flood(edit self, id: Size) {
  require id < @haulage.stretches.size
  claim if (old self).can_flood(id) {
    @crew_ticks == old @crew_ticks - flood_cost
      and @haulage.stretches == (old @haulage.stretches).with_item_at(id, @haulage.stretches[id])
      and changes.has_gained((old @haulage.stretches)[id], @haulage.stretches[id], 2000)
  } else {
    identical(self, old self)
  }

  if not @can_flood(id) { return }
  @crew_ticks -= flood_cost
  @haulage.flood(id)
}

pub fn Game.set_resting(edit self, id: Size, is_resting: Bool) {
  require id < @haulage.stretches.size
  claim @haulage.stretches == (old @haulage.stretches).with_item_at(id, Stretch {
    ..(old @haulage.stretches)[id],
    is_resting,
  })

  @haulage.set_resting(id, is_resting)
}

fn Game.place_at(edit self, at: Vec2) -> Place {
  if @places.find_where(place => is_same_spot(place, at)) is some(place) { return place }
  @places.push(at)
  @places.size - 1
}

fn Game.network(self) -> Network {
  Network {
    sites: @sites.map(site => site.at),
    roads: @haulage.stretches.map(stretch => @ends_of(stretch)),
    weak: @weak_roads(),
  }
}

// The ends of each stretch that wouldn't bear an empty truck now.
pub fn Game.weak_roads(self) -> List<(Vec2, Vec2)> {
  @haulage.stretches
    .filter(stretch => not stretch.bears(empty_truck_kilograms, 0, 0))
    .map(stretch => @ends_of(stretch))
}

pub fn Game.ends_of(self, stretch: Stretch) -> (Vec2, Vec2) {
  (@places[stretch.from], @places[stretch.to])
}

// The nearest place on any site or stretch that's within reach.
pub fn Game.place_within(self, at: Vec2, reach: F32) -> Vec2? { @network().place_within(at, reach) }

// The nearest stretch that's within reach.
pub fn Game.stretch_within(self, at: Vec2, reach: F32) -> Size? {
  var found: Size? = none, nearest = reach
  for id, stretch in @haulage.stretches {
    (from, to) = @ends_of(stretch)
    distance = shapes.distance_to_segment(at, from, to)
    if distance < nearest { (found, nearest) = (id, distance) }
  }

  found
}

// ## Undoing

// Builds a road for the player, who may take it back. A line that lays nothing doesn't count.
pub fn Game.draw_road(edit self, pieces: [Piece]) {
  spec count = (old self).layable(pieces)
  claim only_adds_roads(old @haulage, @haulage)
  claim @haulage.stretches.size == old @haulage.stretches.size + count
  claim if count == 0 {
    identical(self, old self)
  } else {
    @drawn.last() is some(road)
      and @drawn == old @drawn + [road]
      and road.stretches.first == old @haulage.stretches.size
      and road.stretches.end == @haulage.stretches.size
      and road.cost == old @crew_ticks - @crew_ticks
      and road.laid_at == @haulage.now
  }

  (first, places_before, had) = (@haulage.stretches.size, @places.size, @crew_ticks)
  @build(pieces)
  end = @haulage.stretches.size
  if end == first { return }
  @drawn.push(DrawnRoad {
    stretches: Span { first, end },
    cost: had - @crew_ticks,
    laid_at: @haulage.now,
    places_before,
  })
}

// The last road that the player laid, unless it's too late to undo it.
pub fn Game.recent_road(self) -> DrawnRoad? {
  road = try @drawn.last()
  if @haulage.now - road.laid_at <= hours_to_undo * ticks_per_hour { road } else { none }
}

// A road has to stay while a truck has yet to cross it, or that truck would have no way home.
pub fn Game.road_to_undo(self) -> DrawnRoad? {
  claim result is none or result == @drawn.last()
  claim (result is not none)
    == (@drawn.last() is some(last)
      and @haulage.now <= last.laid_at + 48 * 6
      and every trip in @haulage.trips {
        every leg in trip.legs {
          leg.stretch < last.stretches.first or leg.stretch >= last.stretches.end
        }
      })

  road = try @recent_road()
  if @haulage.is_booked_over(road.stretches) { none } else { road }
}

// Returns the stretches that went, by the numbers that they had, or none if nothing can be undone.
pub fn Game.undo_road(edit self) -> Span? {
  spec before = old @haulage.stretches
  claim match (old self).road_to_undo() {
    none => result is none and identical(self, old self)
    some(last) => {
      result == last.stretches
        and @haulage.stretches == before[..last.stretches.first] + before[last.stretches.end..]
        and @crew_ticks == min(old @crew_ticks + last.cost, 120 * 6)
        and old @drawn == @drawn + [last]
    }
  }

  // The other roads lie where they did, and the trucks go on as they would have.
  claim every stretch in @haulage.stretches {
    identical(@ends_of(stretch), (old self).ends_of(stretch))
  }

  claim changes.are_same_trips(old @haulage.trips, before, @haulage.trips, @haulage.stretches)

  road = try @road_to_undo()
  _ = @drawn.pop()

  // Its places go too, or they would draw later roads to them. But if the foreman has built since,
  // he may have used them, and his own come after them.
  if road.stretches.end == @haulage.stretches.size { @places.truncate(road.places_before) }
  @haulage.take_up(road.stretches)
  @crew_ticks = min(@crew_ticks + road.cost, most_crew_ticks)
  road.stretches
}

// ## What always happens

// A road that's laid and then undone, with nothing in between, leaves the very same game.
pub proof fn a_road_that_is_undone_leaves_no_trace(game: Game, pieces: [Piece]) {
  claim if drawn_and_undone(game, pieces) returns after { identical(after, game) }
}

fn drawn_and_undone(game: Game, pieces: [Piece]) -> Game {
  var played = game
  played.draw_road(pieces)
  if played.haulage.stretches.size > game.haulage.stretches.size { _ = played.undo_road() }
  played
}

// In every winter, and whatever the player does, no ice is left at the end, on a road or off it.
pub proof fn the_thaw_takes_all_the_ice(game: Game) {
  claim if game.haulage.is_over() {
    game.haulage.lake.is_open_water()
      and every current: Current { game.haulage.lake.ice_over(current).strength == 0 }
      and every stretch in game.haulage.stretches {
        if stretch.surface is :ice(sheet) { sheet.strength == 0 }
      }
  }
}

// If the crew has the hours, a road only stops at ice that wouldn't bear 5 t until its plow is
// across, or where the survey found that it's cut.
pub proof fn only_thin_ice_stops_a_road(game: Game, pieces: [Piece]) {
  spec now = game.haulage.now
  claim if game.plowable(pieces) returns stop {
    if stop < pieces.size {
      plowing = if now == 0 { 0 } else { pieces[..stop + 1].sum(piece => piece.ticks()) }
      thaw = game.haulage.weather.thaw_between(now, min(now + plowing, 40 * 144))
      pieces[stop].is_cut
        or (pieces[stop].current is some(current)
          and game.haulage.lake.ice_over(current).strength < 5000 + thaw * (4 + current))
    }
  }
}
