import random
import shading { vec2 }
import ./landmarks {
  ThawDay, across_the_inlet, farther_north, first_depot, long_road, marten_cove, north_road,
  past_a_melted_road, road_by_land,
}
import ./routes { Routes }

fn run(edit game: Game, ticks: Int) {
  for _ in 0..ticks { game.tick() }
}

// Builds with a crew that has all its hours.
fn build_rested(edit game: Game, pieces: [Piece]) {
  game.crew_ticks = most_crew_ticks
  game.build(pieces)
}

fn nearest_village(game: Game) -> Size {
  roads.villages.min_by(k => (game.places[k] - game.places[0]).length().to_int_clamped()) else 1
}

fn village_named(game: Game, name: Str) -> Village {
  roads.villages.first_where(k => game.sites[k].name == name) else panic("there's no such village")
}

fn place_by(game: Game, at: Vec2) -> Place {
  List
      .filled_by(game.places.size, place => place)
      .min_by(place => ((game.places[place] - at).length() * 100).to_int_clamped())
    else panic("there's always a depot")
}

fn piece_of(game: Game, stretch: Stretch) -> Piece {
  (from, to) = game.ends_of(stretch)
  current = if stretch.surface is :ice(sheet) { some(sheet.current) } else { none }
  Piece { from, to, current }
}

// The stretches whose surface isn't what the map has between their ends.
fn misjudged(game: Game) -> List<Stretch> {
  game.haulage.stretches.filter(stretch => not survey.suits(piece_of(game, stretch), game.terrain))
}

// The stretches that are laid on earlier ones: between the same places, or wholly along them, or
// close to them for more than two roads share where they fork or cross.
fn doubled(game: Game) -> List<Stretch> {
  stretches = game.haulage.stretches
  var found = List<Stretch>()
  for id, stretch in stretches {
    (from, to) = game.ends_of(stretch)
    is_covered = every step in 0..=10 {
      stretches[..id].any(other => {
        at = from.mix(to, F32(step) / 10)
        shapes.distance_to_segment(at, game.places[other.from], game.places[other.to]) < 3
      })
    }

    is_twin = stretches[..id].any(other => other.joins(stretch.from, stretch.to))
    is_along = survey.is_doubled((from, to), stretches[..id].map(other => game.ends_of(other)))
    if is_twin or is_along or (is_covered and (to - from).length() > 30) { found.push(stretch) }
  }

  found
}

test "a road that's drawn to a village is plowed, and then trucks deliver along it" {
  var game = Game(1, has_foreman: false, roads: 0)
  village = nearest_village(game)
  pieces = game.survey([game.places[0], game.places[village]])
  game.build(pieces)
  expect game.crew_ticks == most_crew_ticks - pieces.sum(cost)

  run(edit game, pieces.sum(piece => piece.ticks()) - 1)
  expect game.haulage.all_aboard().count() == 0
  run(edit game, 2 * ticks_per_day)
  expect game.haulage.delivered_to(village).count() > 0
  expect game.haulage.delivered_to(village) == game.haulage.all_delivered()
}

test "a new road has the ice of its own current, as the lake is that day" {
  var game = Game(1, day: 12, has_foreman: false, roads: 0)
  (a, b, c, d) = (vec2(10, 10), vec2(58, 10), vec2(106, 10), vec2(154, 10))
  game.build([
    Piece { from: a, to: b, current: 0 },
    Piece { from: b, to: c, current: 6 },
    Piece { from: c, to: d, current: none },
  ])

  [still, swift, land] = game.haulage.stretches[..] else panic("three were laid")
  expect still.surface == :ice(game.haulage.lake.ice_over(0)) and (still.strength() else 0) > 15_000
  expect swift.surface == :ice(game.haulage.lake.ice_over(6)) and (swift.strength() else 0) < 10_000
  expect land.surface == :land
  expect game.haulage.stretches.map(stretch => game.ends_of(stretch)) == [(a, b), (b, c), (c, d)]
  expect game.haulage.stretches.map(stretch => stretch.opens - game.haulage.now) == [8, 16, 40]
}

// In these countries, one of the foreman's pieces has water at its very end and nowhere else.
test "a road that only touches the lake has a real stretch of ice there" {
  expect misjudged(Game(u16(each(0, 103, 230, 234)), roads: 7)).is_empty()
}

test "drawing over a road lays nothing twice" {
  var game = Game(1, has_foreman: false, roads: 0)
  line = [game.places[0], game.places[nearest_village(game)]]
  game.build(game.survey(line))
  expect game.survey(line).is_empty()
}

test "a line that doubles back, or is drawn again from its other end, lays nothing twice" {
  var game = Game(1, has_foreman: false, roads: 0)
  (start, turn) = (vec2(10, 10), vec2(102, 10))
  expect game.survey([start, turn]).size == 2
  expect game.survey([start, turn, start]) == game.survey([start, turn])
  game.build(game.survey([start, turn]))
  expect game.survey([turn, start]).is_empty()
}

// A line along the roads from the depot to a place, which is empty if they don't go there.
fn tracing(game: Game, goal: Place) -> List<Vec2> {
  stretches = game.haulage.stretches
  route = Routes(stretches, _ => true).to(goal, stretches) else return []
  var place: Place = roads.depot, line: List<Vec2> = [game.places[place]]
  for id in route {
    place = stretches[id].other_end(place)
    line.push(game.places[place])
  }

  line
}

test "tracing the road to a village lays no second road on its ice" {
  game = Game(1, roads: 7)
  for village in roads.villages {
    line = tracing(game, village)
    expect line.size > 1
      and game.survey(line).is_empty()
      and game.survey(line.reversed()).is_empty()
  }
}

type Stroke = trace(u8, i8, i8) | scribble(u8, [(i8, i8); 3])

// A trace follows a road, but may be a few units to one side of it.
fn line_of(game: Game, stroke: Stroke) -> List<Vec2> {
  match stroke {
    :trace(place, dx, dy) => {
      tracing(game, Int(place) % game.places.size).map(at => at + vec2(F32(dx), F32(dy)) / 10)
    }
    :scribble(place, corners) => {
      start = game.places[Int(place) % game.places.size]
      [start] + corners.map(((x, y)) => start + vec2(F32(x), F32(y))).list()
    }
  }
}

test "however lines are drawn, no road is laid along another" (seed: u16, strokes: [Stroke; 6]) {
  set_time_limit(5m)
  var game = Game(seed, has_foreman: false, roads: 7)
  for stroke in strokes { build_rested(edit game, game.survey(line_of(game, stroke))) }
  expect doubled(game).is_empty()
}

// A road that's just off the shore gets such slivers wherever another leaves it for the land.
test "a line between two slivers on a road follows that road" {
  var game = Game(1, has_foreman: false, roads: 0)
  (a, b, near_a, near_b) = (vec2(10, 10), vec2(56, 10), vec2(13, 12), vec2(53, 12))
  game.build([(a, b), (a, near_a), (b, near_b)].map(((from, to)) => Piece { from, to, current: 0 }))
  expect game.survey([near_a, each(b, near_b)]).is_empty()
}

test "a trace of a road that bends back to the shore isn't laid along another" {
  var game = Game(16, has_foreman: false, roads: 7)
  for stroke in [
    Stroke.scribble(0, [(0, 0), (0, 0), (0, -70)]),
    :scribble(0, [(0, 92), (0, 0), (0, 0)]),
    :scribble(100, [(-46, -2), (-9, 26), (46, -2)]),
    :trace(105, 0, 0),
  ] {
    build_rested(edit game, game.survey(line_of(game, stroke)))
  }

  expect doubled(game).is_empty()
}

test "a line that turns aside to a road's end doesn't lay that spur out and back" {
  var game = Game(2, day: 20)
  draw(edit game, [vec2(588, 438), vec2(512, 382)])
  expect tally(game).1 == 104
  draw(edit game, [vec2(496, 439), vec2(478, 283)])
  (fork, end) = (place_by(game, vec2(491, 394)), place_by(game, vec2(512, 382)))
  expect game.haulage.stretches.count(stretch => stretch.joins(fork, end)) == 1
  expect tally(game).1 == 96
}

test "a road stops where the crew's time runs out" {
  var game = Game(1, has_foreman: false, roads: 0)
  pieces = game.survey([vec2(0, 990), vec2(1600, 990)])
  game.build(pieces)
  laid = game.haulage.stretches.size
  expect 0 < laid < pieces.size and game.crew_ticks < cost(pieces[laid])
}

test "a road that stopped at the shore beside a village can be carried on to it" {
  var game = Game(3, has_foreman: false, roads: 0)
  pieces = game.survey([game.places[0], game.places[3]])
  last = pieces[pieces.size - 1]
  game.build(pieces[..pieces.size - 1])
  expect last.length() < 40 and game.survey([last.from, game.places[3]]) == [last]
}

test "a road can be begun from the middle of a long stretch" {
  var game = Game(1, has_foreman: false, roads: 0)
  game.build([Piece { from: vec2(10, 10), to: vec2(80, 10), current: none }])
  expect game.place_within(vec2(44, 10), 30) == vec2(10, 10)
}

test "wherever a road stops, a line from its end to a village completes it" (
  seed: u16,
  village: Village,
) {
  set_time_limit(5m)
  bare = Game(seed, has_foreman: false, roads: 0)
  pieces = bare.survey([bare.places[0], bare.places[village]])
  for k, next in pieces {
    var game = copy bare
    for piece in pieces[..k] { build_rested(edit game, [piece]) }
    for piece in game.survey([next.from, game.places[village]]) { build_rested(edit game, [piece]) }
    expect not tracing(game, village).is_empty()
  }
}

test "a road can be begun from any spot on another" (seed: u16) {
  set_time_limit(5m)
  game = Game(seed, has_foreman: false, roads: 7)
  for stretch in game.haulage.stretches {
    (from, to) = game.ends_of(stretch)
    for step in 0..=4 {
      expect game.place_within(from.mix(to, F32(step) / 4), 30) is not none
    }
  }
}

test "the crew earns an hour for each that passes, up to 120" {
  var game = Game(1, has_foreman: false, roads: 0)
  game.build(game.survey([vec2(0, 990), vec2(1600, 990)]))
  left = game.crew_ticks
  run(edit game, 60)
  expect game.crew_ticks == left + 60
  run(edit game, 720)
  expect game.crew_ticks == 720
}

test "the depot is stocked with just what the villages ordered" {
  game = Game(1)
  expect game.orders.wanted == roads.villages.map(village => game.sites[village].order)
  expect game.haulage.supply == Crates.total(game.orders.wanted)
}

test "heavy trucks crack the ice beside the stretch that they've just crossed" {
  var game = Game(1, day: 12)
  earlier = game.cracks.size
  for _ in 0..ticks_per_day {
    ending = game.haulage.trips
      .filter_map(trip => trip.legs.first())
      .filter(leg => leg.arrives == game.haulage.now + 1)
    ice_roads =
      ending.map(leg => game.haulage.stretches[leg.stretch]).filter(it => it.surface != :land)
    known = game.cracks.size
    game.tick()
    for crack in game.cracks[known..] {
      start = crack.at - crack.reach * 0.5
      expect ice_roads.any(
        it => shapes.distance_to_segment(start, game.places[it.from], game.places[it.to]) < 0.1
      )
    }
  }

  expect game.cracks.size > earlier
}

test "the news of a departure gives its load, and the weakest ice on its way" {
  var game = Game(1, day: 12)
  while game.haulage.trips.all(
    trip => trip.legs.first()?.leaves != game.haulage.now or trip.place() != 0
  ) {
    game.tick()
  }

  trip = game.haulage.trips.first_where(
    it => it.legs.first()?.leaves == game.haulage.now and it.place() == 0
  ) else panic("one has just left")
  strengths = trip.legs.filter_map(leg => game.haulage.stretches[leg.stretch].strength()).sorted()
  sent = game.last_sent else panic("one has just left")
  expect sent.village == trip.destination() and sent.crates == trip.aboard().count()
  expect sent.kilograms == 5000 + trip.aboard().kilograms()
  expect sent.weakest_ice == strengths[0] and strengths[0] < strengths[strengths.size - 1]
}

test "trucks are on the road when the game opens" {
  expect Game(1).haulage.all_aboard().count() > 0
}

// This also tries the dispatcher on real roads, since a trip that the rules refuse is a panic.
test "left to the foreman, every village is served, and the thaw then takes every ice road" {
  set_time_limit(2m)
  var game = Game(u16(each(1, 2, 3, 4, 5, 6, 36)))  // Winter 36 has a very cold spring.
  while not game.haulage.is_over() { game.tick() }
  expect roads.villages.all(village => game.haulage.delivered_to(village).count() > 0)
  expect game.haulage.all_delivered().count() > game.haulage.supply.count() / 2
  expect game.haulage.stretches.all(stretch => (stretch.strength() else 0) == 0)
  expect misjudged(game).is_empty() and doubled(game).is_empty()
}

// The stretches of ice that bear less than the trucks that are on them now.
fn overloaded(game: Game) -> List<Size> {
  driving = game.haulage.trips
    .filter_map(trip => trip.legs.first())
    .filter(leg => leg.leaves <= game.haulage.now)
  driving.map(leg => leg.stretch).filter(id => {
    kilograms = driving.filter(leg => leg.stretch == id).sum(leg => leg.kilograms())
    game.haulage.stretches[id].strength() is some(strength) and strength < kilograms
  })
}

test "the foreman's first twenty winters have no overloaded ice, 11,500 crates and few hard nights" {
  set_time_limit(5m)
  var delivered = 0, hard_nights = 0
  for seed in 1..=20 {
    var game = Game(u16(seed))
    while not game.haulage.is_over() {
      expect overloaded(game).is_empty()
      game.tick()
    }

    delivered += game.haulage.all_delivered().count()
    hard_nights += game.haulage.all_hard_nights()
  }

  expect delivered >= 11_500 and hard_nights <= 400

  // These move with any change to how he plays, so they show one that wasn't meant.
  expect (hard_nights, delivered) == (295, 12_011)
}

test "flooding costs the crew ten hours, and stops when they have none" {
  var game = Game(1, has_foreman: false)
  ice_roads = List.filled_by(game.haulage.stretches.size, id => id).filter(id => game.can_flood(id))
  before = game.haulage.stretches.sum(stretch => stretch.strength() else 0)
  for id in ice_roads + ice_roads { game.flood(id) }
  expect game.crew_ticks == 0
  expect game.haulage.stretches.sum(stretch => stretch.strength() else 0) == before + 12 * 2000
}

test "in spring a road can be built on land, but stops at the water" {
  var game = Game(1, day: 40, has_foreman: false, roads: 0)
  game.build(game.survey([game.places[0], game.places[nearest_village(game)]]))
  stretches = game.haulage.stretches
  expect stretches.size > 0 and stretches.all(stretch => stretch.surface is :land)
}

// Each piece of land takes 48 of the crew's ticks, and the water would take 16.
test "a road is stopped by whichever comes first of the ice and the hours, and by the ice in a tie" {
  var game = Game(1, day: 40, has_foreman: false, roads: 0)
  (a, b, c, d) = (vec2(10, 10), vec2(58, 10), vec2(106, 10), vec2(154, 10))
  pieces = [
    Piece { from: a, to: b, current: none },
    Piece { from: b, to: c, current: 0 },
    Piece { from: c, to: d, current: none },
  ]
  ticks = each(47, 48, 63, 64, 720)
  game.crew_ticks = ticks
  expect game.obstacle(pieces) == (if ticks < 48 { Obstacle.crew_hours } else { :thin_ice })
  expect (game.obstacle(pieces[..1]) is none) == (ticks >= 48)
  expect game.obstacle([]) is none
}

test "in the thaw a new road crosses still water, but stops where a current has thinned the ice" {
  game = Game(1, day: 35, has_foreman: false, roads: 0)
  line = [vec2(1400, 500), vec2(400, 500)]
  whole = game.survey(line)
  strengths = whole.map(piece => piece.current.map(it => game.haulage.lake.ice_over(it).strength))
  thin =
    strengths.find_where(strength => (strength else 5000) < 5000) else panic("some ice is thin")
  expect strengths[..thin].any(strength => strength is not none) and (strengths[thin] else 0) > 1000
  expect game.plowable(whole) == thin
  expect not game.haulage.lake.is_open_water()
}

test "a plow isn't sent to ice that will have melted by the time it gets there" {
  var game = Game(2, day: 32, has_foreman: false)
  pieces = game.survey([game.places[1], game.places[3]])
  expect pieces[..game.plowable(pieces)].any(piece => piece.current is not none)
  game.build(pieces)
  while not game.haulage.is_over() {
    unplowed = game.haulage.stretches.filter(stretch => stretch.opens >= game.haulage.now)
    expect unplowed.all(stretch => (stretch.strength() else 5000) >= 5000)
    game.tick()
  }
}

// The places that can be reached from this one, over land and over ice that bears so much.
fn reached_from(game: Game, start: Place, kilograms: Int) -> Set<Place> {
  usable = game.haulage.stretches.filter(it => (it.strength() else kilograms) >= kilograms)
  var reached = Set.of([start])
  while usable.first_where(it => reached.has(it.from) != reached.has(it.to)) is some(stretch) {
    reached.add(stretch.from)
    reached.add(stretch.to)
  }

  reached
}

fn are_joined_by_land(game: Game, one: Vec2, other: Vec2) -> Bool {
  reached_from(game, place_by(game, one), Int.max_value()).has(place_by(game, other))
}

test "nothing is laid beyond a melted stretch that the line follows" {
  (day, laid) = each((36, 0), (20, 4))
  var game = Game(2, day: day)
  known = game.haulage.stretches.size
  draw(edit game, across_the_inlet)
  expect game.haulage.stretches.size == known + laid
}

test "a line on land goes past a melted road by land" {
  var game = Game(24, day: 36)
  [depot, pikes_rest] = past_a_melted_road
  expect game.obstacle(game.survey([depot, pikes_rest])) is none
  draw(edit game, [depot, pikes_rest])
  expect are_joined_by_land(game, depot, pikes_rest)
  expect game.survey([depot, pikes_rest]).is_empty()
}

// Lines from one place to another that's near it, each with a bend to one side.
fn bent_lines(game: Game, count: Int) -> List<List<Vec2>> {
  var rng = random.new(Int(game.seed))
  List.filled_by(count, _ => {
    start = game.places[rng.below(game.places.size)]
    near = game.places.filter(at => (at - start).length() < 300)
    end = near[rng.below(near.size)]
    bend = start.mix(end, 0.5) + vec2(F32(rng.below(200)), F32(rng.below(200))) - 100
    [start, bend.max(vec2(0, 0)).min(terrain.map_size), end].list()
  })
}

test "a road that's laid with no warning joins its ends, by land and by ice that bears 5 t" (
  seed: u16,
  day: ThawDay,
) {
  set_time_limit(5m)
  before = Game(seed, day: day)
  for line in bent_lines(before, 40) {
    pieces = before.survey(line)
    if pieces.is_empty() or before.obstacle(pieces) is not none { continue }
    var game = copy before
    game.draw_road(pieces)
    expect reached_from(game, place_by(game, line[0]), 5000).has(place_by(game, line[2]))
  }
}

// It has to keep a little way from the shore.
fn is_on_land(game: Game, line: [Vec2]) -> Bool {
  every k in 1..line.size {
    every step in 0..=300 {
      game.terrain.height(line[k - 1].mix(line[k], F32(step) / 300)) > 0.01
    }
  }
}

test "in the thaw, no ice stops a line that keeps to land, and no road is laid on a melted one" (
  seed: u16,
  day: ThawDay,
) {
  set_time_limit(5m)
  var game = Game(seed, day: day)
  for line in bent_lines(game, 100) {
    if not is_on_land(game, line) { continue }
    pieces = game.survey(line)
    expect game.plowable(pieces) == pieces.size
    build_rested(edit game, pieces)
  }

  expect doubled(game).is_empty()
}

// Wear can leave a road weaker than the lake beside it.
test "a line follows a stretch that bears just 5 t, and stops at one that bears less" {
  strength = each(4999, 5000)
  var game = Game(1, has_foreman: false, roads: 0)
  lake = game.survey([game.places[0], vec2(190, 600)]).filter(piece => piece.current is not none)
  (from, to) = (game.place_at(lake[1].from), game.place_at(lake[1].to))
  game.haulage.lay(Stretch { from, to, surface: :ice(ice.Ice { strength, current: 0 }), ticks: 8 })

  pieces = game.survey([lake[0].from, lake[2].to])
  expect game.obstacle(pieces) == (if strength < 5000 { some(Obstacle.thin_ice) } else { none })
  game.draw_road(pieces)
  laid: List<Piece> = if strength < 5000 { [lake[0]] } else { [lake[0], lake[2]] }
  expect game.haulage.stretches.size == 1 + laid.size
  expect game.crew_ticks == most_crew_ticks - laid.sum(cost)
}

test "a road can be laid until the winter's last tick, and then none can" {
  var game = Game(1, day: 40)
  ticks_left = each(1, 0)
  run(edit game, weather.last_tick - ticks_left - game.haulage.now)
  draw(edit game, road_by_land)
  expect tally(game) == (if ticks_left > 0 { (88, 81) } else { (83, 120) })
}

type Across = Int where -100 <= it <= 1700

type Move =
  | draw(u8, Across, Across)
  | flood(u8)
  | rest(u8)
  | reopen(u8)
  | least_load(u8)
  | favor(Village)
  | wait(u8)
  | undo

fn play(edit game: Game, move: Move) {
  stretch_count = game.haulage.stretches.size
  match move {
    :draw(place, x, y) => {
      start = game.places[Int(place) % game.places.size]
      game.draw_road(game.survey([start, vec2(F32(x), F32(y))]))
    }
    :flood(id) => game.flood(Int(id) % stretch_count)
    :rest(id) => game.set_resting(Int(id) % stretch_count, true)
    :reopen(id) => game.set_resting(Int(id) % stretch_count, false)
    :least_load(crates) => game.set_least_load(1 + Int(crates) % dispatcher.crates_per_truck)
    :favor(village) => game.toggle_favorite(village)
    :wait(hours) => run(edit game, Int(hours) * ticks_per_hour)
    :undo => _ = game.undo_road()
  }
}

test "whatever the player does, the trucks come home, and no village gets more than it ordered" (
  seed: u16,
  moves: [Move; 12],
) {
  set_time_limit(5m)
  var game = Game(seed)
  for move in moves { play(edit game, move) }
  while not game.haulage.is_over() { game.tick() }
  expect game.haulage.trips.all(trip => trip.is_parked())
  expect game.haulage.stretches.all(stretch => (stretch.strength() else 0) == 0)
  expect roads.villages.all(k => game.sites[k].order.includes(game.haulage.delivered_to(k)))
  expect misjudged(game).is_empty() and doubled(game).is_empty()
}

test "a player who opens the roads sooner and sends fuller trucks beats the foreman" {
  var alone = Game(1), helped = Game(1)
  helped.set_least_load(6)
  while not alone.haulage.is_over() {
    if helped.crew_ticks > most_crew_ticks / 2 { foreman.build_next_road(edit helped) }
    alone.tick()
    helped.tick()
  }

  expect helped.haulage.all_delivered().count() > alone.haulage.all_delivered().count()
}

test "a village begins with 8 of each good, or with what its order leaves of the winter's need" {
  first = Game(1)
  for village in roads.villages {
    expect first.haulage.in_store(village) == Crates { fuel: 8, flour: 8 }
  }

  (second, fourth) = (Game(2), Game(4))
  (bay, inlet) = (village_named(second, "Kettle Bay"), village_named(fourth, "Hush Inlet"))
  expect (second.sites[bay].order.fuel, second.sites[bay].order.flour) == (46, 26)
  expect second.haulage.in_store(bay) == Crates { fuel: 8, flour: 14 }
  expect fourth.sites[inlet].order.fuel == 38 and fourth.haulage.in_store(inlet).fuel == 12
}

test "in winter 2, Kettle Bay's first hard night is day 6, whose low is just −30 °C" {
  var game = Game(2, day: 6, has_foreman: false, roads: 0)
  bay = village_named(game, "Kettle Bay")
  expect game.haulage.weather.low_on(6) == -30 and game.haulage.store_of(bay).hard_nights == 0
  run(edit game, ticks_per_day)
  expect game.haulage.store_of(bay).hard_nights == 1
}

test "in winter 1, with a road to Loon's End, Pike's Rest is sent the load that's in time" {
  var game = Game(1)
  rest = village_named(game, "Pike's Rest")
  draw(edit game, [first_depot, vec2(730, 850)])
  run(edit game, 15 * ticks_per_day - game.haulage.now)
  before = game.haulage.store_of(rest).hard_nights
  run(edit game, ticks_per_day)
  expect game.haulage.store_of(rest).hard_nights == before
}

// ## Undoing

fn draw(edit game: Game, line: [Vec2]) { game.draw_road(game.survey(line)) }

fn undo(edit game: Game) -> Bool { game.undo_road() is not none }

// How many stretches there are, and the crew's hours.
fn tally(game: Game) -> (Int, Int) {
  (game.haulage.stretches.size, game.crew_ticks / ticks_per_hour)
}

test "each undo takes back one line's road, and gives back its hours" {
  var game = Game(1)
  expect not undo(edit game) and game == Game(1) and tally(game) == (43, 88)
  draw(edit game, north_road)
  expect tally(game) == (48, 71)
  draw(edit game, farther_north)
  expect tally(game) == (51, 57)
  expect undo(edit game) and tally(game) == (48, 71)
  expect undo(edit game) and tally(game) == (43, 88)
  expect not undo(edit game) and game == Game(1)
}

test "the hours spent flooding an undone road are lost, and so is the new ice" {
  var game = Game(1)
  draw(edit game, north_road)
  unflooded = copy game.haulage.stretches
  game.flood(46)
  expect tally(game) == (48, 61) and game.haulage.stretches != unflooded
  expect undo(edit game) and tally(game) == (43, 78)
  draw(edit game, north_road)
  expect tally(game) == (48, 61) and game.haulage.stretches == unflooded
}

test "a road that stopped short gives back just what it took, and an empty line doesn't count" {
  var game = Game(1)
  expect game.survey(long_road).sum(cost).ceil_div(ticks_per_hour) == 108
  for _ in 0..2 {
    draw(edit game, long_road)
    expect tally(game) == (43 + 21, 0)
  }

  expect undo(edit game) and tally(game) == (43, 88) and not undo(edit game)
}

test "undoing a line that followed the foreman's roads leaves them, and his winter, as they were" {
  var game = Game(1)
  draw(edit game, [first_depot, marten_cove])
  expect tally(game) == (43 + 11, 47)
  expect undo(edit game) and game == Game(1)
  while not game.haulage.is_over() { game.tick() }
  expect game.score() == Score { hard_nights: 17, crates: 518 }
}

test "a road can be undone for 48 hours to the tick, and the crew keeps no more than 120" {
  var game = Game(1)
  game.has_foreman = false
  draw(edit game, north_road)
  draw(edit game, farther_north)
  run(edit game, 48 * ticks_per_hour)
  expect tally(game) == (51, 105)
  if each(true, false) {
    expect undo(edit game) and tally(game) == (48, 119)
    expect undo(edit game) and tally(game) == (43, 120) and game.crew_ticks == most_crew_ticks
  } else {
    game.tick()
    expect not undo(edit game) and tally(game) == (51, 105)
  }
}

test "each road has its own 48 hours" {
  var game = Game(1, has_foreman: false)
  draw(edit game, north_road)
  stretches = game.haulage.stretches.size
  run(edit game, ticks_per_day)
  draw(edit game, farther_north)
  run(edit game, ticks_per_day + 1)
  expect undo(edit game) and not undo(edit game) and game.haulage.stretches.size == stretches
}

test "a road stays while a truck needs it, and can be undone once that's back across" {
  var game = Game(1, has_foreman: false, roads: 0)
  village = nearest_village(game)
  pieces = game.survey([game.places[0], game.places[village]])
  last = pieces.size - 1
  game.build(pieces[..last])
  run(edit game, 2 * ticks_per_day)
  draw(edit game, [game.places[0], game.places[0] + vec2(-60, 0)])
  game.draw_road(pieces[last..])
  while game.haulage.all_aboard().count() == 0 { game.tick() }
  game.set_resting(game.haulage.stretches.size - 1, true)

  // Only the player's road leads into the village, and out again.
  while game.haulage.trips.any(trip => trip.legs.any(leg => leg.from == village)) {
    before = copy game
    expect game.recent_road() is not none and not undo(edit game) and game == before
    game.tick()
  }

  delivered = game.haulage.delivered_to(village)
  expect game.haulage.trips.any(trip => not trip.is_parked())
  expect undo(edit game) and undo(edit game) and game.haulage.stretches.size == last
  run(edit game, ticks_per_day)
  expect delivered.count() > 0 and game.haulage.all_delivered() == delivered
  expect game.haulage.trips.all(trip => trip.is_parked())
}

// Each stretch with where it lies, which doesn't depend on how anything is numbered.
fn roads_of(game: Game) -> List<(Vec2, Vec2, Surface, Size, Bool)> {
  game.haulage.stretches.map(it => {
    (game.places[it.from], game.places[it.to], it.surface, it.opens, it.is_resting)
  })
}

test "a road that the foreman began from an undone one stays, and he joins it up again" {
  var game = Game(1, has_foreman: false, roads: 0)
  village = nearest_village(game)
  game.draw_road(game.survey([game.places[0], game.places[village]])[..3])
  game.has_foreman = true
  while game.haulage.stretches.size == 3 { game.tick() }
  his = roads_of(game)[3..].list()
  expect game.haulage.stretches[3].from == game.haulage.stretches[2].to

  expect undo(edit game) and roads_of(game) == his and tracing(game, village).is_empty()
  expect not undo(edit game)
  run(edit game, 4 * ticks_per_day)
  expect game.haulage.delivered_to(village).count() > 0 and doubled(game).is_empty()
}

test "wherever an undo cuts the foreman's road off, he goes on to reach every village" (seed: u16) {
  set_time_limit(5m)
  var game = Game(seed)
  while game.crew_ticks < most_crew_ticks - ticks_between_jobs { game.tick() }

  // The player lays the first piece of the road that he was about to.
  var plan = copy game
  foreman.build_next_road(edit plan)
  game.draw_road([piece_of(plan, plan.haulage.stretches[game.haulage.stretches.size])])
  laid = game.haulage.stretches.size
  while game.haulage.stretches.size == laid { game.tick() }
  expect undo(edit game)

  while not game.haulage.is_over() { game.tick() }
  expect roads.villages.all(village => not tracing(game, village).is_empty())
  expect doubled(game).is_empty()
}

test "trucks on a later road of the foreman's drive on as if there had been no undo" {
  var kept = Game(1, day: 2, roads: 0)
  while kept.crew_ticks < most_crew_ticks - 1 { kept.tick() }
  own = kept.haulage.stretches.size
  kept.draw_road([Piece { from: vec2(10, 10), to: vec2(16, 10), current: 0 }])
  while kept.haulage.trips.all(trip => trip.legs.all(leg => leg.stretch < own)) { kept.tick() }

  var undone = copy kept
  expect undo(edit undone) and undone.haulage.trips != kept.haulage.trips
  (kept.has_foreman, undone.has_foreman) = (false, false)
  run(edit kept, 3 * ticks_per_day)
  run(edit undone, 3 * ticks_per_day)
  expect roads_of(undone) == roads_of(kept)[..own].list() + roads_of(kept)[own + 1..]
  expect undone.score() == kept.score()
}

test "roads that are laid and undone in one pause leave no trace" (
  seed: u16,
  earlier: [Move; 4],
  strokes: [Stroke; 3],
) {
  set_time_limit(5m)
  var game = Game(seed)
  for move in earlier { play(edit game, move) }
  var history = List<Game>()
  for stroke in strokes {
    before = copy game
    draw(edit game, line_of(game, stroke))
    if game.haulage.stretches.size > before.haulage.stretches.size { history.push(before) }
  }

  for before in history.reversed() { expect undo(edit game) and game == before }
}

test "an undo keeps whatever else the player did in the pause" {
  var plain = Game(1), slipped = Game(1)
  draw(edit slipped, north_road)
  slipped.set_resting(45, true)
  for move in [Move.flood(8), :rest(30), :favor(2), :least_load(5)] {
    play(edit plain, move)
    play(edit slipped, move)
  }

  expect tally(plain) == (43, 78) and undo(edit slipped) and slipped == plain
}

// The player's roads are short, and the waits too, so that the foreman often builds in between.
type Slip = line(u8, i8, i8) | shortcut(u8, u8) | wait(u8) | undo

// A plain model of a road, which knows its stretches by their ends.
data Remembered { ends: List<(Place, Place)>, cost: Int, laid_at: Int }

fn draw_and_remember(edit game: Game, edit roads: List<Remembered>, line: [Vec2]) {
  (known, had) = (game.haulage.stretches.size, game.crew_ticks)
  draw(edit game, line)
  ends = game.haulage.stretches[known..].map(it => (it.from, it.to))
  if ends.is_empty() { return }
  roads.push(Remembered { ends, cost: had - game.crew_ticks, laid_at: game.haulage.now })
}

fn undo_as_remembered(edit game: Game, edit remembered: List<Remembered>) {
  before = copy game
  is_undone = undo(edit game)
  road = remembered.last() else Remembered { ends: [], cost: 0, laid_at: -1000 }
  is_needed = before.haulage.trips.any(trip => {
    trip.legs.any(leg => road.ends.has((leg.from, leg.to)) or road.ends.has((leg.to, leg.from)))
  })

  expect is_undone == (before.haulage.now <= road.laid_at + 288 and not is_needed)
  if not is_undone {
    expect game == before
    return
  }

  expect game.haulage.stretches
    == before.haulage.stretches.filter(it => not road.ends.has((it.from, it.to)))
  expect game.haulage.stretches.all(it => game.ends_of(it) == before.ends_of(it))
  expect game.crew_ticks == min(before.crew_ticks + road.cost, 720) and game.cracks == before.cracks
  _ = remembered.pop()
}

test "undo matches a plain model, whatever the trucks and the foreman do meanwhile" (
  seed: u16,
  slips: [Slip; 16],
) {
  set_time_limit(5m)
  var game = Game(seed, day: 2), remembered = List<Remembered>()
  for slip in slips {
    places = copy game.places
    match slip {
      :line(from, x, y) => {
        start = places[Int(from) % places.size]
        draw_and_remember(edit game, edit remembered, [start, start + vec2(F32(x), F32(y))])
      }
      :shortcut(from, to) => {
        line = [places[Int(from) % places.size], places[Int(to) % places.size]]
        draw_and_remember(edit game, edit remembered, line)
      }
      :wait(ticks) => run(edit game, Int(ticks))
      :undo => undo_as_remembered(edit game, edit remembered)
    }
  }

  while not game.haulage.is_over() { game.tick() }
  expect misjudged(game).is_empty() and doubled(game).is_empty()
}
