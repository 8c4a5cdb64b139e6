// First the helpers that foreman.tests and the tests in game/ share, and then the clock's tests.
import shading { vec2 }
import ./dispatcher/plans { crates_per_truck }
import ./routes { Routes }

// ## Playing

pub fn run(edit game: Game, ticks: Int) {
  for _ in 0..ticks { game.tick() }
}

pub fn draw(edit game: Game, line: [Vec2]) { game.draw_road(game.survey(line).pieces) }

// Builds with a crew that has all its hours.
fn build_rested(edit game: Game, pieces: [Piece]) {
  game.crew_ticks = most_crew_ticks
  game.build(pieces)
}

// ## Reading the game

// How many stretches there are, and the crew's hours.
fn tally(game: Game) -> (Int, Int) {
  (game.haulage.stretches.size, game.crew_ticks / ticks_per_hour)
}

fn nearest_village(game: Game) -> Size {
  roads.villages.min_by(k => (game.places[k] - game.places[0]).length().to_int_clamped()) else 1
}

fn place_by(game: Game, at: Vec2) -> Place {
  List
      .filled_by(game.places.size, place => place)
      .min_by(place => ((game.places[place] - at).length() * 100).to_int_clamped())
    else panic("there's always a depot")
}

fn piece_of(game: Game, stretch: Stretch) -> Piece {
  (from, to) = game.ends_of(stretch)
  current = if stretch.surface is :ice(sheet) { some(sheet.current) } else { none }
  Piece { from, to, current }
}

// A line along the roads from the depot to a place, which is empty if they don't go there.
fn tracing(game: Game, goal: Place) -> List<Vec2> {
  stretches = game.haulage.stretches
  route = Routes(stretches, _ => true).to(goal, stretches) else return []
  var place: Place = roads.depot, line: List<Vec2> = [game.places[place]]
  for id in route {
    place = stretches[id].other_end(place)
    line.push(game.places[place])
  }

  line
}

// ## Faults in the roads

// The stretches whose surface isn't what the map has between their ends.
pub fn misjudged(game: Game) -> List<Stretch> {
  game.haulage.stretches.filter(stretch => not survey.suits(piece_of(game, stretch), game.terrain))
}

// Whether an earlier stretch joins the same two places.
fn has_twin(game: Game, id: Size) -> Bool {
  stretch = game.haulage.stretches[id]
  game.haulage.stretches[..id].any(other => other.joins(stretch.from, stretch.to))
}

// Whether a road is close to others, whichever way they run, for more than roads share where they
// fork or cross.
fn is_covered(road: (Vec2, Vec2), others: [(Vec2, Vec2)]) -> Bool {
  (road.1 - road.0).length() > 30 and every step in 0..=10 {
    at = road.0.mix(road.1, F32(step) / 10)
    others.any(((from, to)) => shapes.distance_to_segment(at, from, to) < 3)
  }
}

// The stretches that are laid on earlier ones, in any of three ways.
pub fn laid_twice(game: Game) -> List<Stretch> {
  ends = game.haulage.stretches.map(stretch => game.ends_of(stretch))
  var found = List<Stretch>()
  for id, stretch in game.haulage.stretches {
    (road, earlier) = (ends[id], ends[..id])
    if has_twin(game, id) or survey.runs_along(road, earlier) or is_covered(road, earlier) {
      found.push(stretch)
    }
  }

  found
}

// ## Generated moves

fn any_place(game: Game, choice: u8) -> Vec2 { game.places[Int(choice) % game.places.size] }

type Stroke = trace(u8, i8, i8) | scribble(u8, [(i8, i8); 3])

// A trace follows a road, but may be a few units to one side of it.
fn line_of(game: Game, stroke: Stroke) -> List<Vec2> {
  match stroke {
    :trace(place, dx, dy) => {
      tracing(game, Int(place) % game.places.size).map(at => at + vec2(F32(dx), F32(dy)) / 10)
    }
    :scribble(place, corners) => {
      start = any_place(game, place)
      [start] + corners.map(((x, y)) => start + vec2(F32(x), F32(y))).list()
    }
  }
}

type Across = Int where -100 <= it <= 1700

// A line begins at a place, and goes to any spot, to one that's near, or to another place.
type Move =
  | draw_far(u8, Across, Across)
  | draw_near(u8, i8, i8)
  | draw_between(u8, u8)
  | flood(u8)
  | rest(u8)
  | reopen(u8)
  | least_load(u8)
  | favor(Village)
  | wait_hours(u8)
  | wait_ticks(u8)
  | undo

fn play(edit game: Game, move: Move) {
  stretch_count = game.haulage.stretches.size
  match move {
    :draw_far(from, x, y) => draw(edit game, [any_place(game, from), vec2(F32(x), F32(y))])
    :draw_near(from, x, y) => {
      start = any_place(game, from)
      draw(edit game, [start, start + vec2(F32(x), F32(y))])
    }
    :draw_between(from, to) => draw(edit game, [any_place(game, from), any_place(game, to)])
    :flood(id) => game.flood(Int(id) % stretch_count)
    :rest(id) => game.set_resting(Int(id) % stretch_count, true)
    :reopen(id) => game.set_resting(Int(id) % stretch_count, false)
    :least_load(crates) => game.set_least_load(1 + Int(crates) % crates_per_truck)
    :favor(village) => game.toggle_favorite(village)
    :wait_hours(hours) => run(edit game, Int(hours) * ticks_per_hour)
    :wait_ticks(ticks) => run(edit game, Int(ticks))
    :undo => _ = game.undo_road()
  }
}

// ## As the winter goes by

test "heavy trucks crack the ice beside the stretch that they've just crossed" {
  var game = Game(1, day: 12)
  earlier = game.cracks.size
  for _ in 0..ticks_per_day {
    ending = game.haulage.trips
      .filter_map(trip => trip.legs.first())
      .filter(leg => leg.arrives == game.haulage.now + 1)
    ice_roads =
      ending.map(leg => game.haulage.stretches[leg.stretch]).filter(it => it.surface != :land)
    known = game.cracks.size
    game.tick()
    for crack in game.cracks[known..] {
      start = crack.at - crack.reach * 0.5
      expect ice_roads.any(
        it => shapes.distance_to_segment(start, game.places[it.from], game.places[it.to]) < 0.1
      )
    }
  }

  expect game.cracks.size > earlier
}

test "the news of a departure gives its load, and the weakest ice on its way" {
  var game = Game(1, day: 12)
  while game.haulage.trips.all(
    trip => trip.legs.first()?.leaves != game.haulage.now or trip.place() != 0
  ) {
    game.tick()
  }

  trip = game.haulage.trips.first_where(
    it => it.legs.first()?.leaves == game.haulage.now and it.place() == 0
  ) else panic("one has just left")
  strengths = trip.legs.filter_map(leg => game.haulage.stretches[leg.stretch].strength()).sorted()
  sent = game.last_sent else panic("one has just left")
  expect sent.village == trip.destination() and sent.crates == trip.aboard().count()
  expect sent.kilograms == 5000 + trip.aboard().kilograms()
  expect sent.weakest_ice == strengths[0] and strengths[0] < strengths[strengths.size - 1]
}

test "whatever the player does, the trucks come home, and no village gets more than it ordered" (
  seed: u16,
  moves: [Move; 17],
) {
  set_time_limit(5m)
  var game = Game(seed)
  for move in moves { play(edit game, move) }
  while not game.haulage.is_over() { game.tick() }
  expect game.haulage.trips.all(trip => trip.is_parked())
  expect game.haulage.stretches.all(stretch => (stretch.strength() else 0) == 0)
  expect roads.villages.all(k => game.sites[k].order.includes(game.haulage.delivered_to(k)))
  expect misjudged(game).is_empty() and laid_twice(game).is_empty()
}
