// Where the thaw stops a new road, and where that goes past by land.
import random
import shading { vec2 }
import ../landmarks { ThawDay, across_the_inlet, past_a_melted_road }

// The places that can be reached from this one, over land and over ice that bears so much.
fn reached_from(game: Game, start: Place, kilograms: Int) -> Set<Place> {
  usable = game.haulage.stretches.filter(it => (it.strength() else kilograms) >= kilograms)
  var reached = Set.of([start])
  while usable.first_where(it => reached.has(it.from) != reached.has(it.to)) is some(stretch) {
    reached.add(stretch.from)
    reached.add(stretch.to)
  }

  reached
}

fn are_joined_by_land(game: Game, one: Vec2, other: Vec2) -> Bool {
  reached_from(game, place_by(game, one), Int.max_value()).has(place_by(game, other))
}

// Lines from one place to another that's near it, each with a bend to one side.
fn bent_lines(game: Game, count: Int) -> List<List<Vec2>> {
  var rng = random.new(Int(game.seed))
  List.filled_by(count, _ => {
    start = game.places[rng.below(game.places.size)]
    near = game.places.filter(at => (at - start).length() < 300)
    end = near[rng.below(near.size)]
    bend = start.mix(end, 0.5) + vec2(F32(rng.below(200)), F32(rng.below(200))) - 100
    [start, terrain.on_map(bend), end].list()
  })
}

// It has to keep a little way from the shore.
fn is_on_land(game: Game, line: [Vec2]) -> Bool {
  every k in 1..line.size {
    every step in 0..=300 {
      game.terrain.height(line[k - 1].mix(line[k], F32(step) / 300)) > 0.01
    }
  }
}

// ## Thin ice

test "in spring a road can be built on land, but stops at the water" {
  var game = Game(1, day: 40, has_foreman: false, roads: 0)
  game.build(game.survey([game.places[0], game.places[nearest_village(game)]]).pieces)
  stretches = game.haulage.stretches
  expect stretches.size > 0 and stretches.all(stretch => stretch.surface is :land)
}

// Each piece of land takes 48 of the crew's ticks, and the water would take 16.
test "a road is stopped by whichever comes first of the ice and the hours, and by the ice in a tie" {
  var game = Game(1, day: 40, has_foreman: false, roads: 0)
  (a, b, c, d) = (vec2(10, 10), vec2(58, 10), vec2(106, 10), vec2(154, 10))
  pieces = [
    Piece { from: a, to: b, current: none },
    Piece { from: b, to: c, current: 0 },
    Piece { from: c, to: d, current: none },
  ]
  ticks = each(47, 48, 63, 64, 720)
  game.crew_ticks = ticks
  expect game.obstacle(Survey { pieces })
    == (if ticks < 48 { Obstacle.crew_hours } else { :thin_ice })
  expect (game.obstacle(Survey { pieces: pieces[..1] }) is none) == (ticks >= 48)
  expect game.obstacle(Survey {}) is none

  // A cut in place of the water counts as thin ice.
  cut = Survey { pieces: pieces[..1], cut: survey.Cut { from: b, to: c, cause: :weak_stretch } }
  expect game.obstacle(cut) == game.obstacle(Survey { pieces })
}

test "in the thaw a new road crosses still water, but stops where a current has thinned the ice" {
  game = Game(1, day: 35, has_foreman: false, roads: 0)
  line = [vec2(1400, 500), vec2(400, 500)]
  whole = game.survey(line).pieces
  strengths = whole.map(piece => piece.current.map(it => game.haulage.lake.ice_over(it).strength))
  thin =
    strengths.find_where(strength => (strength else 5000) < 5000) else panic("some ice is thin")
  expect strengths[..thin].any(strength => strength is not none) and (strengths[thin] else 0) > 1000
  expect game.plowable(whole) == thin
  expect not game.haulage.lake.is_open_water()
}

test "a plow isn't sent to ice that will have melted by the time it gets there" {
  var game = Game(2, day: 32, has_foreman: false)
  pieces = game.survey([game.places[1], game.places[3]]).pieces
  expect pieces[..game.plowable(pieces)].any(piece => piece.current is not none)
  game.build(pieces)
  while not game.haulage.is_over() {
    unplowed = game.haulage.stretches.filter(stretch => stretch.opens >= game.haulage.now)
    expect unplowed.all(stretch => (stretch.strength() else 5000) >= 5000)
    game.tick()
  }
}

// ## Weak stretches

test "nothing is laid beyond a melted stretch that the line follows" {
  (day, laid) = each((36, 0), (20, 4))
  var game = Game(2, day: day)
  known = game.haulage.stretches.size
  draw(edit game, across_the_inlet)
  expect game.haulage.stretches.size == known + laid
}

// Wear can leave a road weaker than the lake beside it.
test "a line follows a stretch that bears just 5 t, and stops at one that bears less" {
  strength = each(4999, 5000)
  var game = Game(1, has_foreman: false, roads: 0)
  lake =
    game.survey([game.places[0], vec2(190, 600)]).pieces.filter(piece => piece.current is not none)
  (from, to) = (game.place_at(lake[1].from), game.place_at(lake[1].to))
  game.haulage.lay(Stretch { from, to, surface: :ice(ice.Ice { strength, current: 0 }), ticks: 8 })

  found = game.survey([lake[0].from, lake[2].to])
  expect (found.cut?.cause == :weak_stretch) == (strength < 5000)
  expect game.obstacle(found) == (if strength < 5000 { some(Obstacle.thin_ice) } else { none })
  game.draw_road(found.pieces)
  laid: List<Piece> = if strength < 5000 { [lake[0]] } else { [lake[0], lake[2]] }
  expect game.haulage.stretches.size == 1 + laid.size
  expect game.crew_ticks == most_crew_ticks - laid.sum(cost)
}

test "a road that's laid with no warning joins its ends, by land and by ice that bears 5 t" (
  seed: u16,
  day: ThawDay,
) {
  set_time_limit(5m)
  before = Game(seed, day: day)
  for line in bent_lines(before, 40) {
    found = before.survey(line)
    if found.is_empty() or before.obstacle(found) is not none { continue }
    var game = copy before
    game.draw_road(found.pieces)
    expect reached_from(game, place_by(game, line[0]), 5000).has(place_by(game, line[2]))
  }
}

// ## Going past by land

test "a line on land goes past a melted road by land" {
  var game = Game(24, day: 36)
  [depot, pikes_rest] = past_a_melted_road
  expect game.obstacle(game.survey([depot, pikes_rest])) is none
  draw(edit game, [depot, pikes_rest])
  expect are_joined_by_land(game, depot, pikes_rest)
  expect game.survey([depot, pikes_rest]).is_empty()
}

test "in the thaw, no ice stops a line that keeps to land, and no road is laid on a melted one" (
  seed: u16,
  day: ThawDay,
) {
  set_time_limit(5m)
  var game = Game(seed, day: day)
  for line in bent_lines(game, 100) {
    if not is_on_land(game, line) { continue }
    found = game.survey(line)
    expect found.cut is none and game.plowable(found.pieces) == found.pieces.size
    build_rested(edit game, found.pieces)
  }

  expect laid_twice(game).is_empty()
}
