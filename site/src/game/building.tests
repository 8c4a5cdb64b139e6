// Laying roads and flooding them. What the thaw does to a line is in surveying.tests.
import shading { vec2 }
import ../landmarks { road_by_land }

test "a road that's drawn to a village is plowed, and then trucks deliver along it" {
  var game = Game(1, has_foreman: false, roads: 0)
  village = nearest_village(game)
  pieces = game.survey([game.places[0], game.places[village]]).pieces
  game.build(pieces)
  expect game.crew_ticks == most_crew_ticks - pieces.sum(cost)

  run(edit game, pieces.sum(piece => piece.ticks()) - 1)
  expect game.haulage.all_aboard().count() == 0
  run(edit game, 2 * ticks_per_day)
  expect game.haulage.delivered_to(village).count() > 0
  expect game.haulage.delivered_to(village) == game.haulage.all_delivered()
}

test "a new road has the ice of its own current, as the lake is that day" {
  var game = Game(1, day: 12, has_foreman: false, roads: 0)
  (a, b, c, d) = (vec2(10, 10), vec2(58, 10), vec2(106, 10), vec2(154, 10))
  game.build([
    Piece { from: a, to: b, current: 0 },
    Piece { from: b, to: c, current: 6 },
    Piece { from: c, to: d, current: none },
  ])

  [still, swift, land] = game.haulage.stretches[..] else panic("three were laid")
  expect still.surface == :ice(game.haulage.lake.ice_over(0)) and (still.strength() else 0) > 15_000
  expect swift.surface == :ice(game.haulage.lake.ice_over(6)) and (swift.strength() else 0) < 10_000
  expect land.surface == :land
  expect game.haulage.stretches.map(stretch => game.ends_of(stretch)) == [(a, b), (b, c), (c, d)]
  expect game.haulage.stretches.map(stretch => stretch.opens - game.haulage.now) == [8, 16, 40]
}

// In these countries, one of the foreman's pieces has water at its very end and nowhere else.
test "a road that only touches the lake has a real stretch of ice there" {
  expect misjudged(Game(u16(each(0, 103, 230, 234)), roads: 7)).is_empty()
}

test "a road can be laid until the winter's last tick, and then none can" {
  var game = Game(1, day: 40)
  ticks_left = each(1, 0)
  run(edit game, weather.last_tick - ticks_left - game.haulage.now)
  draw(edit game, road_by_land)
  expect tally(game) == (if ticks_left > 0 { (88, 81) } else { (83, 120) })
}

test "flooding costs the crew ten hours, and stops when they have none" {
  var game = Game(1, has_foreman: false)
  ice_roads = List.filled_by(game.haulage.stretches.size, id => id).filter(id => game.can_flood(id))
  before = game.haulage.stretches.sum(stretch => stretch.strength() else 0)
  for id in ice_roads + ice_roads { game.flood(id) }
  expect game.crew_ticks == 0
  expect game.haulage.stretches.sum(stretch => stretch.strength() else 0) == before + 12 * 2000
}

// ## The crew's hours

test "the crew earns an hour for each that passes, up to 120" {
  var game = Game(1, has_foreman: false, roads: 0)
  game.build(game.survey([vec2(0, 990), vec2(1600, 990)]).pieces)
  left = game.crew_ticks
  run(edit game, 60)
  expect game.crew_ticks == left + 60
  run(edit game, 720)
  expect game.crew_ticks == 720
}

test "a road stops where the crew's time runs out" {
  var game = Game(1, has_foreman: false, roads: 0)
  pieces = game.survey([vec2(0, 990), vec2(1600, 990)]).pieces
  game.build(pieces)
  laid = game.haulage.stretches.size
  expect 0 < laid < pieces.size and game.crew_ticks < cost(pieces[laid])
}

test "a road that stopped at the shore beside a village can be carried on to it" {
  var game = Game(3, has_foreman: false, roads: 0)
  pieces = game.survey([game.places[0], game.places[3]]).pieces
  last = pieces[pieces.size - 1]
  game.build(pieces[..pieces.size - 1])
  expect last.length() < 40
    and game.survey([last.from, game.places[3]]) == Survey { pieces: [last] }
}

test "wherever a road stops, a line from its end to a village completes it" (
  seed: u16,
  village: Village,
) {
  set_time_limit(5m)
  bare = Game(seed, has_foreman: false, roads: 0)
  pieces = bare.survey([bare.places[0], bare.places[village]]).pieces
  for k, next in pieces {
    var game = copy bare
    for piece in pieces[..k] { build_rested(edit game, [piece]) }
    for piece in game.survey([next.from, game.places[village]]).pieces {
      build_rested(edit game, [piece])
    }

    expect not tracing(game, village).is_empty()
  }
}

// ## No road is laid twice

test "drawing over a road lays nothing twice" {
  var game = Game(1, has_foreman: false, roads: 0)
  line = [game.places[0], game.places[nearest_village(game)]]
  game.build(game.survey(line).pieces)
  expect game.survey(line).is_empty()
}

test "a line that doubles back, or is drawn again from its other end, lays nothing twice" {
  var game = Game(1, has_foreman: false, roads: 0)
  (start, turn) = (vec2(10, 10), vec2(102, 10))
  expect game.survey([start, turn]).pieces.size == 2
  expect game.survey([start, turn, start]) == game.survey([start, turn])
  game.build(game.survey([start, turn]).pieces)
  expect game.survey([turn, start]).is_empty()
}

test "tracing the road to a village lays no second road on its ice" {
  game = Game(1, roads: 7)
  for village in roads.villages {
    line = tracing(game, village)
    expect line.size > 1
      and game.survey(line).is_empty()
      and game.survey(line.reversed()).is_empty()
  }
}

test "however lines are drawn, no road is laid along another" (seed: u16, strokes: [Stroke; 6]) {
  set_time_limit(5m)
  var game = Game(seed, has_foreman: false, roads: 7)
  for stroke in strokes {
    build_rested(edit game, game.survey(line_of(game, stroke)).pieces)
  }

  expect laid_twice(game).is_empty()
}

// A road that's just off the shore gets such slivers wherever another leaves it for the land.
test "a line between two slivers on a road follows that road" {
  var game = Game(1, has_foreman: false, roads: 0)
  (a, b, near_a, near_b) = (vec2(10, 10), vec2(56, 10), vec2(13, 12), vec2(53, 12))
  game.build([(a, b), (a, near_a), (b, near_b)].map(((from, to)) => Piece { from, to, current: 0 }))
  expect game.survey([near_a, each(b, near_b)]).is_empty()
}

test "a trace of a road that bends back to the shore isn't laid along another" {
  var game = Game(16, has_foreman: false, roads: 7)
  for stroke in [
    Stroke.scribble(0, [(0, 0), (0, 0), (0, -70)]),
    :scribble(0, [(0, 92), (0, 0), (0, 0)]),
    :scribble(100, [(-46, -2), (-9, 26), (46, -2)]),
    :trace(105, 0, 0),
  ] {
    build_rested(edit game, game.survey(line_of(game, stroke)).pieces)
  }

  expect laid_twice(game).is_empty()
}

test "a line that turns aside to a road's end doesn't lay that spur out and back" {
  var game = Game(2, day: 20)
  draw(edit game, [vec2(588, 438), vec2(512, 382)])
  expect tally(game).1 == 104
  draw(edit game, [vec2(496, 439), vec2(478, 283)])
  (fork, end) = (place_by(game, vec2(491, 394)), place_by(game, vec2(512, 382)))
  expect game.haulage.stretches.count(stretch => stretch.joins(fork, end)) == 1
  expect tally(game).1 == 96
}
