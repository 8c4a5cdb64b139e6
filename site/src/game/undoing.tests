import shading { vec2 }
import ../landmarks { farther_north, first_depot, long_road, marten_cove, north_road }

fn undo(edit game: Game) -> Bool { game.undo_road() is not none }

test "each undo takes back one line's road, and gives back its hours" {
  var game = Game(1)
  expect not undo(edit game) and game == Game(1) and tally(game) == (43, 88)
  draw(edit game, north_road)
  expect tally(game) == (48, 71)
  draw(edit game, farther_north)
  expect tally(game) == (51, 57)
  expect undo(edit game) and tally(game) == (48, 71)
  expect undo(edit game) and tally(game) == (43, 88)
  expect not undo(edit game) and game == Game(1)
}

test "the hours spent flooding an undone road are lost, and so is the new ice" {
  var game = Game(1)
  draw(edit game, north_road)
  unflooded = copy game.haulage.stretches
  game.flood(46)
  expect tally(game) == (48, 61) and game.haulage.stretches != unflooded
  expect undo(edit game) and tally(game) == (43, 78)
  draw(edit game, north_road)
  expect tally(game) == (48, 61) and game.haulage.stretches == unflooded
}

test "a road that stopped short gives back just what it took, and an empty line doesn't count" {
  var game = Game(1)
  expect game.survey(long_road).pieces.sum(cost).ceil_div(ticks_per_hour) == 108
  for _ in 0..2 {
    draw(edit game, long_road)
    expect tally(game) == (43 + 21, 0)
  }

  expect undo(edit game) and tally(game) == (43, 88) and not undo(edit game)
}

test "a road can be undone for 48 hours to the tick, and the crew keeps no more than 120" {
  var game = Game(1)
  game.has_foreman = false
  draw(edit game, north_road)
  draw(edit game, farther_north)
  run(edit game, 48 * ticks_per_hour)
  expect tally(game) == (51, 105)
  if each(true, false) {
    expect undo(edit game) and tally(game) == (48, 119)
    expect undo(edit game) and tally(game) == (43, 120) and game.crew_ticks == most_crew_ticks
  } else {
    game.tick()
    expect not undo(edit game) and tally(game) == (51, 105)
  }
}

test "each road has its own 48 hours" {
  var game = Game(1, has_foreman: false)
  draw(edit game, north_road)
  stretches = game.haulage.stretches.size
  run(edit game, ticks_per_day)
  draw(edit game, farther_north)
  run(edit game, ticks_per_day + 1)
  expect undo(edit game) and not undo(edit game) and game.haulage.stretches.size == stretches
}

test "a road stays while a truck needs it, and can be undone once that's back across" {
  var game = Game(1, has_foreman: false, roads: 0)
  village = nearest_village(game)
  pieces = game.survey([game.places[0], game.places[village]]).pieces
  last = pieces.size - 1
  game.build(pieces[..last])
  run(edit game, 2 * ticks_per_day)
  draw(edit game, [game.places[0], game.places[0] + vec2(-60, 0)])
  game.draw_road(pieces[last..])
  while game.haulage.all_aboard().count() == 0 { game.tick() }
  game.set_resting(game.haulage.stretches.size - 1, true)

  // Only the player's road leads into the village, and out again.
  while game.haulage.trips.any(trip => trip.legs.any(leg => leg.from == village)) {
    before = copy game
    expect game.recent_road() is not none and not undo(edit game) and game == before
    game.tick()
  }

  delivered = game.haulage.delivered_to(village)
  expect game.haulage.trips.any(trip => not trip.is_parked())
  expect undo(edit game) and undo(edit game) and game.haulage.stretches.size == last
  run(edit game, ticks_per_day)
  expect delivered.count() > 0 and game.haulage.all_delivered() == delivered
  expect game.haulage.trips.all(trip => trip.is_parked())
}

// ## The foreman's roads

// Each stretch with where it lies, which doesn't depend on how anything is numbered.
fn roads_of(game: Game) -> List<(Vec2, Vec2, Surface, Size, Bool)> {
  game.haulage.stretches.map(it => {
    (game.places[it.from], game.places[it.to], it.surface, it.opens, it.is_resting)
  })
}

test "undoing a line that followed the foreman's roads leaves them, and his winter, as they were" {
  var game = Game(1)
  draw(edit game, [first_depot, marten_cove])
  expect tally(game) == (43 + 11, 47)
  expect undo(edit game) and game == Game(1)
  while not game.haulage.is_over() { game.tick() }
  expect game.score() == Score { hard_nights: 17, crates: 518 }
}

test "a road that the foreman began from an undone one stays, and he joins it up again" {
  var game = Game(1, has_foreman: false, roads: 0)
  village = nearest_village(game)
  game.draw_road(game.survey([game.places[0], game.places[village]]).pieces[..3])
  game.has_foreman = true
  while game.haulage.stretches.size == 3 { game.tick() }
  his = roads_of(game)[3..].list()
  expect game.haulage.stretches[3].from == game.haulage.stretches[2].to

  expect undo(edit game) and roads_of(game) == his and tracing(game, village).is_empty()
  expect not undo(edit game)
  run(edit game, 4 * ticks_per_day)
  expect game.haulage.delivered_to(village).count() > 0 and laid_twice(game).is_empty()
}

test "wherever an undo cuts the foreman's road off, he goes on to reach every village" (seed: u16) {
  set_time_limit(5m)
  var game = Game(seed)
  while game.crew_ticks < most_crew_ticks - ticks_between_jobs { game.tick() }

  // The player lays the first piece of the road that he was about to.
  var plan = copy game
  foreman.build_next_road(edit plan)
  game.draw_road([piece_of(plan, plan.haulage.stretches[game.haulage.stretches.size])])
  laid = game.haulage.stretches.size
  while game.haulage.stretches.size == laid { game.tick() }
  expect undo(edit game)

  while not game.haulage.is_over() { game.tick() }
  expect roads.villages.all(village => not tracing(game, village).is_empty())
  expect laid_twice(game).is_empty()
}

test "trucks on a later road of the foreman's drive on as if there had been no undo" {
  var kept = Game(1, day: 2, roads: 0)
  while kept.crew_ticks < most_crew_ticks - 1 { kept.tick() }
  own = kept.haulage.stretches.size
  kept.draw_road([Piece { from: vec2(10, 10), to: vec2(16, 10), current: 0 }])
  while kept.haulage.trips.all(trip => trip.legs.all(leg => leg.stretch < own)) { kept.tick() }

  var undone = copy kept
  expect undo(edit undone) and undone.haulage.trips != kept.haulage.trips
  (kept.has_foreman, undone.has_foreman) = (false, false)
  run(edit kept, 3 * ticks_per_day)
  run(edit undone, 3 * ticks_per_day)
  expect roads_of(undone) == roads_of(kept)[..own].list() + roads_of(kept)[own + 1..]
  expect undone.score() == kept.score()
}

// ## Any moves

test "roads that are laid and undone in one pause leave no trace" (
  seed: u16,
  earlier: [Move; 6],
  strokes: [Stroke; 3],
) {
  set_time_limit(5m)
  var game = Game(seed)
  for move in earlier { play(edit game, move) }
  var history = List<Game>()
  for stroke in strokes {
    before = copy game
    draw(edit game, line_of(game, stroke))
    if game.haulage.stretches.size > before.haulage.stretches.size { history.push(before) }
  }

  for before in history.reversed() { expect undo(edit game) and game == before }
}

test "an undo keeps whatever else the player did in the pause" {
  var plain = Game(1), slipped = Game(1)
  draw(edit slipped, north_road)
  slipped.set_resting(45, true)
  for move in [Move.flood(8), :rest(30), :favor(2), :least_load(5)] {
    play(edit plain, move)
    play(edit slipped, move)
  }

  expect tally(plain) == (43, 78) and undo(edit slipped) and slipped == plain
}

// The player's roads are short, and the waits too, so that the foreman often builds in between.
type ShortMove = Move where it is :draw_near(..) | :draw_between(..) | :wait_ticks(_) | :undo

// A plain model of a road, which knows its stretches by their ends.
data Remembered { ends: List<(Place, Place)>, cost: Int, laid_at: Int }

fn draw_and_remember(edit game: Game, edit roads: List<Remembered>, move: Move) {
  (known, had) = (game.haulage.stretches.size, game.crew_ticks)
  play(edit game, move)
  ends = game.haulage.stretches[known..].map(it => (it.from, it.to))
  if ends.is_empty() { return }
  roads.push(Remembered { ends, cost: had - game.crew_ticks, laid_at: game.haulage.now })
}

fn undo_as_remembered(edit game: Game, edit remembered: List<Remembered>) {
  before = copy game
  is_undone = undo(edit game)
  road = remembered.last() else Remembered { ends: [], cost: 0, laid_at: -1000 }
  is_needed = before.haulage.trips.any(trip => {
    trip.legs.any(leg => road.ends.has((leg.from, leg.to)) or road.ends.has((leg.to, leg.from)))
  })

  expect is_undone == (before.haulage.now <= road.laid_at + 288 and not is_needed)
  if not is_undone {
    expect game == before
    return
  }

  expect game.haulage.stretches
    == before.haulage.stretches.filter(it => not road.ends.has((it.from, it.to)))
  expect game.haulage.stretches.all(it => game.ends_of(it) == before.ends_of(it))
  expect game.crew_ticks == min(before.crew_ticks + road.cost, 720) and game.cracks == before.cracks
  _ = remembered.pop()
}

test "undo matches a plain model, whatever the trucks and the foreman do meanwhile" (
  seed: u16,
  moves: [ShortMove; 16],
) {
  set_time_limit(5m)
  var game = Game(seed, day: 2), remembered = List<Remembered>()
  for move in moves {
    match move {
      :wait_ticks(_) => play(edit game, move)
      :undo => undo_as_remembered(edit game, edit remembered)
      else => draw_and_remember(edit game, edit remembered, move)
    }
  }

  while not game.haulage.is_over() { game.tick() }
  expect misjudged(game).is_empty() and laid_twice(game).is_empty()
}
