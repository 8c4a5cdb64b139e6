import shading { vec2 }

test "a road can be begun from the middle of a long stretch" {
  var game = Game(1, has_foreman: false, roads: 0)
  game.build([Piece { from: vec2(10, 10), to: vec2(80, 10), current: none }])
  expect game.place_within(vec2(44, 10), 30) == vec2(10, 10)
}

test "a road can be begun from any spot on another" (seed: u16) {
  set_time_limit(5m)
  game = Game(seed, has_foreman: false, roads: 7)
  for stretch in game.haulage.stretches {
    (from, to) = game.ends_of(stretch)
    for step in 0..=4 {
      expect game.place_within(from.mix(to, F32(step) / 4), 30) is not none
    }
  }
}
