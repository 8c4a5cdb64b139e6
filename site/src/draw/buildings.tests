import ../sites { Site }

const hamlet = Site {
  name: "Hamlet",
  at: vec2(0, 0),
  order: Crates { fuel: 40, flour: 30, lumber: 20 },
}

// How many cabins there are, how many are lit, and how many are baking.
fn signs_of_life(delivered: Crates) -> (Int, Int, Int) {
  houses = cabins(hamlet, delivered, List.filled(20, hamlet.at))
  (houses.size, houses.count(house => house.is_lit), houses.count(house => house.is_baking))
}

test "lumber builds cabins, fuel lights them, and flour sets them smoking" {
  expect signs_of_life(Crates {}) == (3, 1, 0)
  expect signs_of_life(Crates { lumber: 10 }) == (6, 1, 0)
  expect signs_of_life(Crates { fuel: 40 }) == (3, 3, 0)
  expect signs_of_life(hamlet.order) == (9, 9, 9)
}
