import test_tabs
import ../looking { color_at, colors_around, game_shown, open_map }
import ../sites { Site }

const hamlet = Site {
  name: "Hamlet",
  at: vec2(0, 0),
  order: Crates { fuel: 40, flour: 30, lumber: 20 },
}

// How many cabins there are, how many are lit, and how many are baking.
fn signs_of_life(delivered: Crates) -> (Int, Int, Int) {
  houses = cabins(hamlet, delivered, List.filled(20, hamlet.at))
  (houses.size, houses.count(house => house.is_lit), houses.count(house => house.is_baking))
}

test "lumber builds cabins, fuel lights them, and flour sets them smoking" {
  expect signs_of_life(Crates {}) == (3, 1, 0)
  expect signs_of_life(Crates { lumber: 10 }) == (6, 1, 0)
  expect signs_of_life(Crates { fuel: 40 }) == (3, 3, 0)
  expect signs_of_life(hamlet.order) == (9, 9, 9)
}

test "every cabin is drawn, and smoke rises from those that bake" with test_tabs {
  set_time_limit(12m)
  (tab, game) = (open_map("/?winter=3&day=40"), game_shown(3, day: 40))
  houses = of_game(game).filter(building => building.kind == :cabin)
  red = houses.filter(house => house.paint == paints[0])
  expect houses.size > 40
  for house in red {
    wall = colors_around(tab, house.foot + vec2(0, -4), 5)
    expect wall.any(color => color.r > color.g + 40)
  }

  // Smoke is gray, and so is bluer than the spring grass behind it.
  depot_shed = houses.max_by(house => house.size.x.to_int_clamped()) else panic("there are sheds")
  expect color_at(tab, depot_shed.chimney() + vec2(1, -6)).b
    > color_at(tab, depot_shed.chimney() + vec2(-16, -6)).b + 20
}
