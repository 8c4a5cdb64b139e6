import test_tabs
import ../looking { color_at, colors_around, game_shown, open_map }
import ../sites { Site }

const hamlet = Site {
  name: "Hamlet",
  at: vec2(0, 0),
  order: Crates { fuel: 40, flour: 30, lumber: 20 },
}

// How many cabins there are, how many are lit, and how many are baking.
fn signs_of_life(stock: Crates) -> (Int, Int, Int) {
  houses = cabins(hamlet, stock, List.filled(20, hamlet.at))
  (houses.size, houses.count(house => house.is_lit), houses.count(house => house.is_baking))
}

test "lumber builds cabins, fuel lights them, and flour sets them smoking" {
  expect signs_of_life(Crates {}) == (3, 0, 0)
  expect signs_of_life(Crates { lumber: 10 }) == (6, 0, 0)
  expect signs_of_life(Crates { fuel: each(1, 40) }) == (3, 3, 0)
  expect signs_of_life(Crates { flour: 1 }) == (3, 0, 3)
  expect signs_of_life(hamlet.order) == (9, 9, 9)
}

fn cabins_of(game: Game, village: Village) -> List<Building> {
  of_game(game).filter(building => (building.foot - game.places[village]).length() < 62)
}

test "a village that's sent nothing goes dark on day 8, and its ovens stop on day 9" {
  (day, is_lit, is_baking) =
    each((1, true, true), (7, true, true), (8, false, true), (9, false, false))
  houses = cabins_of(Game(1, day: day, has_foreman: false, roads: 0), 1)
  expect houses.size == 3
  expect houses.all(house => house.is_lit == is_lit and house.is_baking == is_baking)
}

// Old Tamarack runs out of fuel on day 7, and Owl Narrows has plenty.
test "in the picture, windows shine where there's fuel, and are dark where there's none"
    with test_tabs {
  set_time_limit(12m)
  (tab, game) = (open_map("/?day=8"), game_shown(1, day: 8))
  for (village, has_fuel) in [(1, false), (4, true)] {
    houses = cabins_of(game, village)
    expect houses.size == 3 and (game.haulage.in_store(village).fuel > 0) == has_fuel
    for house in houses {
      pane = color_at(tab, house.foot + vec2(-0.17, -0.24) * house.size)

      // A neighbor's smoke can turn a dark pane gray.
      expect if has_fuel {
        pane.r > 240 and pane.r > pane.b + 60
      } else {
        pane.r < min(pane.b, 120)
      }
    }
  }
}

test "every cabin is drawn, and smoke rises from those that bake" with test_tabs {
  set_time_limit(12m)
  (tab, game) = (open_map("/?winter=3&day=40"), game_shown(3, day: 40))
  houses = of_game(game).filter(building => building.kind == :cabin)
  red = houses.filter(house => house.paint == paints[0])
  expect houses.size > 40
  for house in red {
    wall = colors_around(tab, house.foot + vec2(0, -4), 5)
    expect wall.any(color => color.r > color.g + 40)
  }

  // Smoke is gray, and so is bluer than the spring grass behind it.
  depot_shed = houses.max_by(house => house.size.x.to_int_clamped()) else panic("there are sheds")
  expect color_at(tab, depot_shed.chimney() + vec2(1, -6)).b
    > color_at(tab, depot_shed.chimney() + vec2(-16, -6)).b + 20
}
