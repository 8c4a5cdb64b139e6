import test_tabs
import ../looking { Color, colors_around, game_shown, open_map }
import ../rules/weather { Day }

with test_tabs

// The colors around a peg of the first plowed stretch whose strength is in this range.
fn peg_colors(day: Day, least_tonnes: F32, most_tonnes: F32) -> List<Color> {
  (tab, game) = (open_map("/?day={day}"), game_shown(1, day: day))
  road = game.haulage.stretches
      .map(stretch => Roadway(game, stretch, F32(game.haulage.now)))
      .last_where(it => it.is_ice and it.plowed == 1 and least_tonnes < it.tonnes < most_tonnes)
    else panic("there's no such stretch")
  aside = (road.to - road.from).normalize_or_zero().perpendicular()
  colors_around(tab, road.from.mix(road.to, 0.4) + aside * lane_radius, 3)
}

test "strong ice has green pegs" {
  set_time_limit(12m)
  expect peg_colors(20, 20, 30).any(color => color.g > color.r + 60 and color.g > color.b + 15)
}

test "weak ice has red pegs" {
  set_time_limit(12m)
  expect peg_colors(35, 5, 8).any(color => color.r > color.g + 70)
}
