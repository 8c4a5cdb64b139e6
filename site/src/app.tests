import shading { Vec2, vec2 }
import test_tabs { css, open_tab, wait }
import ./game { Game }
import ./looking { color_at, colors_around, open_map, skip, spot_where }
import ./terrain { Terrain }

with test_tabs

const country = Terrain(1)

fn still_lake() -> Vec2 {
  spot_where(at => country.height(at) < -0.2 and country.current(at) < 1)
}

fn swift_lake() -> Vec2 {
  spot_where(at => country.height(at) < -0.1 and country.current(at) > 6)
}

fn open_land() -> Vec2 {
  spot_where(at => country.height(at) > 0.1 and country.forest(at) == 0)
}

test "the land is snow, the lake is blue ice, and a current makes it dark" {
  set_time_limit(3m)
  tab = open_map("/")
  (land, still, swift) =
    (color_at(tab, open_land()), color_at(tab, still_lake()), color_at(tab, swift_lake()))
  expect land.r > 170 and land.b > 200
  expect still.b > 180 and still.r < still.b - 60
  expect swift.brightness() < still.brightness() - 40

  skip(tab, 9s)
  expect color_at(tab, open_land()).brightness() < land.brightness() - 60
}

test "there are trees, sheds and crates, and lamps are lit at night" {
  set_time_limit(3m)
  tab = open_map("/")
  depot = Game(1).sites[0].at
  woods = spot_where(at => country.forest(at) == 1 and country.height(at) > 0.1)
  expect colors_around(tab, woods, 12).any(color => color.r < 110 and color.g > color.r)
  expect color_at(tab, depot + vec2(-18, -22)).brightness() < 130
  fuel = color_at(tab, depot + vec2(-23, 36))
  expect fuel.r > fuel.g + 70

  skip(tab, 9s)
  (yard, wilds) = (color_at(tab, depot + vec2(-42, -24)), color_at(tab, open_land()))
  expect yard.r > wilds.r + 40
}

test "by the last day the land is green and the lake is open water" {
  set_time_limit(3m)
  tab = open_map("/?day=40")
  (land, lake) = (color_at(tab, open_land()), color_at(tab, still_lake()))
  expect land.g > land.r and land.g > land.b + 30
  expect lake.r < 70 and lake.b < 140
}

test "the picture comes back after the GPU is lost" {
  set_time_limit(3m)
  tab = open_map("/")
  tab.lose_gpu(missing_for: 1s)
  wait(3s)
  expect color_at(tab, still_lake()).b > 120
}

test "a browser with no GPU is told so" {
  tab = open_tab("/")
  wait(1s)
  expect tab.is_visible("This page needs WebGPU.")
}
