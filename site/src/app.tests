import shading { Vec2 }
import test_tabs { css, open_tab, wait }
import ./looking { color_at, open_map, skip, spot_where }
import ./terrain { Terrain }

with test_tabs

const country = Terrain(1)

fn still_lake() -> Vec2 {
  spot_where(at => country.height(at) < -0.2 and country.current(at) < 1)
}

fn swift_lake() -> Vec2 {
  spot_where(at => country.height(at) < -0.1 and country.current(at) > 6)
}

fn open_land() -> Vec2 {
  spot_where(at => country.height(at) > 0.1 and country.forest(at) == 0)
}

test "the land is snow, the lake is blue ice, and a current makes it dark" {
  set_time_limit(3m)
  tab = open_map("/")
  (land, still, swift) =
    (color_at(tab, open_land()), color_at(tab, still_lake()), color_at(tab, swift_lake()))
  expect land.r > 170 and land.b > 200
  expect still.b > 180 and still.r < still.b - 60
  expect swift.brightness() < still.brightness() - 40

  skip(tab, 9s)
  expect color_at(tab, open_land()).brightness() < land.brightness() - 60
}

test "by the last day the land is green and the lake is open water" {
  set_time_limit(3m)
  tab = open_map("/?day=40")
  (land, lake) = (color_at(tab, open_land()), color_at(tab, still_lake()))
  expect land.g > land.r and land.g > land.b + 30
  expect lake.r < 70 and lake.b < 140
}

test "the picture comes back after the GPU is lost" {
  set_time_limit(3m)
  tab = open_map("/")
  tab.lose_gpu(missing_for: 1s)
  wait(3s)
  expect color_at(tab, still_lake()).b > 120
}

test "a browser with no GPU is told so" {
  tab = open_tab("/")
  wait(1s)
  expect tab.is_visible("This page needs WebGPU.")
}
