import shading { Vec2, vec2 }
import test_tabs { css, open_tab, wait }
import ./game { Game }
import ./looking { Color, color_at, colors_around, game_shown, open_map, skip, spot_where }
import ./rules/roads { Stretch }
import ./terrain { Terrain }

with test_tabs

const country = Terrain(1)

fn still_lake() -> Vec2 {
  spot_where(at => country.height(at) < -0.2 and country.current(at) < 1)
}

fn swift_lake() -> Vec2 {
  spot_where(at => country.height(at) < -0.1 and country.current(at) > 6)
}

fn open_land() -> Vec2 {
  spot_where(at => country.height(at) > 0.1 and country.forest(at) == 0)
}

test "the land is snow, the lake is blue ice, and a current makes it dark" {
  set_time_limit(12m)
  tab = open_map("/")
  (land, still, swift) =
    (color_at(tab, open_land()), color_at(tab, still_lake()), color_at(tab, swift_lake()))
  expect land.r > 170 and land.b > 200
  expect still.b > 180 and still.r < still.b - 60
  expect swift.brightness() < still.brightness() - 40

  skip(tab, 9s)
  expect color_at(tab, open_land()).brightness() < land.brightness() - 60
}

test "there are trees, sheds and crates, and lamps are lit at night" {
  set_time_limit(12m)
  tab = open_map("/")
  depot = Game(1).sites[0].at
  woods = spot_where(at => country.forest(at) == 1 and country.height(at) > 0.1)
  expect colors_around(tab, woods, 12).any(color => color.r < 110 and color.g > color.r)
  expect color_at(tab, depot + vec2(-18, -22)).brightness() < 130
  fuel = color_at(tab, depot + vec2(-23, 36))
  expect fuel.r > fuel.g + 70

  skip(tab, 9s)
  (yard, wilds) = (color_at(tab, depot + vec2(-42, -24)), color_at(tab, open_land()))
  expect yard.r > wilds.r + 40
}

// The middle of the first long stretch that passes the test and has no truck to hide it, and a step
// to the side of it.
fn stretch_where(game: Game, is_wanted: fn(Stretch) -> Bool) -> (Vec2, Vec2) {
  legs = game.haulage.trips.filter_map(trip => trip.legs.first())
  clear = game.haulage.stretches.filter(it => not legs.any(leg => it.joins(leg.from, leg.to)))
  stretch =
    clear.first_where(it => it.ticks >= 7 and is_wanted(it)) else panic("there's no such stretch")
  (from, to) = game.ends_of(stretch)
  (from.mix(to, 0.5), (to - from).normalize_or_zero().perpendicular())
}

fn is_orange(color: Color) -> Bool { color.r > 170 and color.r > color.b + 90 }

test "roads are plowed over ice and land, and each truck is where its timetable says" {
  set_time_limit(12m)
  (early, tab, game) = (open_map("/"), open_map("/?day=12"), game_shown(1, day: 12))
  (lane, aside) = stretch_where(game, it => (it.strength() else 0) > 20_000)
  expect color_at(tab, lane).r < 90 and color_at(tab, lane + aside * 10).r > 150

  // This was still bare snow on the first morning.
  (track, _) = stretch_where(game, it => it.surface == :land and it.opens > 0)
  expect color_at(tab, track).r < color_at(early, track).r - 15

  for trip in game.haulage.trips {
    leg = trip.legs.first() else continue
    progress = F32(max(game.haulage.now - leg.leaves, 0)) / F32(leg.arrives - leg.leaves)
    (from, to) = (game.places[leg.from], game.places[leg.to])
    ahead = (to - from).normalize_or_zero()
    cab = from.mix(to, progress) + ahead * 12 + ahead.perpendicular() * 4.6
    expect colors_around(tab, cab, 4).any(is_orange)
  }
}

test "cracks are etched in the ice where trucks have strained it" {
  set_time_limit(12m)
  (early, late, game) =
    (open_map("/?winter=4"), open_map("/?winter=4&day=24"), game_shown(4, day: 24))

  // These lie well out on the bare ice, where there's no road.
  marks = game.cracks
    .filter(crack => crack.reach.length() > 60)
    .map(crack => crack.at)
    .filter(
      at => game.terrain.height(at) < -0.05 and game.places.all(place => (place - at).length() > 30)
    )
  etched = marks[..3].count(at => {
    (before, after) = (colors_around(early, at, 4), colors_around(late, at, 4))
    any k in 0..25 { after[k].r > before[k].r + 25 }
  })

  expect etched >= 1
}

fn contrast(colors: [Color]) -> Int {
  reds = colors.map(color => color.r)
  (reds.max() else 0) - (reds.min() else 0)
}

test "a crack that opens while the page is watched stays in the picture" {
  set_time_limit(12m)
  (tab, game) = (open_map("/?day=3"), game_shown(1, day: 5))
  fresh = game.cracks
    .filter(crack => crack.made > 2 * 144 + 70 and crack.reach.length() > 45)
    .map(crack => crack.at)
  smooth = fresh.filter(at => contrast(colors_around(tab, at, 4)) < 12)
  skip(tab, 36s)
  expect smooth.any(at => contrast(colors_around(tab, at, 4)) > 30)
}

test "in the thaw, one stretch is open water while another still stands" {
  set_time_limit(12m)
  (tab, game) = (open_map("/?day=35"), game_shown(1, day: 35))
  (gone, _) = stretch_where(game, it => it.strength() == 0)
  (standing, aside) = stretch_where(game, it => (it.strength() else 0) > 7000)
  expect color_at(tab, gone).r < 80 and color_at(tab, gone).b < 140
  expect color_at(tab, standing + aside * 10).r > 150
}

test "by the last day the land is green and the lake is open water" {
  set_time_limit(12m)
  tab = open_map("/?day=40")
  (land, lake) = (color_at(tab, open_land()), color_at(tab, still_lake()))
  expect land.g > land.r and land.g > land.b + 30
  expect lake.r < 70 and lake.b < 140
}

test "the picture comes back after the GPU is lost" {
  set_time_limit(12m)
  tab = open_map("/")
  tab.lose_gpu(missing_for: 1s)
  wait(3s)
  expect color_at(tab, still_lake()).b > 120
}

test "a browser with no GPU is told so" {
  tab = open_tab("/")
  wait(1s)
  expect tab.is_visible("This page needs WebGPU.")
}
