import test_tabs
import ../game { Game }
import ../looking { color_at, colors_around, game_shown, open_map, skip, spot_where }

with test_tabs

fn scene_of(game: Game) -> Scene {
  view = shading.Camera2d { top_left: Vec2.zero(), size: vec2(1600, 1000) }
  Scene(game, F32(game.haulage.now), 0.5, view, 960)
}

test "the aurora turns the snow green on a bitter night" {
  set_time_limit(12m)
  (tab, game) = (open_map("/?day=12"), game_shown(1, day: 12))
  later = Scene { ..scene_of(game), seconds: 9.75 }
  under_hem = spot_where(at => {
    game.terrain.height(at) > 0.1 and game.terrain.forest(at) == 0 and aurora(at, later).g > 0.48
  })

  expect color_at(tab, under_hem).g <= color_at(tab, under_hem).b
  skip(tab, 9s)
  expect color_at(tab, under_hem).g > max(color_at(tab, under_hem).b + 15, 150)
}

test "snow falls in a spell of it" {
  set_time_limit(12m)
  (tab, scene) = (open_map("/?day=17"), scene_of(game_shown(1, day: 17)))
  expect scene.snowfall > 0.9

  // Flakes show best against the dark ice over a current.
  terrain = Game(1).terrain
  spots = List
    .filled_by(flake_count, k => Flake.new(k))
    .filter(flake => 0.6 < flake.size < 0.8)
    .map(flake => flake.at(scene))
    .filter(at => terrain.height(at) < -0.05 and terrain.current(at) > 5)
  expect spots.size > 0 and spots.all(at => color_at(tab, at).r > 110)
}

test "geese come in spring, and not before" {
  set_time_limit(12m)
  (tab, game) = (open_map("/?day=40"), game_shown(1, day: 40))
  expect geese(scene_of(Game(1))).is_empty()
  over_water = geese(scene_of(game)).filter(goose => game.terrain.height(goose.at) < -0.05)
  expect colors_around(tab, over_water[0].at, 2).any(color => color.r > 170)

  // They fly on after the winter has ended.
  skip(tab, 14s)
  later = geese(Scene { ..scene_of(game), seconds: 14.75 })
  still_flying = later.filter(goose => game.terrain.height(goose.at) < -0.05)
  expect colors_around(tab, still_flying[0].at, 2).any(color => color.r > 150)
}
