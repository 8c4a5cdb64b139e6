import test_tabs { css, wait }
import ../game { cost }
import ../looking { color_at, game_shown, open_map, point_at, skip }

with test_tabs

test "a drag from the depot shows a draft, which is then plowed into a road" {
  set_time_limit(12m)
  (tab, depot) = (open_map("/"), game_shown(1).places[0])
  (middle, end) = (depot + vec2(0, -130), depot + vec2(0, -230))
  before = color_at(tab, middle)
  point_at(tab, depot)
  tab.pointer_down()
  point_at(tab, middle)
  point_at(tab, end)
  wait(250ms)
  expect tab.texts(css(".hint")) == ["12 km, for 20 hours of the crew's work"]
  drafted = color_at(tab, middle)
  expect drafted.r > drafted.b + 60

  tab.pointer_up()
  expect tab.count(css(".hint")) == 0 and tab.texts(css(".crew")) == ["Crew: 70 hours"]
  skip(tab, 18s)
  expect color_at(tab, middle).r < 90 and color_at(tab, middle).g < before.g - 40
}

test "a road that's too long for the crew says so, and a drag elsewhere moves the map" {
  set_time_limit(12m)
  (tab, depot) = (open_map("/"), game_shown(1).places[0])
  tab.set_gpu_drawing(false)
  point_at(tab, depot)
  tab.pointer_down()
  for corner in [vec2(20, 800), vec2(20, 20), vec2(700, 20)] { point_at(tab, corner) }
  tab.pointer_up()
  expect tab.has_text(css(".toast"), "The crew ran out of hours")

  (spot, pull) = (vec2(1100, 400), vec2(200, 0))
  skip(tab, 0s)
  before = color_at(tab, spot)
  expect (color_at(tab, spot + pull).r - before.r).abs() > 40
  point_at(tab, spot)
  tab.pointer_down()
  point_at(tab, spot + pull)
  tab.pointer_up()
  wait(250ms)
  expect (color_at(tab, spot + pull).r - before.r).abs() < 15
}

test "a line that ends beside a road is drawn on to meet it" {
  set_time_limit(12m)
  (tab, game) = (open_map("/", is_drawn: false), game_shown(1))
  tab.click("Pause")
  stretch = game.haulage.stretches[8]
  (from, to) = game.ends_of(stretch)
  beside = to + (to - from).normalize_or_zero().perpendicular() * 27
  point_at(tab, game.places[0])
  tab.pointer_down()
  point_at(tab, beside)
  tab.pointer_up()

  (joined, loose) = ([game.places[0], beside, to], [game.places[0], beside])
  hours_left =
    [joined.list(), loose.list()].map(line => (game.crew_ticks - game.survey(line).sum(cost)) / 6)
  expect hours_left[0] != hours_left[1]
  expect tab.texts(css(".crew")) == ["Crew: {hours_left[0]} hours"]
}
