import shading { vec2 }
import test_tabs { becomes_true, css, open_tab, wait }
import ../landmarks {
  farther_north, first_depot, long_road, marten_cove, north_road, on_a_land_road, road_by_land,
}
import ../looking { crew_has, lay, lay_by_keys, open_map, tap }

with test_tabs

test "a day takes 18 seconds, or a quarter of that, and stands still for a pause or the help" {
  set_time_limit(12m)
  tab = open_map("/", is_drawn: false)
  wait(18s)
  expect tab.texts(css(".almanac strong")) == ["Day 2"]
  tab.click("Fast forward")
  wait(9s)
  expect tab.texts(css(".almanac strong")) == ["Day 4"]

  tab.click("How to play")
  wait(5s)
  tab.click("Back to the ice")
  tab.press("p")
  wait(18s)
  expect tab.texts(css(".almanac strong")) == ["Day 4"]
  expect tab.attribute("Pause", "aria-pressed") == "true"
}

test "F and P each change the pace, and a second press goes back to Play" {
  tab = open_tab("/")
  tab.click("Play")
  for (key, pace) in [
    ("f", "Fast forward"), ("f", "Play"), ("f", "Fast forward"), ("p", "Pause"), ("p", "Play"),
  ] {
    tab.press(key)
    expect tab.attribute(css(".segmented [aria-pressed=true]"), "aria-label") == pace
  }
}

test "the hint to draw a road shows until the end of day 5" {
  expect open_tab("/?day=5").texts(css(".hint"))
    == ["Drag from the depot or from any road to lay a new one."]
  expect open_tab("/?day=6").count(css(".hint")) == 0
}

test "the least load holds trucks back, and without the foreman the crew's hours are kept" {
  set_time_limit(12m)
  tab = open_map("/", is_drawn: false)
  tab.click("Foreman")
  tab.type("Least load", "12")
  expect tab.is_visible("Wait for 12 crates")
  tab.click("Fast forward")
  wait(18s)
  expect tab.has_text(css(".news"), "No road was found that will bear 12 crates")
  expect crew_has(tab, 120)
}

test "every control is inside the toolbar, and that's inside the window and clear of the hint" {
  set_time_limit(2m)
  (tab, width) = (open_tab("/"), each(390, 761))
  tab.resize(width, 800)
  (bar, hint) = (tab.bounding_box(css(".toolbar")), tab.bounding_box(css(".hint")))
  expect bar.x >= 0.0 and bar.x + bar.width <= F64(width) and bar.y >= hint.y + hint.height

  var edge = bar.x
  for label in ["Pause", "Fast forward", "Foreman", "Undo road", "New winter", "How to play"] {
    box = tab.bounding_box(label)
    expect box.x >= edge
    edge = box.x + box.width
  }

  expect edge <= bar.x + bar.width
}

// ## Undoing

test "the button undoes one road at a time, and what's undone can't be tapped or built from" {
  set_time_limit(12m)
  tab = open_map("/", is_drawn: false, is_paused: true)
  tab.press("u")
  expect tab.is_disabled("Undo road") and crew_has(tab, 88)
  lay(tab, north_road)
  expect crew_has(tab, 71)
  lay(tab, farther_north)
  expect crew_has(tab, 57)
  tab.click("Undo road")
  expect crew_has(tab, 71)
  tap(tab, north_road[1])
  expect tab.count(css(".stretch")) == 1
  tab.click("Undo road")
  expect crew_has(tab, 88) and tab.is_disabled("Undo road")

  tap(tab, north_road[1])
  expect tab.count(css(".stretch")) == 0
  depot = tab.bounding_box(css(".depot"))
  lay(tab, farther_north)
  expect crew_has(tab, 88) and tab.bounding_box(css(".depot")).y < depot.y - 50.0
}

test "U closes the road's card, and the hours spent flooding it are lost" {
  set_time_limit(12m)
  tab = open_map("/", is_drawn: false, is_paused: true)
  lay(tab, north_road)
  tap(tab, vec2(190, 670))
  unflooded = tab.texts(css(".stretch strong"))
  tab.click("Flood")
  expect crew_has(tab, 61) and tab.texts(css(".stretch strong")) != unflooded
  tab.press("u")
  expect tab.count(css(".stretch")) == 0 and crew_has(tab, 78)

  lay(tab, north_road)
  expect tab.count(css(".stretch")) == 0 and crew_has(tab, 61)
  tap(tab, vec2(190, 670))
  expect tab.texts(css(".stretch strong")) == unflooded
}

test "a line that laid nothing doesn't count" {
  set_time_limit(12m)
  tab = open_map("/", is_drawn: false, is_paused: true)
  for _ in 0..2 {
    lay(tab, long_road)
    expect crew_has(tab, 0)
  }

  tab.press("u")
  expect crew_has(tab, 88) and tab.is_disabled("Undo road")
}

test "a player who undoes the only road that they drew matches the foreman" {
  set_time_limit(48m)
  tab = open_map("/", is_drawn: false, is_paused: true)
  lay(tab, [first_depot, marten_cove])
  expect crew_has(tab, 47)
  tab.click("Undo road")
  tab.click("Fast forward")
  wait(180s)
  expect tab.texts(css(".report > p")) == [
    "You matched the foreman. The villages had 17 hard nights, the same as when he works alone. 518 of 788 crates got through, the same as he delivers.",
  ]
}

test "the button works while the game runs, until the tick after the 48th hour" {
  set_time_limit(12m)
  tab = open_map("/", is_drawn: false, is_paused: true)
  tab.click("Foreman")
  lay(tab, north_road)
  lay(tab, farther_north)
  tab.click("Play")
  wait(36s)
  expect tab.texts(css(".almanac strong")) == ["Day 3"] and crew_has(tab, 105)
  if each(true, false) {
    tab.click("Undo road")
    expect crew_has(tab, 119)
    tab.click("Undo road")
    expect crew_has(tab, 120)
  } else {
    expect not tab.is_disabled("Undo road")
    tab.set_frame_rate(8)
    expect becomes_true(250ms, () => tab.is_disabled("Undo road"))
    tab.press("u")
    tap(tab, farther_north[1])
    expect crew_has(tab, 105) and tab.count(css(".stretch")) == 1
  }
}

test "while a truck needs the road, the button is disabled and says why, and U does nothing" {
  set_time_limit(12m)
  tab = open_map("/", is_drawn: false, is_paused: true)
  lay(tab, [first_depot, marten_cove])
  expect tab.attribute("Undo road", "data-tip") == "Undo road"
  tab.click("Fast forward")
  expect becomes_true(8s, () => tab.is_disabled("Undo road"))
  expect tab.attribute("Undo road", "data-tip") == "A truck still needs your last road."
  hours = tab.texts(css(".crew"))
  tab.press("u")
  expect tab.texts(css(".crew")) == hours
}

test "a new winter has nothing to undo, and U works from the map" {
  tab = open_tab("/")
  lay_by_keys(tab, "up", 10)
  expect crew_has(tab, 71) and not tab.is_disabled("Undo road")
  tab.click("New winter")
  tab.click("Leave")
  expect tab.is_disabled("Undo road")

  hours = tab.texts(css(".crew"))
  lay_by_keys(tab, "up", 10)
  expect tab.texts(css(".crew")) != hours
  tab.press("u")
  expect tab.texts(css(".crew")) == hours and tab.is_focused(css("canvas"))
}

test "holding U down undoes just one road" {
  tab = open_tab("/")
  lay_by_keys(tab, "up", 10)
  lay_by_keys(tab, "up", 5)
  tab.key_down("u")
  tab.key_repeat("u")
  tab.key_up("u")
  expect crew_has(tab, 71)
}

test "undoing, picking and resting still work once the winter is over" {
  set_time_limit(12m)
  tab = open_map("/?winter=1&day=40", is_drawn: false, is_paused: true)
  lay(tab, road_by_land)
  expect crew_has(tab, 81)
  tab.click("Fast forward")
  wait(3s)
  tab.click("Look around")
  expect crew_has(tab, 95) and not tab.is_disabled("Undo road")
  tab.press("u")
  expect crew_has(tab, 120) and tab.is_disabled("Undo road")

  tap(tab, on_a_land_road)
  tab.click("Rest")
  expect tab.is_visible("Reopen")
}
