import shading { vec2 }
import test_tabs { css, wait }
import ../landmarks { far_from_roads, north_road, on_a_land_road }
import ../looking { color_at, crew_has, game_shown, lay, open_map, tap }

with test_tabs

test "a stretch that's tapped tells its strength, and can be flooded and rested" {
  set_time_limit(12m)
  (tab, game) = (open_map("/", is_drawn: false), game_shown(1))
  tab.click("Pause")
  id = game.haulage.stretches.find_where(it => it.strength() is not none and it.ticks >= 7) else 0
  (from, to) = game.ends_of(game.haulage.stretches[id])
  strength = game.haulage.stretches[id].strength() else 0
  wear = booked_wear(game.haulage.trips, id)

  tap(tab, from.mix(to, 0.5))
  expect tab.is_visible("This ice bears {tonnes(strength)}")
  expect wear > 0 and tab.has_text(css(".stretch p"), "will take {wear.with_commas()} kg.")
  tab.click("Flood")
  expect tab.is_visible("This ice bears {tonnes(strength + 2000)}")
  expect crew_has(tab, game.crew_ticks / 6 - 10)

  tab.click("Rest")
  tab.set_gpu_drawing(true)
  wait(250ms)
  barrier = color_at(tab, from.mix(to, 0.5))
  expect tab.is_visible("Reopen") and barrier.r > 200 and barrier.b < 100
  tap(tab, far_from_roads)
  expect tab.count(css(".stretch")) == 0

  // A new winter has other stretches, so the card goes.
  tab.set_gpu_drawing(false)
  tap(tab, from.mix(to, 0.5))
  tab.click("New winter")
  tab.click("Leave")
  wait(500ms)
  expect tab.count(css(".stretch")) == 0 and tab.address() == "/?winter=2"
}

// The foreman lays his road through (713, 753) after the player's, and the other before it.
test "the card of a stretch that an undo leaves stays with that stretch" {
  set_time_limit(12m)
  tab = open_map("/?day=2", is_drawn: false, is_paused: true)
  lay(tab, north_road)
  tab.click("Fast forward")
  wait(6s)
  tab.click("Pause")
  tap(tab, each(vec2(713, 753), vec2(600, 800)))
  tab.click("Rest")
  facts = tab.texts(css(".facts"))

  tab.click("Undo road")
  expect tab.is_disabled("Undo road")
  expect tab.texts(css(".facts")) == facts and tab.is_visible("Reopen")
}

test "a card tells land, open water and ice apart, and Close shuts it" {
  set_time_limit(12m)
  tab = open_map("/?winter=1&day=35", is_drawn: false, is_paused: true)
  for (at, title, facts) in [
    (on_a_land_road, "Land road", "Slow, but it bears any load, and outlasts the thaw."),
    (vec2(379, 755), "Open water", "The thaw has taken this stretch."),
    (vec2(471, 761), "This ice bears 6.4 t", "Still water. Booked trips will take 0 kg."),
    (vec2(400, 609), "This ice bears 4.6 t", "A slow current. Booked trips will take 0 kg."),
  ] {
    tap(tab, at)
    expect tab.texts(css(".facts strong")) == [title] and tab.texts(css(".facts p")) == [facts]
    expect tab.is_visible("Rest") and tab.is_visible("Flood") == (title != "Land road")
    if title == "Open water" { expect tab.is_disabled("Flood") }
    tab.click("Close")
    expect tab.count(css(".stretch")) == 0
  }
}
