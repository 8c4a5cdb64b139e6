import test_tabs { css, open_tab, wait }
import ../looking { color_at, game_shown, open_map }

with test_tabs

test "the winter ends with a report, and the next one is in a new country" {
  set_time_limit(12m)
  (tab, game) = (open_map("/?day=40", is_drawn: false), game_shown(1, day: 40))
  expect tab.texts(css(".season")) == ["Open water"] and tab.count(css(".report")) == 0
  wait(11s)
  delivered = game.haulage.all_delivered().count()
  expect tab.texts(css(".report > p"))
    == ["{delivered} of 788 crates got through. That's just what the foreman manages alone."]
  had = game.haulage.delivered_to(1)
  row = ["Old Tamarack", "{had.fuel}", "{had.flour}", "{had.lumber}", "{116 - had.count()}"]
  expect tab.texts(css("tbody td"))[..5] == row

  tab.set_gpu_drawing(true)
  tab.click("Next winter")
  wait(500ms)
  expect tab.texts(css(".almanac strong")) == ["Day 1"] and tab.address() == "/?winter=2"

  // This was land in the first country, and is ice in the second.
  next = Game(2).terrain
  spot = looking.spot_where(at => game.terrain.height(at) > 0.1 and next.height(at) < -0.15)
  expect color_at(tab, spot).r < color_at(tab, spot).b - 50
}

test "leaving a winter halfway through asks first" {
  set_time_limit(12m)
  tab = open_map("/?winter=65535&day=3", is_drawn: false)
  tab.click("New winter")
  tab.click("Stay")
  expect tab.texts(css(".almanac strong")) == ["Day 3"]
  tab.click("New winter")
  tab.click("Leave")
  expect tab.texts(css(".almanac strong")) == ["Day 1"] and tab.address() == "/?winter=0"
}

test "a reload asks first while a winter is being played" {
  tab = open_tab("/")
  tab.click("Pause")
  tab.reload()
  expect tab.browser_messages() == ["Leave site?"]
}

test "a reload doesn't ask once the winter is over" {
  set_time_limit(12m)
  tab = open_map("/?day=40", is_drawn: false)
  wait(11s)
  tab.click("Look around")
  tab.reload()
  expect tab.browser_messages().is_empty()
}
