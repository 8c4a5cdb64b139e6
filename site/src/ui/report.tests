import test_tabs { css, open_tab, wait }
import ../looking { color_at, game_shown, open_map }

with test_tabs

test "the winter ends with a report, and the next one is in a new country" {
  set_time_limit(12m)
  (tab, game) = (open_map("/?day=40", is_drawn: false), game_shown(1, day: 40))
  expect tab.texts(css(".season")) == ["Open water"] and tab.count(css(".report")) == 0
  wait(11s)
  delivered = game.haulage.all_delivered().count()
  expect tab.texts(css(".report > p")) == [
    "You matched the foreman. The villages had 17 hard nights, the same as when he works alone. {delivered} of 788 crates got through, the same as he delivers.",
  ]
  (had, order) = (game.haulage.delivered_to(1), game.sites[1].order)
  row = [
    "Old Tamarack",
    "{game.haulage.store_of(1).hard_nights}",
    "{had.fuel} of {order.fuel}",
    "{had.flour} of {order.flour}",
    "{had.lumber} of {order.lumber}",
    "{116 - had.count()}",
  ]
  expect tab.texts(css("tbody td"))[..6] == row

  tab.set_gpu_drawing(true)
  tab.click("Next winter")
  wait(500ms)
  expect tab.texts(css(".almanac strong")) == ["Day 1"] and tab.address() == "/?winter=2"

  // This was land in the first country, and is ice in the second.
  next = Game(2).terrain
  spot = looking.spot_where(at => game.terrain.height(at) > 0.1 and next.height(at) < -0.15)
  expect color_at(tab, spot).r < color_at(tab, spot).b - 50
}

test "Try again begins the same winter afresh, with the foreman on and the usual least load" {
  set_time_limit(12m)
  tab = open_map("/?winter=2&day=40", is_drawn: false, is_paused: true)
  tab.click("Foreman")
  tab.type("Least load", "9")
  expect not tab.is_checked("Foreman") and tab.is_visible("Wait for 9 crates")
  tab.click("Fast forward")
  wait(3s)
  tab.click("Try again")
  expect tab.count(css(".report")) == 0 and tab.address() == "/?winter=2"
  expect tab.texts(css(".almanac strong")) == ["Day 1"]
  expect tab.is_checked("Foreman") and tab.is_visible("Wait for 3 crates")
  expect tab.texts(css(".ledger dd")) == ["744", "33", "0", "0"]
}

test "in each of the first twenty reports, the villages' hard nights add up to the panel's" {
  set_time_limit(12m)
  tab = open_map("/?winter={each(1..=20)}&day=40", is_drawn: false)
  wait(11s)
  nights =
    tab.texts(css("tbody td:nth-child(2)")).map(text => text.to_int() else panic("it's a number"))
  expect nights.size == 7 and tab.texts(css(".hard-nights dd")) == ["{nights.sum()}"]
}

test "a player who holds the trucks back is told that the foreman did better" {
  set_time_limit(12m)
  tab = open_map("/?day=27", is_drawn: false)
  tab.type("Least load", "12")
  tab.click("Fast forward")
  wait(62s)
  expect tab.has_text(css(".report > p"), "The foreman did better.")
  expect tab.has_text(css(".report > p"), "fewer than he delivers.")
}

test "leaving a winter halfway through asks first" {
  set_time_limit(12m)
  tab = open_map("/?winter=65535&day=3", is_drawn: false)
  tab.click("New winter")
  tab.click("Stay")
  expect tab.texts(css(".almanac strong")) == ["Day 3"]
  tab.click("New winter")
  tab.click("Leave")
  expect tab.texts(css(".almanac strong")) == ["Day 1"] and tab.address() == "/?winter=0"
}

test "a reload asks first while a winter is being played" {
  tab = open_tab("/")
  tab.click("Pause")
  tab.reload()
  expect tab.browser_messages() == ["Leave site?"]
}

test "a reload doesn't ask once the winter is over" {
  set_time_limit(12m)
  tab = open_map("/?day=40", is_drawn: false)
  wait(11s)
  tab.click("Look around")
  tab.reload()
  expect tab.browser_messages().is_empty()
}
