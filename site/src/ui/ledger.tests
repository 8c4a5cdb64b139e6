import test_tabs { css }
import ../looking { game_shown, in_window, open_map }

with test_tabs

test "the panels give the date, the crates and the last dispatch" {
  set_time_limit(12m)
  (tab, game) = (open_map("/?day=12", is_drawn: false), game_shown(1, day: 12))
  expect tab.texts(css(".almanac strong")) == ["Day 12"]
  expect tab.texts(css(".temperature")) == ["−32 °C"]
  expect tab.texts(css(".season")) == ["16 days until the thaw"]
  expect tab.texts(css(".news"))
    == ["Sent 12 crates to Owl Narrows: 14.6 t, over ice that bears 17.8 t."]

  haulage = game.haulage
  counts = [haulage.at_depot, haulage.all_aboard(), haulage.all_delivered()].map(it => it.count())
  expect tab.texts(css(".ledger dd")) == counts.map(count => "{count}")
  expect counts.sum() == haulage.supply.count()

  expect tab.count(css("rect.cold")) == 27 and tab.count(css("rect.mild")) == 13
}

test "a sign stands by its village, gives its share of its order, and makes it the favorite" {
  set_time_limit(12m)
  (tab, game) = (open_map("/?day=32", is_drawn: false), game_shown(1, day: 32))
  (sign, had) = ("Serve Loon's End first", game.haulage.delivered_to(5))
  (site, order) = (game.sites[5], game.sites[5].order)
  expect had.fuel > had.lumber > 0
  expect tab.attribute(sign, "data-tip")
    == "Fuel {had.fuel} of {order.fuel}, Flour {had.flour} of {order.flour}, Lumber {had.lumber} of {order.lumber}. Press to serve it first."
  (box, (x, y)) = (tab.bounding_box(sign), in_window(site.at + site.sign))
  expect (box.x + box.width / 2.0 - x).abs() < 2.0 and (box.y + box.height / 2.0 - y).abs() < 2.0
  tab.click(sign)
  expect tab.attribute(sign, "aria-pressed") == "true"
  tab.click(sign)
  expect tab.attribute(sign, "aria-pressed") == "false"
}
