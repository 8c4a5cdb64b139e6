import test_tabs { css, open_tab, wait }
import ../looking { game_shown, in_window, open_map }

with test_tabs

test "the panels give the date, the crates and the last dispatch" {
  set_time_limit(12m)
  (tab, game) = (open_map("/?day=12", is_drawn: false), game_shown(1, day: 12))
  expect tab.texts(css(".almanac strong")) == ["Day 12"]
  expect tab.texts(css(".temperature")) == ["−32 °C"]
  expect tab.texts(css(".season")) == ["16 days until the thaw"]
  expect tab.texts(css(".news"))
    == ["Sent 12 crates to Owl Narrows: 14.6 t, over ice that bears 17.8 t."]

  haulage = game.haulage
  counts = [haulage.at_depot, haulage.all_aboard(), haulage.all_delivered()].map(it => it.count())
  expect tab.texts(css(".ledger dd"))
    == (counts.list() + [haulage.all_hard_nights()]).map(count => "{count}")
  expect counts.sum() == haulage.supply.count()

  expect tab.count(css("rect.cold")) == 27 and tab.count(css("rect.mild")) == 13
}

test "a sign stands by its village, gives its share of its order, and makes it the favorite" {
  set_time_limit(12m)
  (tab, game) = (open_map("/?day=32", is_drawn: false), game_shown(1, day: 32))
  (sign, had) = ("Serve Loon's End first", game.haulage.delivered_to(5))
  (site, order) = (game.sites[5], game.sites[5].order)
  expect had.fuel > had.lumber > 0
  expect tab.attribute(sign, "data-tip")
    == "Fuel {had.fuel} of {order.fuel}, Flour {had.flour} of {order.flour}, Lumber {had.lumber} of {order.lumber}. Press to serve it first."
  (box, (x, y)) = (tab.bounding_box(sign), in_window(site.at + site.sign))
  expect (box.x + box.width / 2.0 - x).abs() < 2.0 and (box.y + box.height / 2.0 - y).abs() < 2.0
  tab.click(sign)
  expect tab.attribute(sign, "aria-pressed") == "true"
  tab.click(sign)
  expect tab.attribute(sign, "aria-pressed") == "false"
}

fn on_sign(name: Str, selector: Str) -> Text { "[aria-label=\"Serve {name} first\"] {selector}" }

// On the morning of day 7, the foreman has yet to lay a road to Old Tamarack.
test "a village that's sent nothing is warned of day 7, which stands out from day 5 on" {
  day = each(1, 4, 5, 7)
  tab = open_tab("/?day={day}")
  expect tab.texts(css(on_sign("Old Tamarack", ".prospect"))) == ["Fuel short day 7"]
  expect tab.attribute("Serve Old Tamarack first", "aria-description") == "Fuel short day 7"
  expect tab.count(css(on_sign("Old Tamarack", ".prospect svg"))) == (if day >= 5 { 1 } else { 0 })
  expect tab.texts(css(".soonest")) == ["Next hard night: Old Tamarack, day 7"]
  expect tab.texts(css(".hard-nights dd")) == ["0"]
}

test "as midnight passes, the panel counts the hard nights, and the signs look further on" {
  set_time_limit(12m)
  tab = open_map("/?day=7", is_drawn: false)
  expect tab.texts(css(".near .name")) == ["Old Tamarack", "Pike's Rest"]
  expect tab.texts(css(".near .prospect")) == ["Fuel short day 7", "Fuel short day 7"]
  wait(11s)
  expect tab.texts(css(".almanac strong")) == ["Day 8"]
  expect tab.texts(css(".hard-nights dd")) == ["2"]
  expect tab.texts(css(on_sign("Old Tamarack", ".prospect"))) == ["Fuel short day 8"]
}

// Marten Cove has a truck coming, but too late for tonight.
test "each sign has its own village's warning, and the panel names the soonest" {
  tab = open_tab("/?winter=13&day=20")
  expect tab.texts(css(".prospect")) == [
    "Flour short day 22",
    "Fuel and flour short day 23",
    "Fuel and flour short day 24",
    "Flour short day 38",
    "Flour short day 33",
    "Fuel short day 25",
    "Fuel short day 20",
  ]
  expect tab.texts(css(".near .name")) == ["Little Ember", "Marten Cove"]
  expect tab.texts(css(".soonest")) == ["Next hard night: Marten Cove, day 20"]
}

test "the signs and the panel say when no hard night is ahead" {
  tab = open_tab("/?winter=3&day=36")
  expect tab.texts(css(".prospect")) == List.filled(7, "Stocked until spring")
  expect tab.texts(css(".soonest")) == ["No hard night is ahead."] and tab.count(css(".near")) == 0
}

test "once the winter is over, a sign gives its village's hard nights" {
  set_time_limit(12m)
  (winter, name, nights) = each(
    (1, "Pike's Rest", "7 hard nights"),
    (1, "Marten Cove", "No hard nights"),
    (2, "Kettle Bay", "1 hard night"),
  )
  tab = open_map("/?winter={winter}&day=40", is_drawn: false)
  expect not tab.has_text(css(on_sign(name, ".prospect")), "hard night")
  wait(11s)
  tab.click("Look around")
  expect tab.texts(css(on_sign(name, ".prospect"))) == [nights]
  expect tab.attribute("Serve {name} first", "aria-description") == nights
}

test "in the first country, no warning is under a panel or outside a small window" {
  set_time_limit(12m)
  tab = open_map("/?day=7", is_drawn: false)
  for site in game_shown(1).sites[1..] {
    box = tab.bounding_box(css(on_sign(site.name, ".prospect")))
    expect box.x >= 0.0 and box.x + box.width <= 960.0
    for panel in [".almanac", ".ledger"].map(selector => tab.bounding_box(css(selector))) {
      expect box.y >= panel.y + panel.height
        or box.x >= panel.x + panel.width
        or box.x + box.width <= panel.x
    }
  }
}

test "the news says when a trip is all by land" {
  tab = open_tab("/?winter=25&day=1")
  expect tab.texts(css(".news")) == ["Sent 12 crates to Last Lantern, all the way by land."]
}

test "the news says when the depot is empty" {
  tab = open_tab("/?winter=22&day=28")
  expect tab.texts(css(".news")) == ["The depot is empty. Every crate has been sent."]
  expect tab.texts(css(".ledger dd"))[..3] == ["0", "0", "765"]
}
