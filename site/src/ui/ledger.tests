import test_tabs { css }
import ../looking { game_shown, open_map }

with test_tabs

test "the panels give the date, the crates, the last dispatch and each village's share" {
  set_time_limit(3m)
  (tab, game) = (open_map("/?day=12", is_drawn: false), game_shown(1, day: 12))
  expect tab.texts(css(".almanac strong")) == ["Day 12"]
  expect tab.texts(css(".temperature")) == ["−32 °C"]
  expect tab.texts(css(".season")) == ["16 days until the thaw"]
  expect tab.texts(css(".news"))
    == ["Sent 6 crates to Pike's Rest: 11.4 t, over ice that bears 13.6 t."]

  haulage = game.haulage
  counts = [haulage.at_depot, haulage.all_aboard(), haulage.all_delivered()].map(it => it.count())
  expect tab.texts(css(".ledger dd")) == counts.map(count => "{count}")
  expect counts.sum() == haulage.supply.count()

  sign = "Serve Old Tamarack first"
  expect tab.attribute(sign, "data-tip")
    == "Fuel 8 of 46, Flour 3 of 42, Lumber 0 of 28. Press to serve it first."
  tab.click(sign)
  expect tab.attribute(sign, "aria-pressed") == "true"
  tab.click(sign)
  expect tab.attribute(sign, "aria-pressed") == "false"
}
