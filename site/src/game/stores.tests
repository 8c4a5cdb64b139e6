// The villages' orders and stores, in real winters. rules/stores.tests has a store by itself.
import shading { vec2 }
import ../game { Game, draw, run }
import ../landmarks { first_depot }
import ../rules/crates { Crates }
import ../rules/roads { Village }
import ../rules/weather { ticks_per_day }

fn village_named(game: Game, name: Str) -> Village {
  roads.villages.first_where(k => game.sites[k].name == name) else panic("there's no such village")
}

test "the depot is stocked with just what the villages ordered" {
  game = Game(1)
  expect game.orders.wanted == roads.villages.map(village => game.sites[village].order)
  expect game.haulage.supply == Crates.total(game.orders.wanted)
}

test "a village begins with 8 of each good, or with what its order leaves of the winter's need" {
  first = Game(1)
  for village in roads.villages {
    expect first.haulage.in_store(village) == Crates { fuel: 8, flour: 8 }
  }

  (second, fourth) = (Game(2), Game(4))
  (bay, inlet) = (village_named(second, "Kettle Bay"), village_named(fourth, "Hush Inlet"))
  expect (second.sites[bay].order.fuel, second.sites[bay].order.flour) == (46, 26)
  expect second.haulage.in_store(bay) == Crates { fuel: 8, flour: 14 }
  expect fourth.sites[inlet].order.fuel == 38 and fourth.haulage.in_store(inlet).fuel == 12
}

test "in winter 2, Kettle Bay's first hard night is day 6, whose low is just −30 °C" {
  var game = Game(2, day: 6, has_foreman: false, roads: 0)
  bay = village_named(game, "Kettle Bay")
  expect game.haulage.weather.low_on(6) == -30 and game.haulage.store_of(bay).hard_nights == 0
  run(edit game, ticks_per_day)
  expect game.haulage.store_of(bay).hard_nights == 1
}

test "in winter 1, with a road to Loon's End, Pike's Rest is sent the load that's in time" {
  var game = Game(1)
  rest = village_named(game, "Pike's Rest")
  draw(edit game, [first_depot, vec2(730, 850)])
  run(edit game, 15 * ticks_per_day - game.haulage.now)
  before = game.haulage.store_of(rest).hard_nights
  run(edit game, ticks_per_day)
  expect game.haulage.store_of(rest).hard_nights == before
}
