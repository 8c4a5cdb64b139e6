import ./game { laid_twice, misjudged }

test "trucks are on the road when the game opens" {
  expect Game(1).haulage.all_aboard().count() > 0
}

// This also tries the dispatcher on real roads, since a trip that the rules refuse is a panic.
test "left to the foreman, every village is served, and the thaw then takes every ice road" {
  set_time_limit(2m)
  var game = Game(u16(each(1, 2, 3, 4, 5, 6, 36)))  // Winter 36 has a very cold spring.
  while not game.haulage.is_over() { game.tick() }
  expect villages.all(village => game.haulage.delivered_to(village).count() > 0)
  expect game.haulage.all_delivered().count() > game.haulage.supply.count() / 2
  expect game.haulage.stretches.all(stretch => (stretch.strength() else 0) == 0)
  expect misjudged(game).is_empty() and laid_twice(game).is_empty()
}

// The stretches of ice that bear less than the trucks that are on them now.
fn overloaded(game: Game) -> List<Size> {
  driving = game.haulage.trips
    .filter_map(trip => trip.legs.first())
    .filter(leg => leg.leaves <= game.haulage.now)
  driving.map(leg => leg.stretch).filter(id => {
    kilograms = driving.filter(leg => leg.stretch == id).sum(leg => leg.kilograms())
    game.haulage.stretches[id].strength() is some(strength) and strength < kilograms
  })
}

test "the foreman's first twenty winters have no overloaded ice, 11,500 crates and few hard nights" {
  set_time_limit(5m)
  var delivered = 0, hard_nights = 0
  for seed in 1..=20 {
    var game = Game(u16(seed))
    while not game.haulage.is_over() {
      expect overloaded(game).is_empty()
      game.tick()
    }

    delivered += game.haulage.all_delivered().count()
    hard_nights += game.haulage.all_hard_nights()
  }

  expect delivered >= 11_500 and hard_nights <= 400

  // These move with any change to how he plays, so they show one that wasn't meant.
  expect (hard_nights, delivered) == (295, 12_011)
}

test "a player who opens the roads sooner and sends fuller trucks beats the foreman" {
  var alone = Game(1), helped = Game(1)
  helped.set_least_load(6)
  while not alone.haulage.is_over() {
    if helped.crew_ticks > most_crew_ticks / 2 { build_next_road(edit helped) }
    alone.tick()
    helped.tick()
  }

  expect helped.haulage.all_delivered().count() > alone.haulage.all_delivered().count()
}
