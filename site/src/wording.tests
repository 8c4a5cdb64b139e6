import ./dispatcher { Orders }

test "the news says what load the trucks are waiting for" {
  var game = Game(1, has_foreman: false)
  game.set_least_load(12)
  any_load = Orders { ..game.orders, least_load: 1 }
  while not dispatch_news(game).contains("wait")
      or dispatcher.propose(game.haulage, any_load) is none {
    expect not game.haulage.is_over()
    game.tick()
  }

  expect dispatch_news(game)
    .ends_with(". No road was found that will bear 12 crates and the trip home.")

  // The dispatcher hasn't looked for a smaller load yet.
  game.set_least_load(1)
  expect dispatch_news(game).contains("12 crates")
}
