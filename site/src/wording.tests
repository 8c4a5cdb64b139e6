import ./dispatcher { Orders }

test "the news says what load the trucks are waiting for" {
  var game = Game(1, has_foreman: false)
  game.set_least_load(12)
  any_load = Orders { ..game.orders, least_load: 1 }
  while not dispatch_news(game).contains("wait")
      or dispatcher.propose(game.haulage, any_load) is none {
    expect not game.haulage.is_over()
    game.tick()
  }

  expect dispatch_news(game)
    .ends_with(". No road was found that will bear 12 crates and the trip home.")

  // The dispatcher hasn't looked for a smaller load yet.
  game.set_least_load(1)
  expect dispatch_news(game).contains("12 crates")
}

const par = Score { hard_nights: 3, crates: 5 }

test "the verdict goes by hard nights first, and then by crates" {
  (hard_nights, crates, outcome) = each(
    (2, 1, "You beat the foreman."),
    (4, 9, "The foreman did better."),
    (3, 6, "You beat the foreman."),
    (3, 4, "The foreman did better."),
    (3, 5, "You matched the foreman."),
  )
  expect verdict(Score { hard_nights, crates }, par, 9).starts_with(outcome)
}

test "the verdict gives both margins" {
  expect verdict(Score { hard_nights: 1, crates: 7 }, par, 9)
    == "You beat the foreman. The villages had 1 hard night, 2 fewer than when he works alone. 7 of 9 crates got through, 2 more than he delivers."
  expect verdict(Score { hard_nights: 0, crates: 2 }, par, 9)
    == "You beat the foreman. Nobody went without. There were no hard nights, 3 fewer than when he works alone. 2 of 9 crates got through, 3 fewer than he delivers."
  expect verdict(Score { hard_nights: 4, crates: 9 }, par, 9)
    == "The foreman did better. The villages had 4 hard nights, 1 more than when he works alone. All 9 crates got through, 4 more than he delivers."
}

test "nobody went without just if there was no hard night, however many crates got through" {
  score = Score { hard_nights: each(0, 1, 3), crates: each(0, 5, 9) }
  expect verdict(score, par, 9).contains("Nobody") == (score.hard_nights == 0)
}
