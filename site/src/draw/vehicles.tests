import test_tabs
import ../looking { Color, color_at, colors_around, game_shown, open_map, skip }
import ../rules/crates { Good }

with test_tabs

fn traffic(game: Game) -> List<Vehicle> {
  tick = F32(game.haulage.now)
  of_game(game, game.haulage.stretches.map(stretch => Roadway(game, stretch, tick)), tick)
}

fn looks_like(color: Color, good: Good) -> Bool {
  match good {
    :fuel => color.r > 170 and color.g < 120
    :flour => color.r > 190 and color.g > 160 and color.b < 150
    :lumber => color.g > color.r + 25 and color.g > color.b + 25
  }
}

test "a plow is yellow, parked trucks stand in the yard, and headlights shine at night" {
  set_time_limit(12m)
  var game = game_shown(1)
  tab = open_map("/")
  plow = traffic(game).first_where(it => it.kind == :plow) else panic("the foreman is at work")
  expect looks_like(color_at(tab, plow.at), :flour)
  expect traffic(game).count(it => it.kind == :parked) == 2
  expect color_at(tab, game.places[depot] + parking_spot(7) + vec2(0, 5)).brightness() < 150

  skip(tab, 9s)
  for _ in 0..74 { game.tick() }
  for truck in traffic(game).filter(it => it.kind == :truck) {
    expect colors_around(tab, truck.at + truck.heading * 36, 10).any(color => color.r > 170)
  }
}

test "a truck shows the goods that it carries" {
  set_time_limit(12m)
  (tab, game) = (open_map("/?day=25"), game_shown(1, day: 25))
  truck = traffic(game).first_where(it => it.fuel >= 2 and it.flour >= 2 and it.lumber >= 2)
    else panic("no truck has all three")
  bed = List.filled_by(22, k => {
    color_at(tab, truck.at + truck.heading * (F32(k) - 16) - truck.heading.perpendicular() * 2.4)
  })

  for good in Good.all { expect bed.any(color => looks_like(color, good)) }
}
