// The foreman runs the road crew when the player doesn't. He gives each village one road, the
// nearest first, and then floods weak ice. He never builds a spare road or plans for the thaw, so
// a player can do better.
import ./game { Game, most_crew_ticks }
import ./routes { Routes }
import ./rules/roads { Village, depot, villages }
import ./scouting { Start }
import ./survey { Piece }

// Below 1.0, he'll go a little out of his way to use a road that's there already.
const old_road_cost: F32 = 0.85

// He only takes time that would go to waste, so there's always some left for the player.
pub fn work(edit game: Game) {
  if game.crew_ticks < most_crew_ticks { return }
  if next_village(game) is none { flood_weakest(edit game) } else { build_next_road(edit game) }
}

// Floods the weakest ice that trucks are booked to cross.
fn flood_weakest(edit game: Game) {
  booked = game.haulage.trips.flat_map(trip => trip.legs.map(leg => leg.stretch))
  weakest = booked
    .filter(id => game.can_flood(id))
    .min_by(id => game.haulage.stretches[id].strength() else 0)
  if weakest is some(id) { game.flood(id) }
}

pub fn build_next_road(edit game: Game) {
  village = next_village(game) else return
  game.build(road_to(game, village))
}

// The nearest village that no road leads to, even a melted one.
fn next_village(game: Game) -> Village? {
  routes = Routes(game.haulage.stretches, _ => true)
  villages
    .filter(village => not routes.reach(village))
    .min_by(village => (game.places[village] - game.places[depot]).length().to_int_clamped())
}

// A road that branches off from the others, wherever that's best.
fn road_to(game: Game, village: Village) -> List<Piece> {
  routes = Routes(game.haulage.stretches, _ => true)
  var starts = List<Start>()
  for place, at in game.places {
    route = routes.to(place, game.haulage.stretches) else continue
    ticks = route.sum(id => game.haulage.stretches[id].ticks)
    starts.push(Start { at, cost: F32(ticks) * survey.speed_on_ice * old_road_cost })
  }

  game.survey(scouting.scout(game.terrain, starts, game.places[village])).pieces
}
