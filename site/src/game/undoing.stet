// The player's roads, which are remembered so that they can be taken back.
part of game

pub const hours_to_undo = 48

// All that one line of the player's laid. `cost` is in the crew's ticks.
pub data DrawnRoad { stretches: Span, cost: Size, laid_at: Tick, places_before: Size }

// Builds a road for the player, who may take it back. A line that lays nothing doesn't count.
pub fn Game.draw_road(edit self, pieces: [Piece]) {
  spec count = (old self).layable(pieces)
  claim only_adds_roads(old @haulage, @haulage)
  claim @haulage.stretches.size == old @haulage.stretches.size + count
  claim if count == 0 {
    identical(self, old self)
  } else {
    @drawn.last() is some(road)
      and @drawn == old @drawn + [road]
      and road.stretches.first == old @haulage.stretches.size
      and road.stretches.end == @haulage.stretches.size
      and road.cost == old @crew_ticks - @crew_ticks
      and road.laid_at == @haulage.now
  }

  (first, places_before, had) = (@haulage.stretches.size, @places.size, @crew_ticks)
  @build(pieces)
  end = @haulage.stretches.size
  if end == first { return }
  @drawn.push(DrawnRoad {
    stretches: Span { first, end },
    cost: had - @crew_ticks,
    laid_at: @haulage.now,
    places_before,
  })
}

// The last road that the player laid, unless it's too late to undo it.
pub fn Game.recent_road(self) -> DrawnRoad? {
  road = try @drawn.last()
  if @haulage.now - road.laid_at <= hours_to_undo * ticks_per_hour { road } else { none }
}

// A road has to stay while a truck has yet to cross it, or that truck would have no way home.
pub fn Game.road_to_undo(self) -> DrawnRoad? {
  claim result is none or result == @drawn.last()
  claim (result is not none)
    == (@drawn.last() is some(last)
      and @haulage.now <= last.laid_at + 48 * 6
      and every trip in @haulage.trips {
        every leg in trip.legs {
          leg.stretch < last.stretches.first or leg.stretch >= last.stretches.end
        }
      })

  road = try @recent_road()
  if @haulage.is_booked_over(road.stretches) { none } else { road }
}

// Returns the stretches that went, by the numbers that they had, or none if nothing can be undone.
pub fn Game.undo_road(edit self) -> Span? {
  spec before = old @haulage.stretches
  claim match (old self).road_to_undo() {
    none => result is none and identical(self, old self)
    some(last) => {
      result == last.stretches
        and @haulage.stretches == before[..last.stretches.first] + before[last.stretches.end..]
        and @crew_ticks == min(old @crew_ticks + last.cost, 120 * 6)
        and old @drawn == @drawn + [last]
    }
  }

  // The other roads lie where they did, and the trucks go on as they would have.
  claim every stretch in @haulage.stretches {
    identical(@ends_of(stretch), (old self).ends_of(stretch))
  }

  claim changes.are_same_trips(old @haulage.trips, before, @haulage.trips, @haulage.stretches)

  road = try @road_to_undo()
  _ = @drawn.pop()

  // Its places go too, or they would draw later roads to them. But if the foreman has built since,
  // he may have used them, and his own come after them.
  if road.stretches.end == @haulage.stretches.size { @places.truncate(road.places_before) }
  @haulage.take_up(road.stretches)
  @crew_ticks = min(@crew_ticks + road.cost, most_crew_ticks)
  road.stretches
}

// ## What always happens

// A road that's laid and then undone, with nothing in between, leaves the very same game.
pub proof fn a_road_that_is_undone_leaves_no_trace(game: Game, pieces: [Piece]) {
  claim if drawn_and_undone(game, pieces) returns after { identical(after, game) }
}

fn drawn_and_undone(game: Game, pieces: [Piece]) -> Game {
  var played = game
  played.draw_road(pieces)
  if played.haulage.stretches.size > game.haulage.stretches.size { _ = played.undo_road() }
  played
}
