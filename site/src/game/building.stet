// The road crew's work: laying roads, flooding them and resting them.
part of game

pub const flood_cost = 10 * ticks_per_hour

// The stretch is just what was surveyed. On the lake, it has the ice that lies over its own
// current.
spec fn Game.is_built_as(self, stretch: Stretch, piece: Piece) -> Bool {
  @is_at(stretch.from, piece.from)
    and @is_at(stretch.to, piece.to)
    and stretch.ticks == piece.ticks()
    and not stretch.is_resting
    and match piece.current {
      none => stretch.surface is :land
      some(current) => stretch.surface == :ice(@haulage.lake.ice_over(current))
    }
}

spec fn Game.is_at(self, place: Place, at: Vec2) -> Bool {
  place < @places.size and (identical(@places[place], at) or is_same_spot(@places[place], at))
}

// How many of these pieces the crew can manage and the ice will bear, while the winter lasts.
spec fn Game.layable(self, pieces: [Piece]) -> Int {
  if @haulage.is_over() { 0 } else { min(@affordable(pieces), @plowable(pieces)) }
}

// Lays as many of the pieces as it can. The plow opens them one after another.
pub fn Game.build(edit self, pieces: [Piece]) {
  spec laid = old @haulage.stretches.size
  spec count = (old self).layable(pieces)
  claim @haulage.stretches.size == laid + count and @haulage.lake == old @haulage.lake
  claim every k in 0..count { @is_built_as(@haulage.stretches[laid + k], pieces[k]) }
  claim @crew_ticks == old @crew_ticks - pieces[..count].sum(cost)
  claim only_adds_roads(old @haulage, @haulage) and (count > 0 or identical(@places, old @places))
  claim identical(self, Game {
    ..old self,
    places: @places,
    haulage: @haulage,
    crew_ticks: @crew_ticks,
  })

  if @haulage.is_over() { return }
  for done, piece in pieces[..min(@affordable(pieces), @plowable(pieces))] {
    invariant @haulage.stretches.size == laid + done and @haulage.lake == old @haulage.lake
    invariant every k in 0..done { @is_built_as(@haulage.stretches[laid + k], pieces[k]) }

    @crew_ticks -= cost(piece)
    opens = @plowed_by(pieces[..done + 1])
    surface: Surface = if piece.current is some(current) {
      :ice(@haulage.lake.ice_over(current))
    } else {
      :land
    }

    (from, to) = (@place_at(piece.from), @place_at(piece.to))
    @haulage.lay(Stretch { from, to, surface, ticks: piece.ticks(), opens })
  }
}

pub fn Game.can_flood(self, id: Size) -> Bool {
  require id < @haulage.stretches.size

  @crew_ticks >= flood_cost and @haulage.can_flood(id)
}

pub fn Game.flood(edit self, id: Size) {
  require id < @haulage.stretches.size
  claim if (old self).can_flood(id) {
    @crew_ticks == old @crew_ticks - flood_cost
      and @haulage.stretches == (old @haulage.stretches).with_item_at(id, @haulage.stretches[id])
      and changes.has_gained((old @haulage.stretches)[id], @haulage.stretches[id], 2000)
  } else {
    identical(self, old self)
  }

  if not @can_flood(id) { return }
  @crew_ticks -= flood_cost
  @haulage.flood(id)
}

pub fn Game.set_resting(edit self, id: Size, is_resting: Bool) {
  require id < @haulage.stretches.size
  claim @haulage.stretches == (old @haulage.stretches).with_item_at(id, Stretch {
    ..(old @haulage.stretches)[id],
    is_resting,
  })

  @haulage.set_resting(id, is_resting)
}

fn Game.place_at(edit self, at: Vec2) -> Place {
  if @places.find_where(place => is_same_spot(place, at)) is some(place) { return place }
  @places.push(at)
  @places.size - 1
}
