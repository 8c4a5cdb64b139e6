// What a line would lay, what that would cost, and where the ice or the crew's hours would stop it.
part of game

// The crew's ticks that a piece takes. Cutting through the bush is three times the work of plowing.
pub fn cost(piece: Piece) -> Size { 2 * piece.ticks() }

// The road that a line would add to those that are there already.
pub fn Game.survey(self, line: [Vec2]) -> Survey {
  ordinary = survey.survey(@terrain, @network(), line)
  stop = @first_stop(ordinary) else return ordinary

  // The stop may be the survey's own doing, if it drew the line off the land to join a road.
  // Keeping to land gets past any such ice. So if it stops in the very same spot, the line itself
  // leads there, and the ordinary road is better, since it joins more of the others.
  by_land = survey.by_land(@terrain, @network(), line)
  if @first_stop(by_land) == stop { ordinary } else { by_land }
}

// Where a road has to stop, however many hours the crew has. A cut is known by its ends.
type Stop = thin_piece(Piece) | cut(Vec2, Vec2)

fn Game.first_stop(self, found: Survey) -> Stop? {
  if found.pieces.get(@plowable(found.pieces)) is some(piece) { return :thin_piece(piece) }
  found.cut.map(cut => Stop.cut(cut.from, cut.to))
}

// When a plow that sets out now will have cleared these pieces. Those that are laid before the
// winter begins are open at once.
fn Game.plowed_by(self, pieces: [Piece]) -> Size {
  if @haulage.now == 0 { 0 } else { @haulage.now + pieces.sum(piece => piece.ticks()) }
}

// How many of these pieces come before the first that the plow would break through.
pub fn Game.plowable(self, pieces: [Piece]) -> Size {
  claim result <= pieces.size and every k in 0..result { @can_plow(pieces, k) }
  claim result == pieces.size or not @can_plow(pieces, result)

  for k in 0..pieces.size {
    if not @can_plow(pieces, k) { return k }
  }

  pieces.size
}

fn Game.can_plow(self, pieces: [Piece], k: Size) -> Bool {
  require k < pieces.size

  current = pieces[k].current else return true
  @haulage.bears_plow(current, @plowed_by(pieces[..k + 1]))
}

// How many of these pieces, counting from the first, the crew can manage now.
pub fn Game.affordable(self, pieces: [Piece]) -> Size {
  claim result <= pieces.size and pieces[..result].sum(cost) <= @crew_ticks
  claim result == pieces.size or pieces[..result + 1].sum(cost) > @crew_ticks

  var total = 0
  for k, piece in pieces {
    total += cost(piece)
    if total > @crew_ticks { return k }
  }

  pieces.size
}

pub type Obstacle = thin_ice | crew_hours

// What would stop a road first, or none if all of it can be laid. A cut counts as thin ice, and a
// tie is the ice's fault.
pub fn Game.obstacle(self, found: Survey) -> Obstacle? {
  spec pieces = found.pieces
  spec stop = min(@affordable(pieces), @plowable(pieces))
  claim match result {
    none => stop == pieces.size and found.cut is none
    some(:thin_ice) => if stop < pieces.size {
      not @can_plow(pieces, stop)
    } else {
      found.cut is not none
    }
    some(:crew_hours) => {
      stop < pieces.size and @can_plow(pieces, stop) and pieces[..stop + 1].sum(cost) > @crew_ticks
    }
  }

  plowable = @plowable(found.pieces)
  if @affordable(found.pieces) < plowable { return :crew_hours }
  if plowable < found.pieces.size or found.cut is not none { :thin_ice } else { none }
}

// ## What always happens

// A plow only stops at ice that wouldn't bear 5 t until it's across.
pub proof fn only_thin_ice_stops_a_plow(game: Game, pieces: [Piece]) {
  spec now = game.haulage.now
  claim if game.plowable(pieces) returns stop {
    if stop < pieces.size {
      plowing = if now == 0 { 0 } else { pieces[..stop + 1].sum(piece => piece.ticks()) }
      thaw = game.haulage.weather.thaw_between(now, min(now + plowing, 40 * 144))
      pieces[stop].current is some(current)
        and game.haulage.lake.ice_over(current).strength < 5000 + thaw * (4 + current)
    }
  }
}
