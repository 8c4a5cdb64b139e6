// What a line would lay, what that would cost, and where the ice or the crew's hours would stop it.
part of game

// The crew's ticks that a piece takes. Cutting through the bush is three times the work of plowing.
pub fn cost(piece: Piece) -> Size { 2 * piece.ticks() }

// The pieces of road along the whole of a line, apart from those that are there already.
pub fn Game.survey(self, line: [Vec2]) -> List<Piece> {
  pieces = survey.survey(@terrain, @network(), line)

  // A line that only traces roads asks for nothing, so it doesn't matter if they've melted.
  if pieces.all(piece => piece.is_cut) { return [] }

  // Thin ice may be the survey's own doing, if it drew the line off the land to join a road.
  // Keeping to land gets past any such ice. So if that stops at the very same piece, the line
  // itself leads there, and the ordinary road is better, since it joins more of the others.
  thin = pieces.get(@plowable(pieces)) else return pieces
  by_land = survey.by_land(@terrain, @network(), line)
  if by_land.get(@plowable(by_land)) == thin { pieces } else { by_land }
}

// When a plow that sets out now will have cleared these pieces. Those that are laid before the
// winter begins are open at once.
fn Game.plowed_by(self, pieces: [Piece]) -> Size {
  if @haulage.now == 0 { 0 } else { @haulage.now + pieces.sum(piece => piece.ticks()) }
}

// How many of these pieces come before the first that the plow would break through.
pub fn Game.plowable(self, pieces: [Piece]) -> Size {
  claim result <= pieces.size and every k in 0..result { @can_plow(pieces, k) }
  claim result == pieces.size or not @can_plow(pieces, result)

  for k in 0..pieces.size {
    if not @can_plow(pieces, k) { return k }
  }

  pieces.size
}

fn Game.can_plow(self, pieces: [Piece], k: Size) -> Bool {
  require k < pieces.size

  if pieces[k].is_cut { return false }
  current = pieces[k].current else return true
  @haulage.bears_plow(current, @plowed_by(pieces[..k + 1]))
}

// How many of these pieces, counting from the first, the crew can manage now.
pub fn Game.affordable(self, pieces: [Piece]) -> Size {
  claim result <= pieces.size and pieces[..result].sum(cost) <= @crew_ticks
  claim result == pieces.size or pieces[..result + 1].sum(cost) > @crew_ticks

  var total = 0
  for k, piece in pieces {
    total += cost(piece)
    if total > @crew_ticks { return k }
  }

  pieces.size
}

pub type Obstacle = thin_ice | crew_hours

// What would stop a road first, or none if all these pieces can be laid. A tie is the ice's fault.
pub fn Game.obstacle(self, pieces: [Piece]) -> Obstacle? {
  spec stop = min(@affordable(pieces), @plowable(pieces))
  claim match result {
    none => stop == pieces.size
    some(:thin_ice) => stop < pieces.size and not @can_plow(pieces, stop)
    some(:crew_hours) => {
      stop < pieces.size and @can_plow(pieces, stop) and pieces[..stop + 1].sum(cost) > @crew_ticks
    }
  }

  plowable = @plowable(pieces)
  if @affordable(pieces) < plowable { return :crew_hours }
  if plowable < pieces.size { :thin_ice } else { none }
}

// ## What always happens

// If the crew has the hours, a road only stops at ice that wouldn't bear 5 t until its plow is
// across, or where the survey found that it's cut.
pub proof fn only_thin_ice_stops_a_road(game: Game, pieces: [Piece]) {
  spec now = game.haulage.now
  claim if game.plowable(pieces) returns stop {
    if stop < pieces.size {
      plowing = if now == 0 { 0 } else { pieces[..stop + 1].sum(piece => piece.ticks()) }
      thaw = game.haulage.weather.thaw_between(now, min(now + plowing, 40 * 144))
      pieces[stop].is_cut
        or (pieces[stop].current is some(current)
          and game.haulage.lake.ice_over(current).strength < 5000 + thaw * (4 + current))
    }
  }
}
