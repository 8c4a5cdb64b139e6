// Turns a line that was drawn on the map into pieces of road, each all on land or all on ice.
import shading { Vec2, vec2 }
import ./network { Network }
import ./rules/ice { Current, swiftest_current }
import ./terrain { Terrain, map_size }

// These are in units for each tick.
pub const speed_on_ice: F32 = 6
const speed_on_land: F32 = 2

const piece_length: F32 = 46

// Less land than this at the end of a piece isn't worth a piece of its own.
const shortest_landing: F32 = 8

// On the lake, `current` is the swiftest that it crosses. On land it's none.
pub data Piece { from: Vec2, to: Vec2, current: Current? }

pub fn Piece.length(self) -> F32 { (@to - @from).length() }

// How long a truck takes over it.
pub fn Piece.ticks(self) -> Size {
  speed = if @current is none { speed_on_land } else { speed_on_ice }
  (@length() / speed).round().to_int_clamped(1, 1000)
}

// The pieces that a line adds to the roads. It joins its own earlier pieces as it does any others.
pub fn survey(terrain: Terrain, take network: Network, line: [Vec2]) -> List<Piece> {
  var pieces = List<Piece>(), last: Vec2? = none
  for at in evenly_spaced(line) {
    stop = network.place_near(at) else at
    for (from, to) in network.gaps_between(last else stop, stop) {
      for piece in split_at_shore(terrain, from, to) {
        network.roads.push((piece.from, piece.to))
        pieces.push(piece)
      }
    }

    last = stop
  }

  pieces
}

// Points along the line, from its start to its end, all of them on the map.
fn evenly_spaced(line: [Vec2]) -> List<Vec2> {
  on_map = line.map(at => at.max(vec2(0, 0)).min(map_size))
  var last = on_map.first() else return []
  var points: List<Vec2> = [last]
  for at in on_map {
    while (at - last).length() >= piece_length {
      last += (at - last).normalize_or_zero() * piece_length
      points.push(last)
    }
  }

  // A stub at the end is added to the piece before it.
  end = on_map[on_map.size - 1]
  if points.size > 1 and (end - last).length() < piece_length / 3 { _ = points.pop() }
  points + [end]
}

// The spots that the survey looks at, which are about a unit apart.
fn looks_between(from: Vec2, to: Vec2) -> List<Vec2> {
  steps = (to - from).length().to_int_clamped(1, 1000)
  List.filled_by(steps + 1, k => from.mix(to, F32(k) / F32(steps)))
}

fn current_at(terrain: Terrain, at: Vec2) -> Current {
  terrain.current(at).round().to_int_clamped(0, swiftest_current)
}

// Everything from the first water to the last counts as ice, so no land road ever crosses water.
fn split_at_shore(terrain: Terrain, from: Vec2, to: Vec2) -> List<Piece> {
  // None of the water that was seen runs faster than the ice is rated for.
  claim every piece in result {
    if piece.current is some(rated) {
      every at in looks_between(from, to) {
        if terrain.is_lake(at) { current_at(terrain, at) <= rated }
      }
    }
  }

  path = looks_between(from, to)
  steps = path.size - 1
  wet = path.map(at => terrain.is_lake(at))
  (some(first), some(last)) =
    (wet.find(true), wet.find_last_where(it => it)) else return [Piece { from, to, current: none }]

  // The ice spans at least two steps, since the ends of a single one could count as the same spot.
  enters = if F32(first) > shortest_landing { path[min(first - 1, steps - 2)] } else { from }
  leaves = if F32(steps - last) > shortest_landing { path[max(last + 1, 2)] } else { to }
  swiftest = path[first..=last].map(at => current_at(terrain, at)).max()
  pieces = [
    Piece { from, to: enters, current: none },
    Piece { from: enters, to: leaves, current: Current(swiftest else 0) },
    Piece { from: leaves, to, current: none },
  ]
  pieces.filter(piece => piece.from != piece.to)
}
