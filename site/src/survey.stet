// Turns a line that was drawn on the map into pieces of road, each all on land or all on ice.
import shading { Vec2 }
import ./network { Network, Road }
import ./rules/ice { Current, swiftest_current }
import ./terrain { Terrain, on_map }

part survey/by_land

// These are in units for each tick.
pub const speed_on_ice: F32 = 6
const speed_on_land: F32 = 2

const piece_length: F32 = 46

// Less land than this at the end of a piece isn't worth a piece of its own.
const shortest_landing: F32 = 8

// A road may bend to either side to keep off others. Its middle moves by one of these parts of its
// length, as if that were from 4 to 20 units.
const swings: List<F32> = [0.5, -0.5, 1, -1, 2, -2]

// On the lake, `current` is the swiftest that it crosses. On land it's none.
pub data Piece { from: Vec2, to: Vec2, current: Current? }

pub fn Piece.length(self) -> F32 { (@to - @from).length() }

// How long a truck takes over it.
pub fn Piece.ticks(self) -> Size {
  speed = if @current is none { speed_on_land } else { speed_on_ice }
  (@length() / speed).round().to_int_clamped(1, 1000)
}

fn Piece.drafted(self) -> Road { Road { from: @from, to: @to, condition: :drafted } }

// A part of a line that a new road can't get through. Either it follows a stretch that won't bear
// an empty truck, or it would lie along other roads however it was bent.
pub type Cause = weak_stretch | no_room_to_bend
pub data Cut { from: Vec2, to: Vec2, cause: Cause }

// The pieces that a line adds to the roads, as far as its first cut.
pub data Survey { pieces: List<Piece> = [], cut: Cut? = none }

// Whether there's nothing to lay, and nothing to warn of.
pub fn Survey.is_empty(self) -> Bool { @pieces.is_empty() and @cut is none }

// A line joins its own earlier pieces as it does any other roads.
pub fn survey(terrain: Terrain, take network: Network, line: [Vec2]) -> Survey {
  var surveyor = Surveyor { terrain, network }
  surveyor.follow(line)

  // A line that only traces roads asks for nothing, so it doesn't matter if they've melted.
  if surveyor.network.drafted().is_empty() { Survey {} } else { surveyor.found }
}

// Pieces are drafted into the network for the whole of the line, even beyond a cut.
type Surveyor { terrain: Terrain, network: Network, found: Survey = Survey {} }
  // Nothing beyond a cut is ever offered to be laid.
  claim every method {
    if old @found.cut is not none { identical(@found, old @found) }
  }

// An ordinary road cuts every corner, and joins every place that it comes near.
fn Surveyor.follow(edit self, line: [Vec2]) {
  points = points_along(line, (_, _, _) => false)
  var last = @joined(points.first() else return)
  for at in points[1..] {
    stop = @joined(at)
    @go(last, stop)
    last = stop
  }
}

// The place that a road here would join, or else the spot itself.
fn Surveyor.joined(self, at: Vec2) -> Vec2 { @network.place_near(at) else at }

// Follows the roads that are there already, and lays new ones in the gaps.
fn Surveyor.go(edit self, start: Vec2, stop: Vec2) {
  for (from, to) in @network.hops_between(start, stop) {
    if not @network.has_any_way(from, to) {
      @lay(from, to)
    } else if not @network.has_sound_way(from, to) {
      @stop_at(Cut { from, to, cause: :weak_stretch })
    }
  }
}

fn Surveyor.lay(edit self, from: Vec2, to: Vec2) {
  road = @new_road(from, to) else return @stop_at(Cut { from, to, cause: :no_room_to_bend })
  @network.roads.append(road.map(Piece.drafted))
  if @found.cut is none { @found.pieces.append(road) }
}

fn Surveyor.stop_at(edit self, cut: Cut) {
  if @found.cut is none { @found.cut = cut }
}

// It runs straight, unless it has to bend to keep off other roads, and is none if no bend does.
fn Surveyor.new_road(self, from: Vec2, to: Vec2) -> List<Piece>? {
  straight = split_at_shore(@terrain, from, to)
  if not @would_double(straight) { return straight }

  aside = (to - from).normalize_or_zero().perpendicular() * (to - from).length().clamp(4, 20)
  bent = swings.map(swing => {
    bend = on_map(from.mix(to, 0.5) + aside * swing)
    split_at_shore(@terrain, from, bend) + split_at_shore(@terrain, bend, to)
  })

  bent.filter(way => not @would_double(way)).min_by(way => way.any(it => it.current is not none))
}

fn Surveyor.would_double(self, pieces: [Piece]) -> Bool {
  @network.would_double(pieces.map(Piece.drafted))
}

// Points along the line, from its start to its end, all of them on the map. They cut each corner,
// unless `keeps_corner` says otherwise, given that and the spots before and after it.
fn points_along(line: [Vec2], keeps_corner: fn(Vec2, Vec2, Vec2) -> Bool) -> List<Vec2> {
  drawn = line.map(on_map)
  var last = drawn.first() else return []
  var points: List<Vec2> = [last]
  for k in 1..drawn.size {
    (corner, at) = (drawn[k - 1], drawn[k])
    if keeps_corner(last, corner, at) {
      last = corner
      points.push(last)
    }

    while (at - last).length() >= piece_length {
      last += (at - last).normalize_or_zero() * piece_length
      points.push(last)
    }
  }

  // A stub at the end is added to the piece before it.
  end = drawn[drawn.size - 1]
  is_stub = points.size > 1 and (end - last).length() < piece_length / 3
  if is_stub and not keeps_corner(points[points.size - 2], last, end) { _ = points.pop() }
  points + [end]
}

// The spots that the survey looks at, which are about a unit apart.
fn looks_between(from: Vec2, to: Vec2) -> List<Vec2> {
  steps = (to - from).length().to_int_clamped(1, 1000)
  List.filled_by(steps + 1, k => from.mix(to, F32(k) / F32(steps)))
}

fn current_at(terrain: Terrain, at: Vec2) -> Current {
  terrain.current(at).round().to_int_clamped(0, swiftest_current)
}

// Everything from the first water to the last counts as ice, so no land road ever crosses water.
fn split_at_shore(terrain: Terrain, from: Vec2, to: Vec2) -> List<Piece> {
  // None of the water that was seen runs faster than the ice is rated for.
  claim every piece in result {
    if piece.current is some(rated) {
      every at in looks_between(from, to) {
        if terrain.is_lake(at) { current_at(terrain, at) <= rated }
      }
    }
  }

  path = looks_between(from, to)
  steps = path.size - 1
  wet = path.map(at => terrain.is_lake(at))
  (some(first), some(last)) =
    (wet.find(true), wet.find_last_where(it => it)) else return [Piece { from, to, current: none }]

  // The ice spans at least two steps, since the ends of a single one could count as the same spot.
  enters = if F32(first) > shortest_landing { path[min(first - 1, steps - 2)] } else { from }
  leaves = if F32(steps - last) > shortest_landing { path[max(last + 1, 2)] } else { to }
  swiftest = path[first..=last].map(at => current_at(terrain, at)).max()
  pieces = [
    Piece { from, to: enters, current: none },
    Piece { from: enters, to: leaves, current: Current(swiftest else 0) },
    Piece { from: leaves, to, current: none },
  ]
  pieces.filter(piece => piece.from != piece.to)
}
