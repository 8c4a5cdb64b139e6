import random
import shading { vec2 }
import ./network { is_same_spot }
import ./terrain { map_size }

type Coordinate = Int where -200 <= it <= 1800

// Whether three corners, once they're on the map, turn by more than a right angle.
fn doubles_back(corners: [Vec2]) -> Bool {
  drawn = corners.map(at => at.max(vec2(0, 0)).min(map_size))
  (drawn[1] - drawn[0]).dot(drawn[2] - drawn[1]) < 0
}

test "pieces follow on from each other, and those on land never cross water" (
  corners: [(Coordinate, Coordinate); 3],
) {
  terrain = Terrain(1)
  line = corners.map(((x, y)) => vec2(F32(x), F32(y)))
  Survey { pieces, cut } = survey(terrain, Network {}, line)
  expect cut is none
  for k, piece in pieces {
    if doubles_back(line) {
      // It joins its own road, so an end may move to the nearest place on that.
      expect k == 0
        or pieces[..k].any(
          it => is_same_spot(it.from, piece.from) or is_same_spot(it.to, piece.from)
        )
      expect piece.length() < 2.5 * piece_length
    } else {
      expect k == 0 or (piece.from - pieces[k - 1].to).length() < 2
      expect piece.length() < 1.4 * piece_length
    }

    if piece.current is not none { continue }

    // The survey looks at every unit, so a road may graze the shore between two looks.
    for step in 0..=10 {
      expect terrain.height(piece.from.mix(piece.to, F32(step) / 10)) > -0.002
    }
  }
}

// Whether a piece is rated for the country that it crosses. This looks more closely than the survey
// does, and an end can move a little to join a place. So a road may graze the shore from either
// side, and a current may be out by less than a step of its scale.
pub fn suits(piece: Piece, terrain: Terrain) -> Bool {
  if is_same_spot(piece.from, piece.to) { return false }
  spots = List.filled_by(201, k => piece.from.mix(piece.to, F32(k) / 200))
  rated = piece.current else return spots.all(at => terrain.height(at) > -0.002)
  spots.any(at => terrain.height(at) < 0.002)
    and spots.all(at => not terrain.is_lake(at) or terrain.current(at) < F32(rated) + 1)
    and spots.any(at => terrain.current(at) > F32(rated) - 1)
}

test "in any country, ice is rated for the swiftest current that it crosses" (
  seed: u16,
  corners: [(Coordinate, Coordinate); 2],
) {
  terrain = Terrain(seed)

  // Going by the middle of the map, where there's always water, makes sure of some ice.
  line = [corners[0], (800, 500), corners[1]].map(((x, y)) => vec2(F32(x), F32(y)))
  Survey { pieces, cut } = survey(terrain, Network {}, line)
  expect cut is none
  for piece in pieces { expect suits(piece, terrain) }
}

test "a line that passes near a place goes through it" {
  nearby = Network {
    sites: [vec2(100, 100)],
    roads: [Road { from: vec2(400, 315), to: vec2(446, 315) }],
  }

  pieces = survey(Terrain(1), nearby, [vec2(130, 100), vec2(400, 100), vec2(400, 500)]).pieces
  expect pieces[0].from == nearby.sites[0] and pieces.any(piece => piece.to == vec2(400, 315))
}

test "a dot isn't a road" {
  expect survey(Terrain(1), Network {}, []).is_empty()
    and survey(Terrain(1), Network {}, [vec2(5, 5)]).is_empty()
}

test "land is three times as slow as ice" {
  by_land = Piece { from: vec2(0, 0), to: vec2(48, 0), current: none }
  expect by_land.ticks() == 24 and Piece { ..by_land, current: 0 }.ticks() == 8
}

// The proof about currents only covers the spots that are looked at.
test "the survey looks at both ends of a piece, and at least every two units between them" (
  ends: (Coordinate, u8, u8),
) {
  from = vec2(F32(ends.0), 500)
  to = from + vec2(F32(ends.1), F32(ends.2))
  looks = looks_between(from, to)
  expect is_same_spot(looks[0], from) and is_same_spot(looks[looks.size - 1], to)
  for k in 1..looks.size { expect (looks[k] - looks[k - 1]).length() < 2 }
}

// Whether each part of a road has another within 2 units of it, that runs the same way to within
// 20°. The survey is stricter, since an end can move a little to join a place.
pub fn runs_along(road: (Vec2, Vec2), others: [(Vec2, Vec2)]) -> Bool {
  heading = (road.1 - road.0).normalize_or_zero()
  every step in 1..20 {
    others.any(((from, to)) => {
      (along, offset) = ((to - from).normalize_or_zero(), road.0.mix(road.1, F32(step) / 20) - from)
      0 <= offset.dot(along) <= (to - from).length()
        and offset.dot(along.perpendicular()).abs() < 2
        and heading.dot(along).abs() > 0.94
    })
  }
}

test "among crowded roads, no piece of a line lies along older ones, or along its others" (
  seed: u16,
) {
  set_time_limit(5m)
  terrain = Terrain(seed)
  var rng = random.new(Int(seed)), stopped = 0
  for _ in 0..200 {
    corner = vec2(F32(rng.below(1400)), F32(rng.below(800)))
    spots = List.filled_by(13, _ => corner + vec2(F32(rng.below(120)), F32(rng.below(120))))
    older = spots[3..].chunks(2).map(ends => (ends[0], ends[1]))
    crowded = Network { roads: older.map(((from, to)) => Road { from, to }) }
    var surveyor = Surveyor { terrain, network: crowded }
    surveyor.follow(spots[..3])
    if surveyor.found.cut is some(cut) {
      expect cut.cause == :no_room_to_bend
      stopped += 1
    }

    laid = surveyor.network.drafted().map(road => (road.from, road.to))
    for k, road in laid {
      expect not runs_along(road, older + laid[..k] + laid[k + 1..])
    }
  }

  // About one of these lines in 1,500 has no room to get through.
  expect stopped <= 5
}
