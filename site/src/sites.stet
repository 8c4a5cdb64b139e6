// Where the depot and the villages stand, what they're called, and what they've ordered.
import math { tau }
import random
import shading { Vec2, direction, vec2 }
import ./rules/crates { Crates }
import ./rules/roads { depot, village_count, villages }
import ./terrain { Terrain }

// `sign` leads from its middle to where its name is shown.
pub data Site { name: Text, at: Vec2, sign: Vec2 = vec2(-80, 8), order: Crates = Crates {} }

const names: List<Text> = [
  "Kettle Bay", "Owl Narrows", "Tallow Point", "Little Ember", "Sedge Landing", "Pike's Rest",
  "Wick Harbor", "Marten Cove", "Last Lantern", "Old Tamarack", "Loon's End", "Two Smokes",
  "Hush Inlet", "Raven Stair",
]

// A village would sooner be far from any lake than this near its neighbor.
const elbow_room: F32 = 120

// The highway from the south comes in near here.
const highway_end: Vec2 = vec2(330, 860)

// The depot and then the villages, so that each one's position in the list is its Place.
pub fn settle(terrain: Terrain, seed: Int) -> List<Site> {
  var rng = random.new(seed)
  lots = building_lots(terrain)
  yards = lots.filter(lot => has_dry_yard(terrain, lot.at))
  yard = best(yards, lot => lot.appeal / (150 + (lot.at - highway_end).length()))
  var sites: List<Site> = [Site { name: "Depot", at: yard }]
  for name in rng.sample(names, village_count) {
    taken = sites.map(site => site.at)
    at = best(lots, lot => lot.appeal * (distance_to_nearest(taken, lot.at) - elbow_room))
    order = Crates {
      fuel: rng.between(38, 60),
      flour: rng.between(26, 44),
      lumber: rng.between(18, 36),
    }

    sites.push(Site { name, at, order })
  }

  for village in villages { sites[village].sign = sign_side(terrain, sites, village) }
  sites
}

data Lot { at: Vec2, appeal: F32 }

// Spots that have dry land all round them. They keep away from the window's edges, where the
// panels are, and those beside a lake have far more appeal.
fn building_lots(terrain: Terrain) -> List<Lot> {
  List
    .filled_by(66 * 33, k => vec2(150, 210) + vec2(F32(k % 66), F32(k / 66)) * 20)
    .filter(
      at => not terrain.is_lake(at) and wet_share(terrain, at, 16) + wet_share(terrain, at, 34) == 0
    )
    .map(at => Lot { at, appeal: 0.1 + min(wet_share(terrain, at, 64), 0.25) * 3.6 })
}

// The trucks park in a row to the south of the depot.
pub fn parking_spot(truck: Int) -> Vec2 { vec2(F32(truck) * 13 - 45, 62) }

fn has_dry_yard(terrain: Terrain, at: Vec2) -> Bool {
  [0, 2, 5, 7].all(truck => wet_share(terrain, at + parking_spot(truck), 18) == 0)
}

// How much of a circle lies on the lake, from 0.0 to 1.0.
fn wet_share(terrain: Terrain, center: Vec2, radius: F32) -> F32 {
  ring = List.filled_by(12, k => center + direction(F32(k) / 12 * tau) * radius)
  F32(ring.count(at => terrain.is_lake(at))) / 12
}

// A sign keeps clear of the panels, the other sites and their signs. It also favors dry land on the
// side away from the depot, where roads are least likely to run.
fn sign_side(terrain: Terrain, sites: [Site], village: Int) -> Vec2 {
  at = sites[village].at
  outward = (at - sites[depot].at).normalize_or_zero()
  taken = (sites[..village].list() + sites[village + 1..].list()).map(site => site.at)
    + sites[..village].map(site => site.at + site.sign)
  sides = [vec2(0, -74), vec2(0, 70), vec2(116, 0), vec2(-116, 0)]
  sides.filter(side => 210 <= at.y + side.y <= 850 and 90 < at.x + side.x < 1510).max_by(side => {
    room = min(distance_to_nearest(taken, at + side), 140)
    away = side.normalize_or_zero().dot(outward)
    (room + away * 20 - wet_share(terrain, at + side, 50) * 40).to_int_clamped()
  }) else panic("every lot has room to its north or its south")
}

fn best(lots: [Lot], score: fn(Lot) -> F32) -> Vec2 {
  lots.max_by(lot => (score(lot) * 10_000).to_int_clamped())?.at else panic("the map has no land")
}

fn distance_to_nearest(spots: [Vec2], at: Vec2) -> F32 {
  var nearest: F32 = 1e9
  for spot in spots { nearest = min(nearest, (spot - at).length()) }
  nearest
}
