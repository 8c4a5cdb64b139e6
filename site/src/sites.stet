// Where the depot and the villages stand, what they're called, and what they've ordered.
import math { tau }
import random
import shading { Vec2, direction, vec2 }
import ./rules/crates { Crates }
import ./rules/roads { village_count }
import ./terrain { Terrain }

// `sign` leads from its middle to where its name is shown.
pub data Site { name: Text, at: Vec2, sign: Vec2 = vec2(-80, 8), order: Crates = Crates {} }

const names: List<Text> = [
  "Kettle Bay", "Owl Narrows", "Tallow Point", "Little Ember", "Sedge Landing", "Pike's Rest",
  "Wick Harbor", "Marten Cove", "Last Lantern", "Old Tamarack", "Loon's End", "Two Smokes",
  "Hush Inlet", "Raven Stair",
]

// A village would sooner be far from any lake than this near its neighbor.
const elbow_room: F32 = 120

// The highway from the south comes in near here.
const highway_end: Vec2 = vec2(330, 860)

// The depot and then the villages, so that each one's position in the list is its Place.
pub fn settle(terrain: Terrain, seed: Int) -> List<Site> {
  var rng = random.new(seed)
  lots = building_lots(terrain)
  depot = best(lots, lot => lot.appeal / (150 + (lot.at - highway_end).length()))
  var sites: List<Site> = [Site { name: "Depot", at: depot }]
  for name in rng.sample(names, village_count) {
    at = best(lots, lot => lot.appeal * (distance_to_nearest(sites, lot.at) - elbow_room))
    order = Crates {
      fuel: rng.between(38, 60),
      flour: rng.between(26, 44),
      lumber: rng.between(18, 36),
    }

    sites.push(Site { name, at, sign: inland_side(terrain, at), order })
  }

  sites
}

data Lot { at: Vec2, appeal: F32 }

// Spots that have dry land all round them. They keep away from the window's edges, where the
// panels are, and those beside a lake have far more appeal.
fn building_lots(terrain: Terrain) -> List<Lot> {
  List
    .filled_by(66 * 33, k => vec2(150, 210) + vec2(F32(k % 66), F32(k / 66)) * 20)
    .filter(
      at => not terrain.is_lake(at) and wet_share(terrain, at, 16) + wet_share(terrain, at, 34) == 0
    )
    .map(at => Lot { at, appeal: 0.1 + min(wet_share(terrain, at, 64), 0.25) * 3.6 })
}

// How much of a circle lies on the lake, from 0.0 to 1.0.
fn wet_share(terrain: Terrain, center: Vec2, radius: F32) -> F32 {
  ring = List.filled_by(12, k => center + direction(F32(k) / 12 * tau) * radius)
  F32(ring.count(at => terrain.is_lake(at))) / 12
}

// The driest side, since the roads mostly come in from the lake. It keeps clear of the panels.
fn inland_side(terrain: Terrain, at: Vec2) -> Vec2 {
  sides = [vec2(0, -74), vec2(0, 70), vec2(112, 0), vec2(-112, 0)]
  sides
      .filter(side => 200 <= at.y + side.y <= 850 and 90 < at.x + side.x < 1510)
      .min_by(side => (wet_share(terrain, at + side, 50) * 4).to_int_clamped())
    else panic("every lot has room to its north or its south")
}

fn best(lots: [Lot], score: fn(Lot) -> F32) -> Vec2 {
  lots.max_by(lot => (score(lot) * 10_000).to_int_clamped())?.at else panic("the map has no land")
}

pub fn distance_to_nearest(sites: [Site], at: Vec2) -> F32 {
  var nearest: F32 = 1e9
  for site in sites { nearest = min(nearest, (site.at - at).length()) }
  nearest
}

test "the sites are on land and well apart, and have different names" (seed: u16) {
  set_time_limit(2m)
  terrain = Terrain(seed)
  sites = settle(terrain, Int(seed))
  expect Set.of(sites.map(site => copy site.name)).size == 1 + village_count
  for k, site in sites {
    expect not terrain.is_lake(site.at) and distance_to_nearest(sites[..k], site.at) > 100
  }
}

test "the wettest countries still have room for their villages" {
  seed = each(9822, 15_828, 56_505)
  sites = settle(Terrain(u16(seed)), seed)
  for k, site in sites { expect distance_to_nearest(sites[..k], site.at) > 100 }
}
