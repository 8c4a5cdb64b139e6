// The roads as they lie on the map, and where a new one joins them. Each stretch has ice of its
// own, so one that lay along another would bear trucks as if the other's had never worn it.
import shading { Vec2 }
import ./shapes { distance_to_segment }

// A line that passes this near a road or a site goes through it, which is how roads join. Any
// nearer, and the banks of two roads would overlap.
const junction_reach: F32 = 24
const site_reach: F32 = 40

// Roads whose middles are nearer than this look like one.
const overlap_reach: F32 = 3

// A weak road won't bear an empty truck. A drafted one is part of the line that's being surveyed.
pub type Condition = sound | weak | drafted

pub data Road { from: Vec2, to: Vec2, condition: Condition = :sound }

// `sites` are the depot and the villages, and `roads` has an entry for each stretch.
pub data Network { sites: List<Vec2> = [], roads: List<Road> = [] }

pub fn is_same_spot(one: Vec2, other: Vec2) -> Bool { (one - other).length_squared() < 1 }

// The place that a road here would join. The depot and the villages come before other places,
// unless it's right on one.
pub fn Network.place_near(self, at: Vec2) -> Vec2? {
  if @places().first_where(place => is_same_spot(place, at)) is some(place) { return place }
  if @sites.first_where(site => (site - at).length() < site_reach) is some(site) { return site }
  @place_within(at, junction_reach)
}

// The nearest place on any site or stretch that's within reach.
pub fn Network.place_within(self, at: Vec2, reach: F32) -> Vec2? {
  sites = @sites.filter(site => (site - at).length() < reach)
  roads = @roads.filter(road => distance_to_segment(at, road.from, road.to) < reach)
  nearest_to(at, sites + ends(roads))
}

// The way from one spot to another, through each place that's in between. Each hop either follows
// roads that are there already, or needs a new one.
pub fn Network.hops_between(self, from: Vec2, to: Vec2) -> List<(Vec2, Vec2)> {
  if @has_any_way(from, to) { return [(from, to)] }

  // Each half is shorter than the whole, or is there already, so this comes to an end.
  span = (to - from).length()
  in_the_way = @places().filter(place => {
    distance_to_segment(place, from, to) < junction_reach
      and ((place - from).length() < span or @has_any_way(from, place))
      and ((to - place).length() < span or @has_any_way(place, to))
  })

  place = nearest_to(from, in_the_way) else return [(from, to)]
  @hops_between(from, place) + @hops_between(place, to)
}

fn Network.places(self) -> List<Vec2> { copy @sites + ends(@roads) }

// ## Following the roads that are there

// Whether roads lead straight from one spot to the other, even if some of them are weak.
pub fn Network.has_any_way(self, start: Vec2, goal: Vec2) -> Bool {
  connects(@roads.filter(road => road.keeps_near(start, goal)), start, goal)
}

// Whether they do so with no weak road on the way.
pub fn Network.has_sound_way(self, start: Vec2, goal: Vec2) -> Bool {
  usable = @roads.filter(road => road.condition != :weak and road.keeps_near(start, goal))
  connects(usable, start, goal)
}

// Whether both its ends are within reach of the straight way from one spot to the other.
fn Road.keeps_near(self, start: Vec2, goal: Vec2) -> Bool {
  max(distance_to_segment(@from, start, goal), distance_to_segment(@to, start, goal))
    < junction_reach
}

fn connects(roads: [Road], start: Vec2, goal: Vec2) -> Bool {
  var reached: List<Vec2> = [start]
  while roads.first_where(it => is_among(it.from, reached) != is_among(it.to, reached))
      is some(road) {
    reached.extend([road.from, road.to])
  }

  is_among(goal, reached)
}

// ## Keeping off them

pub fn Network.drafted(self) -> List<Road> { @roads.filter(road => road.condition == :drafted) }

// Whether drafting these would leave any drafted road, old or new, lying wholly along others.
pub fn Network.would_double(self, added: [Road]) -> Bool {
  roads = copy @roads + added
  any id, road in roads {
    road.condition == :drafted
      and added.any(new => may_touch(new, road))
      and lies_along_others(roads, id)
  }
}

// Whether all of this road lies on the others.
fn lies_along_others(roads: [Road], id: Size) -> Bool {
  (from, to) = (roads[id].from, roads[id].to)
  every tenth in 0..10 {
    at = from.mix(to, (F32(tenth) + 0.5) / 10)
    any k, other in roads { k != id and runs_through(other, at, to - from) }
  }
}

// Whether a road passes this spot, within 30° of this heading. One that only ends near it doesn't.
fn runs_through(road: Road, at: Vec2, heading: Vec2) -> Bool {
  (from, to) = (road.from, road.to)
  distance_to_segment(at, from, to) < overlap_reach
    and (at - from).dot(to - from) >= 0
    and (at - to).dot(to - from) <= 0
    and (to - from).normalize_or_zero().dot(heading.normalize_or_zero()).abs() > 0.866
}

// A quick test, which is only false for two roads that lie well apart.
fn may_touch(one: Road, other: Road) -> Bool {
  distance_to_segment(one.from.mix(one.to, 0.5), other.from, other.to)
    < (one.to - one.from).length() / 2 + overlap_reach
}

// ## Spots

fn is_among(at: Vec2, places: [Vec2]) -> Bool { places.any(place => is_same_spot(place, at)) }

fn ends(roads: [Road]) -> List<Vec2> { roads.map(road => road.from) + roads.map(road => road.to) }

fn nearest_to(at: Vec2, places: [Vec2]) -> Vec2? {
  places.min_by(place => (place - at).length_squared().to_int_clamped())
}
