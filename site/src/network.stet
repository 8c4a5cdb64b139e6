// The roads as they lie on the map, and where a new one joins them. Each stretch has ice of its
// own, so one that lay along another would bear trucks as if the other's had never worn it.
import shading { Vec2 }
import ./shapes { distance_to_segment }

// A line that passes this near a road or a site goes through it, which is how roads join. Any
// nearer, and the banks of two roads would overlap.
const junction_reach: F32 = 24
const site_reach: F32 = 40

// Roads whose middles are nearer than this look like one.
const overlap_reach: F32 = 3

// `sites` are the depot and the villages, and `roads` has the two ends of each stretch. Those that
// won't bear an empty truck are in `weak` too.
pub data Network {
  sites: List<Vec2> = [],
  roads: List<(Vec2, Vec2)> = [],
  weak: List<(Vec2, Vec2)> = [],
}

pub fn is_same_spot(one: Vec2, other: Vec2) -> Bool { (one - other).length_squared() < 1 }

// The place that a road here would join. The depot and the villages come before other places,
// unless it's right on one.
pub fn Network.place_near(self, at: Vec2) -> Vec2? {
  if @places().first_where(place => is_same_spot(place, at)) is some(place) { return place }
  if @sites.first_where(site => (site - at).length() < site_reach) is some(site) { return site }
  @place_within(at, junction_reach)
}

// The nearest place on any site or stretch that's within reach.
pub fn Network.place_within(self, at: Vec2, reach: F32) -> Vec2? {
  sites = @sites.filter(site => (site - at).length() < reach)
  roads = @roads.filter(((from, to)) => distance_to_segment(at, from, to) < reach)
  nearest_to(at, sites + ends(roads))
}

// The way from one spot to another, through each place that's in between. Each hop either follows
// roads that are there already, or needs a new one.
pub fn Network.hops_between(self, from: Vec2, to: Vec2) -> List<(Vec2, Vec2)> {
  if @runs_between(from, to) { return [(from, to)] }

  // Each half is shorter than the whole, or is there already, so this comes to an end.
  span = (to - from).length()
  in_the_way = @places().filter(place => {
    distance_to_segment(place, from, to) < junction_reach
      and ((place - from).length() < span or @runs_between(from, place))
      and ((to - place).length() < span or @runs_between(place, to))
  })

  place = nearest_to(from, in_the_way) else return [(from, to)]
  @hops_between(from, place) + @hops_between(place, to)
}

fn Network.places(self) -> List<Vec2> { copy @sites + ends(@roads) }

// Whether the roads lead from one spot to the other, and keep within reach of the straight way.
pub fn Network.runs_between(self, start: Vec2, goal: Vec2) -> Bool {
  @runs_over(start, goal, _ => true)
}

// The same, with no weak stretch on the way.
pub fn Network.is_sound_between(self, start: Vec2, goal: Vec2) -> Bool {
  @runs_over(start, goal, road => not @weak.has(road))
}

fn Network.runs_over(self, start: Vec2, goal: Vec2, is_usable: fn((Vec2, Vec2)) -> Bool) -> Bool {
  beside = @roads.filter(((from, to)) => {
    max(distance_to_segment(from, start, goal), distance_to_segment(to, start, goal))
        < junction_reach
      and is_usable((from, to))
  })

  var reached: List<Vec2> = [start]
  while beside.first_where(((from, to)) => is_among(from, reached) != is_among(to, reached))
      is some(road) {
    reached.extend([road.0, road.1])
  }

  is_among(goal, reached)
}

// Whether all of this road lies on the others.
pub fn lies_along_others(roads: [(Vec2, Vec2)], id: Size) -> Bool {
  (from, to) = roads[id]
  every tenth in 0..10 {
    at = from.mix(to, (F32(tenth) + 0.5) / 10)
    any k, other in roads { k != id and runs_through(other, at, to - from) }
  }
}

// Whether a road passes this spot, within 30° of this heading. One that only ends near it doesn't.
fn runs_through(road: (Vec2, Vec2), at: Vec2, heading: Vec2) -> Bool {
  (from, to) = road
  distance_to_segment(at, from, to) < overlap_reach
    and (at - from).dot(to - from) >= 0
    and (at - to).dot(to - from) <= 0
    and (to - from).normalize_or_zero().dot(heading.normalize_or_zero()).abs() > 0.866
}

// A quick test, which is only false for two roads that lie well apart.
pub fn may_touch(one: (Vec2, Vec2), other: (Vec2, Vec2)) -> Bool {
  distance_to_segment(one.0.mix(one.1, 0.5), other.0, other.1)
    < (one.1 - one.0).length() / 2 + overlap_reach
}

fn is_among(at: Vec2, places: [Vec2]) -> Bool { places.any(place => is_same_spot(place, at)) }

fn ends(roads: [(Vec2, Vec2)]) -> List<Vec2> {
  roads.map(road => road.0) + roads.map(road => road.1)
}

fn nearest_to(at: Vec2, places: [Vec2]) -> Vec2? {
  places.min_by(place => (place - at).length_squared().to_int_clamped())
}
