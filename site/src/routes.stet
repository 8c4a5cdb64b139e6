// The fastest ways from the depot, by Dijkstra's algorithm.
import ./rules/roads { Place, Stretch, depot }

// For each place that can be reached, the stretch by which its fastest route arrives.
pub type Routes { arrivals: Map<Place, Size> }

data Visit { ticks: Int, place: Place, by: Size }

// `is_usable` is given a stretch's position in the list.
pub fn Routes.new(stretches: [Stretch], is_usable: fn(Size) -> Bool) -> Routes {
  var exits = Map<Place, List<Size>>()
  for id, stretch in stretches {
    if not is_usable(id) { continue }
    exits.get_or_insert(stretch.from, []).push(id)
    exits.get_or_insert(stretch.to, []).push(id)
  }

  var arrivals = Map<Place, Size>(), waiting = Heap<Visit>()
  waiting.push(Visit { ticks: 0, place: depot, by: 0 }, is_sooner)
  while waiting.pop(is_sooner) is some(visit) {
    if arrivals.has(visit.place) { continue }
    arrivals[visit.place] = visit.by
    ids = exits.get(visit.place) else continue
    for id in ids {
      (ticks, place) = (visit.ticks + stretches[id].ticks, stretches[id].other_end(visit.place))
      waiting.push(Visit { ticks, place, by: id }, is_sooner)
    }
  }

  Routes { arrivals }
}

fn is_sooner(one: Visit, other: Visit) -> Bool { one.ticks < other.ticks }

pub fn Routes.reach(self, place: Place) -> Bool { @arrivals.has(place) }

// The stretches from the depot to a place, in order, or none if there's no way there.
pub fn Routes.to(self, goal: Place, stretches: [Stretch]) -> List<Size>? {
  var route = List<Size>(), place = goal
  while place != depot {
    id = try @arrivals.get(place)
    route.push(id)
    place = stretches[id].other_end(place)
  }

  route.reversed()
}
