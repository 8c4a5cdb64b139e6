test "the fastest route may have more stretches, and avoids those that can't be used" {
  stretches = [(0, 1, 30), (9, 0, 5), (9, 1, 5), (2, 3, 1)].map(((from, to, ticks)) => Stretch {
    from,
    to,
    surface: :land,
    ticks,
  })

  expect Routes(stretches, _ => true).to(1, stretches) == some([1, 2])
  expect Routes(stretches, id => id != 2).to(1, stretches) == some([0])
  expect Routes(stretches, _ => true).to(2, stretches) is none
}

type Corner = Int where 0 <= it <= 5
type Ticks = Int where 1 <= it <= 30

// The fewest ticks from the depot to each place, found by trying every stretch over and over.
fn plain_times(stretches: [Stretch]) -> List<Int?> {
  var times: List<Int?> = [0, none, none, none, none, none]
  for _ in 0..times.size {
    for stretch in stretches {
      for (from, to) in [(stretch.from, stretch.to), (stretch.to, stretch.from)] {
        arrives = (times[from] else continue) + stretch.ticks
        times[to] = min(times[to] else arrives, arrives)
      }
    }
  }

  times
}

test "every place that can be reached has a route, and there's none faster" (
  roads: [(Corner, Corner, Ticks, Bool); 12],
) {
  stretches = roads.map(((from, to, ticks, is_resting)) => {
    Stretch { from, to, surface: :land, ticks, is_resting }
  })

  routes = Routes(stretches, id => not stretches[id].is_resting)
  for place, time in plain_times(stretches.filter(stretch => not stretch.is_resting)) {
    expect routes.to(place, stretches).map(route => route.sum(id => stretches[id].ticks)) == time
  }
}
