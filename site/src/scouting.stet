// Finds a good line for a new road: over the ice where it can, and clear of the currents.
import shading { Vec2, vec2 }
import ./terrain { Terrain }

const cell_size: F32 = 25
const columns = 64
const rows = 40

// A knight's moves, as well as a king's, keep the line from zigzagging.
const moves: [(Int, Int); _] = [
  (1, 0), (0, 1), (-1, 0), (0, -1), (1, 1), (1, -1), (-1, 1), (-1, -1),
  (2, 1), (2, -1), (-2, 1), (-2, -1), (1, 2), (1, -2), (-1, 2), (-1, -2),
]

// A place that a road could begin at, and what it costs to get that far.
pub data Start { at: Vec2, cost: F32 }

// How the search came to a cell: from another cell, or from a start.
type Origin = cell(Int) | start(Vec2)
data Visit { cost: F32, cell: Int, origin: Origin }

// The cheapest line to the goal from any of the starts.
pub fn scout(terrain: Terrain, starts: [Start], goal: Vec2) -> List<Vec2> {
  require not starts.is_empty()

  going = List.filled_by(columns * rows, cell => hardship(terrain, center_of(cell)))
  var origins = Map<Int, Origin>(), waiting = Heap<Visit>()
  for start in starts {
    waiting.push(
      Visit { cost: start.cost, cell: cell_at(start.at), origin: :start(start.at) },
      is_cheaper,
    )
  }

  while not origins.has(cell_at(goal)) {
    visit = waiting.pop(is_cheaper) else panic("every cell can be reached")
    if origins.has(visit.cell) { continue }
    origins[visit.cell] = visit.origin
    for (across, down) in moves {
      next = neighbor(visit.cell, across, down) else continue
      if origins.has(next) { continue }
      distance = (center_of(next) - center_of(visit.cell)).length()
      cost = visit.cost + distance * (going[visit.cell] + going[next]) / 2
      waiting.push(Visit { cost, cell: next, origin: :cell(visit.cell) }, is_cheaper)
    }
  }

  smoothed(trace_back(origins, goal))
}

// The cost of a unit of road here. Still ice costs 1.0.
fn hardship(terrain: Terrain, at: Vec2) -> F32 {
  if terrain.is_lake(at) { 1 + terrain.current(at).powi(2) * 0.22 } else { 3.5 }
}

fn is_cheaper(one: Visit, other: Visit) -> Bool { one.cost < other.cost }

fn cell_at(at: Vec2) -> Int {
  (at.y / cell_size).to_int_clamped(0, rows - 1) * columns
    + (at.x / cell_size).to_int_clamped(0, columns - 1)
}

fn center_of(cell: Int) -> Vec2 {
  (vec2(F32(cell % columns), F32(cell / columns)) + 0.5) * cell_size
}

fn neighbor(cell: Int, across: Int, down: Int) -> Int? {
  (column, row) = (cell % columns + across, cell / columns + down)
  if 0 <= column < columns and 0 <= row < rows { row * columns + column } else { none }
}

fn trace_back(origins: Map<Int, Origin>, goal: Vec2) -> List<Vec2> {
  var line: List<Vec2> = [goal], cell = cell_at(goal)
  loop {
    match origins[cell] {
      :cell(before) => {
        line.push(center_of(before))
        cell = before
      }
      :start(at) => return [at] + line.reversed()
    }
  }
}

// Rounds the corners, and leaves the ends where they are.
fn smoothed(line: [Vec2]) -> List<Vec2> {
  List.filled_by(line.size, k => {
    if k == 0 or k == line.size - 1 { line[k] } else { (line[k - 1] + line[k] + line[k + 1]) / 3 }
  })
}

fn total_hardship(terrain: Terrain, line: [Vec2]) -> F32 {
  var total: F32 = 0
  for k in 1..line.size {
    for step in 0..20 {
      at = line[k - 1].mix(line[k], F32(step) / 20)
      total += hardship(terrain, at) * (line[k] - line[k - 1]).length() / 20
    }
  }

  total
}

test "a scouted line runs from the best start to the goal, and beats going straight" {
  (terrain, near, goal) = (Terrain(1), vec2(200, 820), vec2(1400, 280))
  line =
    scout(terrain, [Start { at: near, cost: 0 }, Start { at: vec2(1300, 300), cost: 9000 }], goal)
  expect line.first() == near and line.last() == goal
  expect total_hardship(terrain, line) < 0.9 * total_hardship(terrain, [near, goal])
}
