// A second way to survey a line, for when joining other roads has led it onto thin ice. Wherever
// the line is on land, the road keeps to land too. Elsewhere it goes as an ordinary one does.
part of survey

pub fn by_land(terrain: Terrain, take network: Network, line: [Vec2]) -> Survey {
  var surveyor = Surveyor { terrain, network }
  surveyor.follow_by_land(line)
  surveyor.found
}

fn Surveyor.follow_by_land(edit self, line: [Vec2]) {
  points = points_along(line, (from, corner, to) => @rounds_water(from, corner, to))
  var last = @joined(points.first() else return)
  for k in 1..points.size {
    (at, next) = (points[k], points[min(k + 1, points.size - 1)])
    (comes_by_land, leaves_by_land) = (@is_dry(points[k - 1], at), @is_dry(at, next))

    // It passes by a place that would draw it onto the water, on the way there or on the way on.
    place = @joined(at)
    leads_astray = (comes_by_land and not @can_pass(last, place))
      or (leaves_by_land and not @is_dry(place, next))
    stop = if leads_astray { at } else { place }

    if comes_by_land {
      // A weak road is no obstacle here, since a new one can go past it.
      for (from, to) in @dry_hops(last, stop) {
        if not @network.has_sound_way(from, to) { @lay(from, to) }
      }
    } else {
      @go(last, stop)
    }

    last = stop
  }
}

// It only goes through the places in between if that takes no new ice and no weak road.
fn Surveyor.dry_hops(self, start: Vec2, stop: Vec2) -> List<(Vec2, Vec2)> {
  hops = @network.hops_between(start, stop)
  if hops.all(((from, to)) => @can_pass(from, to)) { hops } else { [(start, stop)] }
}

// Whether it can get from one spot to the other by sound roads, or by a new one on land.
fn Surveyor.can_pass(self, from: Vec2, to: Vec2) -> Bool {
  @network.has_sound_way(from, to) or @is_dry(from, to)
}

// Whether cutting this corner would take the road off the land.
fn Surveyor.rounds_water(self, from: Vec2, corner: Vec2, to: Vec2) -> Bool {
  @is_dry(corner, to) and not @is_dry(from, to) and @is_dry(from, corner)
}

// Whether the straight way from one spot to the other is all on land.
fn Surveyor.is_dry(self, from: Vec2, to: Vec2) -> Bool {
  not looks_between(from, to).any(at => @terrain.is_lake(at))
}
