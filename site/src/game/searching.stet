// Where the roads lie on the map, and what's near a spot.
part of game

fn Game.network(self) -> Network {
  Network {
    sites: @sites.map(site => site.at),
    roads: @haulage.stretches.map(stretch => {
      (from, to) = @ends_of(stretch)
      Road { from, to, condition: if is_weak(stretch) { :weak } else { :sound } }
    }),
  }
}

// Whether it wouldn't bear an empty truck now.
fn is_weak(stretch: Stretch) -> Bool { not stretch.bears(empty_truck_kilograms, 0, 0) }

// The ends of each weak stretch.
pub fn Game.weak_roads(self) -> List<(Vec2, Vec2)> {
  @haulage.stretches.filter(is_weak).map(stretch => @ends_of(stretch))
}

pub fn Game.ends_of(self, stretch: Stretch) -> (Vec2, Vec2) {
  (@places[stretch.from], @places[stretch.to])
}

// The nearest place on any site or stretch that's within reach.
pub fn Game.place_within(self, at: Vec2, reach: F32) -> Vec2? { @network().place_within(at, reach) }

// The nearest stretch that's within reach.
pub fn Game.stretch_within(self, at: Vec2, reach: F32) -> Size? {
  var found: Size? = none, nearest = reach
  for id, stretch in @haulage.stretches {
    (from, to) = @ends_of(stretch)
    distance = shapes.distance_to_segment(at, from, to)
    if distance < nearest { (found, nearest) = (id, distance) }
  }

  found
}
