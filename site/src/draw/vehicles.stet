// The trucks and the plows, seen from above. Each crate that's aboard is drawn on its truck.
import gpu
import graphics { RenderPass }
import math { tau }
import shading {
  Quad, Rgb, Rgba, Vec2, direction, floor, fract, modulo, rgb, saturate, sin, smoothstep, vec2,
}
import ../game { Game }
import ../rules/roads { depot }
import ../rules/trips { Leg, Trip }
import ../sites { parking_spot }
import ./buildings { color_of }
import ./ground { snow_shadow }
import ./lamps { Lamp }
import ./roadways { Roadway }
import ./scene { Scene }
import ../shapes { box }

// Vehicles are drawn larger than their shapes say, so that their loads can be seen from afar.
const scale: F32 = 1.2
const half_size: Vec2 = vec2(14, 4.6)

// Trucks keep to the right, by this much.
const lane_offset: F32 = 4.6

pub type Kind = parked | truck | plow

// The three counts are of the crates aboard.
pub data Vehicle {
  kind: Kind,
  at: Vec2,
  heading: Vec2,
  fuel: F32 = 0,
  flour: F32 = 0,
  lumber: F32 = 0,
}

pub fn of_game(game: Game, roadways: [Roadway], tick: F32) -> List<Vehicle> {
  var vehicles = List<Vehicle>()
  for truck, trip in game.haulage.trips {
    vehicles.push(if trip.is_parked() { parked(game, truck) } else { on_trip(game, trip, tick) })
  }

  for road in roadways {
    if not road.has_plow { continue }
    heading = (road.to - road.from).normalize_or_zero()
    vehicles.push(Vehicle { kind: :plow, at: road.plow_at(), heading })
  }

  vehicles
}

fn parked(game: Game, truck: Int) -> Vehicle {
  at = game.places[depot] + parking_spot(truck)
  Vehicle { kind: :parked, at, heading: vec2(0, -1) }
}

fn on_trip(game: Game, trip: Trip, tick: F32) -> Vehicle {
  leg = trip.legs[0]
  progress = saturate((tick - F32(leg.leaves)) / F32(leg.arrives - leg.leaves))
  (from, to) = (game.places[leg.from], game.places[leg.to])

  // Over the last few units of a leg, the truck swings round to face along the next.
  turn =
    modulo(bearing(game, trip.legs.get(1) else leg) - bearing(game, leg) + tau / 2, tau) - tau / 2
  swing = smoothstep(max(1 - 16 / (to - from).length(), 0), 1, progress)
  heading = direction(bearing(game, leg) + turn * swing)
  Vehicle {
    kind: :truck,
    at: from.mix(to, progress) + heading.perpendicular() * lane_offset,
    heading,
    fuel: F32(leg.load.fuel),
    flour: F32(leg.load.flour),
    lumber: F32(leg.load.lumber),
  }
}

fn bearing(game: Game, leg: Leg) -> F32 {
  offset = game.places[leg.to] - game.places[leg.from]
  offset.y.atan2(offset.x)
}

pub fn lamps(vehicles: [Vehicle], scene: Scene) -> List<Lamp> {
  var lit = List<Lamp>()
  for vehicle in vehicles {
    if vehicle.kind == :parked { continue }
    (at, ahead) = (vehicle.at, vehicle.heading)
    lit.push(Lamp {
      at: at + ahead * 17,
      color: rgb(0.95, 0.68, 0.3) * scene.night,
      reach: 95,
      beam: ahead,
    })

    lit.push(Lamp { at: at - ahead * 17, color: rgb(0.9, 0.12, 0.06) * scene.night, reach: 22 })
    lit.push(Lamp { at: at + ahead * 8, color: rgb(0.45, 0.36, 0.24) * scene.night, reach: 46 })
    if vehicle.kind == :plow {
      lit.push(Lamp { at, color: rgb(2, 0.8, 0.1) * saturate(sin(scene.seconds * 7)), reach: 40 })
    }
  }

  lit
}

fn Vehicle.quad(self, shift: Vec2) -> Quad {
  Quad {
    center: @at + shift,
    across: @heading * (17 * scale),
    down: @heading.perpendicular() * (10 * scale),
  }
}

pub fn draw(edit pass: RenderPass, vehicles: gpu.Buffer<Vehicle>, scene: Scene) {
  pass.draw_quads(
    vehicles,
    :multiply,
    vehicle => vehicle.quad(scene.shadow * 2.5),
    (pixel, _) => {
      inside = smoothstep(1.5, -1, box((pixel.uv - 0.5) * vec2(34, 20), half_size))
      shading.white.mix(snow_shadow * 0.8, inside).opaque()
    },
  )
  pass.draw_quads(
    vehicles,
    :alpha,
    vehicle => vehicle.quad(Vec2.zero()),
    (pixel, vehicle) => { vehicle.color_at((pixel.uv - 0.5) * vec2(34, 20), scene) },
  )
}

// `at` is measured from the vehicle's middle, with x toward its front.
fn Vehicle.color_at(self, at: Vec2, scene: Scene) -> Rgba {
  cab_outline = box(at - vec2(10, 0), vec2(4, 4.2))
  glass = scene.coverage(box(at - vec2(11, 0), vec2(0.9, 3.3)))
  paint = if @kind == :plow { rgb(1, 0.7, 0.02) } else { rgb(1, 0.3, 0.02) }
  cab = (paint * (1 - smoothstep(-1.2, 0, cab_outline) * 0.5)).mix(rgb(0.02, 0.04, 0.08), glass)

  bed = scene.coverage(box(at + vec2(4.2, 0), vec2(9.8, half_size.y)))
  blade = if @kind == :plow {
    scene.coverage(box(at - vec2(15.5 - at.y.abs() * 0.3, 0), vec2(1, 8)))
  } else {
    0
  }

  back = if @kind == :plow { paint * 0.55 } else { @cargo_color(at) }
  front = max(scene.coverage(cab_outline), blade)
  back.mix(cab, front).with_alpha(max(bed, front))
}

// The bed has two rows of six slots, and is loaded from the front.
fn Vehicle.cargo_color(self, at: Vec2) -> Rgb {
  cell = vec2((5.1 - at.x) / 3.1, at.y / 4 + 1)
  slot = floor(cell.x) * 2 + floor(cell.y)
  if cell.x < 0 or cell.x >= 6 or cell.y < 0 or cell.y >= 2 { return rgb(0.05, 0.05, 0.06) }
  color = if slot < @fuel {
    color_of(:fuel)
  } else if slot < @fuel + @flour {
    color_of(:flour)
  } else if slot < @fuel + @flour + @lumber {
    color_of(:lumber)
  } else {
    rgb(0.3, 0.28, 0.27)
  }

  color * (1 - smoothstep(-0.18, 0, box(cell.map(fract) - 0.5, vec2(0.5, 0.5))) * 0.4)
}
