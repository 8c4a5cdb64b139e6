// The cabins, the depot's sheds and the stacks of crates. They show what a village has in store:
// lumber builds cabins, fuel lights their windows, and flour sets their ovens smoking.
import gpu
import graphics { RenderPass }
import shading {
  Quad, Rgb, Rgba, Vec2, abs, direction, fract, random, rgb, saturate, smoothstep, vec2,
}
import ../game { Game }
import ../rules/crates { Crates, Good }
import ../rules/roads { Village, depot }
import ../sites { Site }
import ./ground { snow, snow_shadow }
import ./lamps { Lamp, lamplight }
import ./scene { Scene }
import ../shapes { box, cast_shadow, distance_to_segment }

const first_cabins = 3
const most_cabins = 9
const crates_per_box = 12

const paints: [Rgb; _] = [
  rgb(0.5, 0.05, 0.035), rgb(0.72, 0.4, 0.05), rgb(0.03, 0.2, 0.26), rgb(0.26, 0.11, 0.05),
]

pub table color_of(good: Good) -> Rgb {
  :fuel   => rgb(0.85, 0.09, 0.05)
  :flour  => rgb(0.98, 0.72, 0.16)
  :lumber => rgb(0.2, 0.5, 0.14)
}

pub type Kind = box | cabin

// `foot` is the middle of the front wall's bottom edge.
pub data Building {
  kind: Kind,
  foot: Vec2,
  size: Vec2,
  paint: Rgb,
  is_lit: Bool = false,
  is_baking: Bool = false,
}

// All of them, from north to south.
pub fn of_game(game: Game) -> List<Building> {
  var buildings = depot_yard(game.sites[depot].at, game.haulage.at_depot)
  for place, site in game.sites {
    village = Village.of(place) else continue
    buildings.append(cabins(site, game.haulage.in_store(village), lots_around(game, place)))
  }

  buildings.sorted_by(building => building.foot.y.to_int_clamped())
}

fn depot_yard(at: Vec2, stock: Crates) -> List<Building> {
  var yard = [(-18, -17, 36, 29), (19, -15, 26, 23)].list().map(((x, y, width, height)) => {
    (foot, size) = (at + vec2(F32(x), F32(y)), vec2(F32(width), F32(height)))
    Building {
      kind: :cabin,
      foot,
      size,
      paint: rgb(0.07, 0.11, 0.18),
      is_lit: true,
      is_baking: true,
    }
  })

  for good in Good.all {
    for k in 0..stock.count_of(good).ceil_div(crates_per_box) {
      foot = at + vec2(F32(Int(good) * 23 + k % 5 * 4) - 31, 38 - F32(k / 5) * 3.6)
      yard.push(Building { kind: :box, foot, size: vec2(3.8, 3.6), paint: color_of(good) })
    }
  }

  yard
}

// Spots for cabins spiral out from a village's middle, and keep off the lake and the roads.
fn lots_around(game: Game, place: Int) -> List<Vec2> {
  middle = game.places[place]
  roads = game.haulage.stretches
    .map(stretch => game.ends_of(stretch))
    .filter(((from, to)) => distance_to_segment(middle, from, to) < 70)
  List
    .filled_by(20, k => middle + direction(F32(k) * 2.4 + F32(place)) * (23 + F32(k) * 1.5))
    .filter(at => roads.all(((from, to)) => distance_to_segment(at, from, to) > 19))
    .filter(at => not game.terrain.is_lake(at + vec2(0, 8)))
}

fn cabins(site: Site, stock: Crates, lots: [Vec2]) -> List<Building> {
  built = first_cabins + (most_cabins - first_cabins) * stock.lumber / site.order.lumber
  List.filled_by(min(built, lots.size), k => Building {
    kind: :cabin,
    foot: lots[k] + vec2(0, 8),
    size: vec2(17, 17) + random(site.order.fuel * 100 + k) * 4,
    paint: paints[(site.order.flour + k) % paints.size],
    is_lit: stock.fuel > 0,
    is_baking: stock.flour > 0,
  })
}

pub fn Building.chimney(self) -> Vec2 { @foot + vec2(0.24, -1) * @size }

pub fn lamps(buildings: [Building], scene: Scene) -> List<Lamp> {
  buildings.filter(building => building.is_lit).map(building => Lamp {
    at: building.foot + vec2(-0.17, -0.24) * building.size,
    color: lamplight * (scene.night * 1.3),
    reach: building.size.x * 3,
  })
}

pub fn draw(edit pass: RenderPass, buildings: gpu.Buffer<Building>, scene: Scene) {
  pass.draw_quads(
    buildings,
    :multiply,
    building => cast_shadow(building.foot - vec2(0, 3), building.size, scene.shadow),
    (pixel, _) => {
      inside = smoothstep(0, -0.12, box(pixel.uv - 0.5, vec2(0.5, 0.5)))
      shading.white.mix(snow_shadow, inside * 0.7).opaque()
    },
  )
  pass.draw_quads(
    buildings,
    :alpha,
    building => Quad.rectangle(building.foot - vec2(0, building.size.y / 2), building.size + 2, 0),
    (pixel, building) => {
      at = (pixel.position_2d() - building.foot) / building.size
      match building.kind {
        :box => building.box_color(at, scene)
        :cabin => building.cabin_color(at, scene)
      }
    },
  )
}

// In both of these, `at` runs from (-0.5, -1) at the top left to (0.5, 0) at the bottom right.
fn Building.box_color(self, at: Vec2, scene: Scene) -> Rgba {
  outline = box(at + vec2(0, 0.5), vec2(0.5, 0.5))
  (@paint * (1 - smoothstep(-0.2, 0, outline) * 0.55)).with_alpha(scene.coverage(outline * @size.x))
}

fn Building.cabin_color(self, at: Vec2, scene: Scene) -> Rgba {
  wall = scene.coverage(box(at + vec2(0, 0.25), vec2(0.42, 0.25)) * @size.x)
  slope = abs(at.x) - 0.5 - (at.y + 0.46) * 0.3
  roof = scene.coverage(max(slope, abs(at.y + 0.66) - 0.2) * @size.x)
  chimney = scene.coverage(box(at - vec2(0.24, -0.88), vec2(0.05, 0.12)) * @size.x)
  window = scene.coverage(box(at - vec2(-0.17, -0.24), vec2(0.1, 0.08)) * @size.x)
  door = scene.coverage(box(at - vec2(0.18, -0.16), vec2(0.08, 0.16)) * @size.x)

  logs = @paint * (0.75 + fract(at.y * 9) * 0.35) * (0.55 + smoothstep(-0.46, -0.3, at.y) * 0.45)
  pane = if @is_lit { rgb(1.6, 1.1, 0.4) } else { rgb(0.02, 0.04, 0.08) }
  shingles =
    snow.mix(snow_shadow, 0.75 + at.y * 0.7).mix(@paint * 0.4 + 0.03, saturate(scene.spring * 5))
  eaves = smoothstep(-0.09, -0.02, max(slope, abs(at.y + 0.66) - 0.2))
  logs
    .mix(pane, window)
    .mix(@paint * 0.2, door)
    .mix(shingles.mix(@paint * 0.25, eaves), roof)
    .mix(rgb(0.07, 0.06, 0.07), chimney)
    .with_alpha(max(wall, max(roof, chimney)))
}

// Each chimney has a string of puffs, which rise, spread and drift downwind.
pub fn draw_smoke(edit pass: RenderPass, buildings: [Building], scene: Scene) {
  puffs = buildings.filter(building => building.is_baking).flat_map(building => {
    List.filled_by(7, k => {
      age = fract(scene.seconds * 0.16 + F32(k) / 7 + building.foot.x * 0.37)
      shading.Vec3.of(building.chimney() + vec2(age * age * 24, age * -26), age)
    })
  })

  pass.draw_quads(
    gpu.Buffer.of(puffs),
    :alpha,
    puff => Quad.square(puff.xy(), 2.5 + puff.z * 8),
    (pixel, puff) => {
      rgb(0.45, 0.47, 0.55)
        .with_alpha(smoothstep(0.5, 0.1, (pixel.uv - 0.5).length()) * (1 - puff.z) * 0.55)
    },
  )
}
