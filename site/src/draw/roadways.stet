// The roads: a plowed lane between two banks, with pegs along it that show the strength of its ice.
import gpu
import graphics { RenderPass, Texture }
import shading { Quad, Rgb, Rgba, Vec2, abs, fract, noise, rgb, round, saturate, smoothstep, vec2 }
import ../game { Game }
import ../rules/roads { Stretch }
import ./ground { Spot, snow, snow_shadow }
import ./scene { Scene }
import ../shapes { distance_to_segment }

const lane_radius: F32 = 8.5
const bank_radius: F32 = 12
const peg_spacing: F32 = 12

// `plowed` runs from 0.0 to 1.0 as the plow goes along it.
pub data Roadway { from: Vec2, to: Vec2, is_ice: Bool, tonnes: F32, plowed: F32, has_plow: Bool }

pub fn Roadway.new(game: Game, stretch: Stretch, tick: F32) -> Roadway {
  (from, to) = game.ends_of(stretch)
  plowed = 1 - (F32(stretch.opens) - tick) / F32(stretch.ticks)
  Roadway {
    from,
    to,
    is_ice: stretch.surface is :ice(_),
    tonnes: F32(stretch.strength() else 0) / 1000,
    plowed: saturate(plowed),
    has_plow: 0 < plowed <= 1,
  }
}

pub fn Roadway.plow_at(self) -> Vec2 { @from.mix(@to, @plowed) }

// Red ice bears little more than an empty truck, and green ice bears a full one.
pub fn strength_color(tonnes: F32) -> Rgb {
  rgb(1, 0.04, 0.03)
    .mix(rgb(1, 0.55, 0.03), smoothstep(8, 12.5, tonnes))
    .mix(rgb(0.1, 0.95, 0.4), smoothstep(13.5, 18, tonnes))
}

// All of the banks go down before any lane, so that none lies across a junction.
pub fn draw(edit pass: RenderPass, roadways: gpu.Buffer<Roadway>, chart: Texture, scene: Scene) {
  pass.draw_quads(
    roadways,
    :alpha,
    road => Quad.stroke(road.from, road.to, bank_radius + 3),
    (pixel, road) => road.bank(Spot(chart, pixel.position_2d()), scene),
  )
  pass.draw_quads(
    roadways,
    :alpha,
    road => Quad.stroke(road.from, road.to, lane_radius + 2),
    (pixel, road) => road.lane(Spot(chart, pixel.position_2d()), scene),
  )
}

fn Roadway.bank(self, spot: Spot, scene: Scene) -> Rgba? {
  if @plowed == 0 { return none }
  outside = distance_to_segment(spot.at, @from, @plow_at()) - bank_radius + noise(spot.at / 4) * 1.6
  color = if @is_ice {
    snow
  } else {
    (snow_shadow * 0.8).mix(rgb(0.16, 0.13, 0.07), saturate(scene.spring * 3))
  }

  @worn(color, spot, scene, scene.coverage(outside) * 0.92)
}

fn Roadway.lane(self, spot: Spot, scene: Scene) -> Rgba? {
  if @plowed == 0 { return none }
  distance = distance_to_segment(spot.at, @from, @plow_at())
  across = (spot.at - @from).cross((@to - @from).normalize_or_zero())
  ruts = smoothstep(1, 0.2, abs(abs(abs(across) - 3.4) - 1.6))
  color = if @is_ice {
    rgb(0.006, 0.035, 0.12).mix(rgb(0.015, 0.13, 0.38), saturate(@tonnes / 22)) + ruts * 0.02
  } else {
    rgb(0.5, 0.54, 0.63).mix(rgb(0.42, 0.3, 0.17), saturate(scene.spring * 3)) * (1 - ruts * 0.25)
  }

  @worn(color, spot, scene, scene.coverage(distance - lane_radius))
}

// An ice road breaks up by its own strength, and so outlasts the lake around it.
fn Roadway.worn(self, color: Rgb, spot: Spot, scene: Scene, coverage: F32) -> Rgba {
  if not @is_ice { return color.with_alpha(coverage) }
  floes = spot.broken(color, @tonnes, scene)
  floes.rgb().with_alpha(floes.a * coverage)
}

// Where a road gives way before the lake does, it leaves a channel of open water.
pub fn draw_washouts(edit pass: RenderPass, roadways: [Roadway], chart: Texture, scene: Scene) {
  pass.draw_quads(
    gpu.Buffer.of(roadways.filter(road => road.is_ice and road.tonnes < ground.rotten_tonnes)),
    :alpha,
    road => Quad.stroke(road.from, road.to, bank_radius + 3),
    (pixel, road) => {
      spot = Spot(chart, pixel.position_2d())
      outside = distance_to_segment(spot.at, road.from, road.to) - bank_radius + spot.floe.luck * 6
      open = 1 - spot.broken(snow, road.tonnes, scene).a
      spot.water(scene).with_alpha(open * scene.coverage(max(outside, spot.inland())))
    },
  )
}

pub fn draw_pegs(edit pass: RenderPass, roadways: gpu.Buffer<Roadway>, scene: Scene) {
  pass.draw_quads(
    roadways,
    :alpha,
    road => Quad.stroke(road.from, road.to, bank_radius + 3),
    (pixel, road) => road.peg(pixel.position_2d(), scene),
  )
}

fn Roadway.peg(self, at: Vec2, scene: Scene) -> Rgba? {
  (length, ahead) = ((@to - @from).length(), (@to - @from).normalize_or_zero())
  (along, across) = ((at - @from).dot(ahead) / length, abs((at - @from).cross(ahead)))
  if along < 0 or along > 1 { return none }
  pegs = max(round(length / peg_spacing), 1)
  from_peg = (fract(along * pegs) - 0.5) * length / pegs

  // Ahead of the plow there's only a line of stakes.
  if along > @plowed {
    return rgb(1, 0.35, 0.05).with_alpha(scene.coverage(vec2(from_peg, across).length() - 1.6))
  }

  if not @is_ice or @tonnes < 1 { return none }
  distance = vec2(from_peg * 0.55, across - lane_radius + 0.6).length()

  // Pegs are reflectors. Dividing by the light cancels it out, so that they can be read at night.
  color = strength_color(@tonnes) * (1 - scene.night * 0.35) / scene.light
  color.with_alpha(scene.coverage(distance - 1.35))
}
