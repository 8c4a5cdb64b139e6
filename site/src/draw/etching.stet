// The cracks in the ice, and the ring that spreads from each one as it opens.
import gpu
import graphics { RenderPass, Texture }
import shading { Quad, Rgba, Vec2, abs, floor, fract, mix, rgb, saturate, smoothstep, vec2 }
import ../cracks { Crack }
import ./ground { Spot }
import ./scene { Scene }
import ../shapes { scatter }

const ringing_ticks = 8

// `made` is the tick when it opened.
pub data Etching { at: Vec2, reach: Vec2, made: F32 }

pub fn Etching.new(crack: Crack) -> Etching {
  Etching { at: crack.at, reach: crack.reach, made: F32(crack.made) }
}

pub fn draw(edit pass: RenderPass, etchings: gpu.Buffer<Etching>, chart: Texture, scene: Scene) {
  pass.draw_quads(
    etchings,
    :alpha,
    crack => Quad {
      center: crack.at,
      across: crack.reach,
      down: crack.reach.perpendicular() * 0.45,
    },
    (pixel, crack) => crack.color_at(pixel.uv * 2 - 1, Spot(chart, pixel.position_2d()), scene),
  )
}

// `at` runs from (-1, -1) to (1, 1), with x along the crack. It has a trunk and two forks.
fn Etching.color_at(self, at: Vec2, spot: Spot, scene: Scene) -> Rgba? {
  if spot.height > 0 or abs(at.x) > (scene.tick - @made) / 2 { return none }
  seed = fract(@at.x * 0.37) * 90
  trunk = jagged(at.x * 3, seed) * 0.5 + jagged(at.x * 9, seed + 1) * 0.16
  (left, right) = (saturate(-0.25 - at.x), saturate(at.x - 0.1))
  fork = trunk + (right - left) * (0.8 + jagged(at.x * 7, seed + 2) * 0.6)
  distance = min(abs(at.y - trunk), abs(at.y - fork) + 0.004) * @reach.length() * 0.45
  strength =
    scene.line(distance, 0.85 - abs(at.x) * 0.6) * 0.8 + smoothstep(2.2, 0, distance) * 0.06
  if strength == 0 { return none }

  floes = spot.broken(rgb(0.8, 0.93, 1), scene.tonnes_at(spot.floe_current), scene)
  floes.rgb().with_alpha(floes.a * strength * smoothstep(1, 0.8, abs(at.x)))
}

// A line from -0.5 to 0.5 that has a corner at each whole number.
fn jagged(x: F32, seed: F32) -> F32 {
  mix(scatter(vec2(floor(x), seed)).x, scatter(vec2(floor(x) + 1, seed)).x, fract(x)) - 0.5
}

pub fn draw_rings(edit pass: RenderPass, cracks: [Crack], scene: Scene) {
  first_fresh = cracks.partition_point(crack => F32(crack.made + ringing_ticks) < scene.tick)
  pass.draw_quads(
    gpu.Buffer.of(cracks[first_fresh..].map(Etching.new)),
    :add,
    crack => Quad.square(crack.at, crack.reach.length()),
    (pixel, crack) => {
      age = saturate((scene.tick - crack.made) / ringing_ticks)
      ring = smoothstep(0.12, 0, abs((pixel.uv - 0.5).length() * 2.3 - age))
      rgb(0.3, 0.6, 0.8).with_alpha(ring * (1 - age).powi(2) * 0.6)
    },
  )
}
