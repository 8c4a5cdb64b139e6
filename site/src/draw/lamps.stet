// Lamps, which light the ground around them, and glow themselves.
import gpu
import graphics { RenderPass }
import shading { Quad, Rgb, Vec2, exp, rgb, smoothstep }

pub const lamplight: Rgb = rgb(1.0, 0.55, 0.18)

// A lamp with a `beam` shines that way, and one without shines all round.
pub data Lamp { at: Vec2, color: Rgb, reach: F32, beam: Vec2 = Vec2.zero() }

// Adds the light that falls on the ground.
pub fn shine(edit pass: RenderPass, lamps: gpu.Buffer<Lamp>) {
  pass.draw_quads(
    lamps,
    :add,
    lamp => Quad.square(lamp.at, lamp.reach),
    (pixel, lamp) => {
      offset = (pixel.position_2d() - lamp.at) / lamp.reach
      ahead = smoothstep(0.86, 0.99, offset.normalize_or_zero().dot(lamp.beam))
      spread = if lamp.beam.length_squared() > 0 { ahead * 2 } else { exp(offset.length() * -2.5) }
      lamp.color.with_alpha(spread * smoothstep(1, 0, offset.length()))
    },
  )
}

// Adds the bright point of each lamp.
pub fn glow(edit pass: RenderPass, lamps: gpu.Buffer<Lamp>) {
  pass.draw_quads(
    lamps,
    :add,
    lamp => Quad.square(lamp.at, 7),
    (pixel, lamp) => {
      distance = (pixel.position_2d() - lamp.at).length()
      lamp.color.with_alpha((exp(-distance * distance * 0.4) + 0.14) * smoothstep(7, 0, distance))
    },
  )
}
