// What the sky does to the picture: the shadows of clouds, the aurora, snow and geese.
import gpu
import graphics { RenderPass }
import shading {
  Quad, Rgb, Vec2, abs, black, exp, floor, fract, noise, rgb, sin, smoothstep, vec2, white,
}
import ../shapes { distance_to_segment, scatter }
import ./scene { Scene }

const flake_count = 1400

// The light that reaches a spot from the sky.
pub fn light_at(at: Vec2, scene: Scene) -> Rgb {
  drifted = at / 420 - vec2(0.035, 0.012) * scene.seconds
  cloud =
    smoothstep(0.5, 0.85, noise(drifted) * 0.7 + noise(drifted * 2.7) * 0.3 + scene.snowfall * 0.3)
  scene.light * white.mix(rgb(0.72, 0.78, 0.9), cloud) + aurora(at, scene) * scene.aurora
}

// The curtains are seen as the ice and the snow reflect them. Each has a sharp green hem, and rays
// that fade to violet toward the north.
fn aurora(at: Vec2, scene: Scene) -> Rgb {
  time = scene.seconds
  fold =
    noise(vec2(at.x / 380 + time * 0.06, time * 0.09)) * 330 + sin(at.x / 105 + time * 0.5) * 26
  above_hem = (330 + at.x * 0.12 + fold - at.y) / 300
  rays = noise(vec2((at.x + at.y * 0.18) / 16 + time * 0.9, time * 0.35)) * 0.55
    + noise(vec2(at.x / 130 - time * 0.3, 7)) * 0.75
  glow = smoothstep(-0.12, 0.05, above_hem) * exp(-abs(above_hem) * 1.9) * rays
  rgb(0.04, 0.62, 0.2).mix(rgb(0.42, 0.08, 0.42), smoothstep(0.2, 1, above_hem)) * glow
}

// Each flake has a place in the window where it begins, and a size from 0.0 to 1.0.
pub data Flake { start: Vec2, size: F32 }

fn Flake.new(k: Int) -> Flake {
  Flake { start: scatter(vec2(F32(k), 1)), size: scatter(vec2(F32(k), 2)).x }
}

pub fn flakes() -> gpu.Buffer<Flake> {
  gpu.Buffer.of(List.filled_by(flake_count, k => Flake.new(k)))
}

// A flake that leaves by one edge of the window comes back at the opposite one.
fn Flake.at(self, scene: Scene) -> Vec2 {
  wobble = vec2(sin(scene.seconds * 1.3 + @size * 90) * 0.006, 0)
  moved = @start + vec2(0.04, 0.06) * ((0.5 + @size) * scene.seconds) + wobble
  scene.view.top_left + moved.map(fract) * scene.view.size
}

pub fn draw_snow(edit pass: RenderPass, flakes: gpu.Buffer<Flake>, scene: Scene) {
  if scene.snowfall == 0 { return }
  pass.draw_quads(
    flakes,
    :alpha,
    flake => Quad.square(flake.at(scene), scene.view.size.y * (0.002 + flake.size.powi(4) * 0.004)),
    (pixel, flake) => {
      // The smallest flakes are the first to come and the last to go.
      is_falling = smoothstep(0, 0.1, scene.snowfall - flake.size)
      (scene.light + 0.25).with_alpha(
        smoothstep(0.5, 0.15, (pixel.uv - 0.5).length()) * is_falling * 0.85
      )
    },
  )
}

// Skeins of geese fly north from the first days of spring.
data Goose { at: Vec2, flap: F32 }

const skein_count = 4
const geese_per_skein = 13

fn geese(scene: Scene) -> List<Goose> {
  skeins = (scene.spring * 12).to_int_clamped(0, skein_count)
  List.filled_by(skeins * geese_per_skein, k => {
    (skein, rank) = (F32(k / geese_per_skein), F32(k % geese_per_skein - geese_per_skein / 2))
    flown = scene.seconds / 40 + skein * 0.29
    lead = vec2(150 + scatter(vec2(floor(flown), skein)).x * 1100, 1500)
      + vec2(400, -2100) * fract(flown)
    Goose {
      at: lead + vec2(rank * 13, abs(rank) * 15 + rank * 3),
      flap: sin(scene.seconds * 7 + rank),
    }
  })
}

pub fn draw_geese(edit pass: RenderPass, scene: Scene) {
  flock = gpu.Buffer.of(geese(scene))
  pass.draw_quads(
    flock,
    :alpha,
    goose => Quad.square(goose.at + scene.shadow * 26, 9),
    (pixel, goose) => { black.with_alpha(goose.coverage(pixel.uv, scene) * 0.2) },
  )
  pass.draw_quads(
    flock,
    :alpha,
    goose => Quad.square(goose.at, 9),
    (pixel, goose) => {
      // They're snow geese, which are white with black tips to their wings.
      tips = smoothstep(0.22, 0.27, abs(pixel.uv.x - 0.5))
      white.mix(black, tips).with_alpha(goose.coverage(pixel.uv, scene))
    },
  )
}

fn Goose.coverage(self, uv: Vec2, scene: Scene) -> F32 {
  at = vec2(abs(uv.x - 0.5), uv.y - 0.5) * 18
  body = distance_to_segment(at, vec2(0, -5), vec2(0, 3)) - 1
  wing = distance_to_segment(at, Vec2.zero(), vec2(5.5 + @flap * 1.5, 1.5 - @flap * 1.5)) - 1.1
  scene.coverage(min(body, wing))
}
