// The snow and the lakes, through to the breakup.
import graphics { Texture }
import shading { Rgb, Rgba, Vec2, abs, noise, rgb, rgba, saturate, sin, smoothstep, vec2 }
import ../camera { scenery }
import ../terrain { Terrain, rough }
import ./scene { Scene }
import ../shapes { Plate, plate_at }

pub const snow: Rgb = rgb(0.84, 0.88, 0.94)
pub const snow_shadow: Rgb = rgb(0.4, 0.52, 0.76)

const floe_size: F32 = 30

// In spring, ice that won't bear an empty truck begins to break up.
pub const rotten_tonnes: F32 = 5

// The terrain is slow to work out, so that's done once, and kept in a texture.
pub fn chart(terrain: Terrain) -> Texture {
  graphics.create_texture_by_drawing(
    1200,
    900,
    shading.transparent,
    (edit pass) => {
      pass.camera = scenery
      pass.fill_with_alpha(:replace, pixel => {
        at = pixel.position_2d()
        height = terrain.height(at)
        slope = vec2(terrain.height(at + vec2(2, 0)), terrain.height(at + vec2(0, 2))) - height
        rgba(height, slope.x * 50, slope.y * 50, terrain.current(at))
      })
    },
    sampler: graphics.Sampler { repeats: false, mipmaps: false },
  )
}

// What the chart says about one spot. `slope` is the rise in a hundred units. `floe` is the
// plate of ice that it will be part of in the thaw, and `floe_current` runs under that one's
// middle.
pub data Spot { at: Vec2, height: F32, slope: Vec2, current: F32, floe: Plate, floe_current: F32 }

pub fn Spot.new(chart: Texture, at: Vec2) -> Spot {
  (texel, floe) = (look_up(chart, at), plate_at(at / floe_size + noise(at / 13) * 0.22))
  floe_current = look_up(chart, floe.middle * floe_size).a
  Spot { at, height: texel.r, slope: texel.gb(), current: texel.a, floe, floe_current }
}

fn look_up(chart: Texture, at: Vec2) -> Rgba {
  chart.sample((at - scenery.top_left) / scenery.size)
}

// About how far it is to the shore, which is negative out on the lake.
pub fn Spot.inland(self) -> F32 { @height * 100 / max(@slope.length(), 0.08) }

pub fn Spot.color(self, scene: Scene) -> Rgb {
  ashore = scene.coverage(-@inland())
  if ashore == 1 { return @land(scene) }
  @lake(scene).mix(@land(scene), ashore)
}

fn Spot.land(self, scene: Scene) -> Rgb {
  grain = rough(@at / 22)
  facing = @slope.dot(scene.shadow) * (1.5 + @height * 3) + (grain - 0.5) * 0.35
  lit = smoothstep(-0.75, 0.35, facing)

  // The snow goes first from the slopes that face the sun, and last from the heights.
  bare =
    smoothstep(0, 0.04, scene.spring * 1.25 - 0.1 - grain * 0.6 - @height * 0.9 - @slope.y * 0.3)
  moss =
    rgb(0.22, 0.19, 0.1).mix(rgb(0.12, 0.27, 0.08), saturate(scene.spring * 2 + 0.5 - grain * 2))
  earth = rgb(0.36, 0.3, 0.2).mix(moss, smoothstep(2, 5, @inland())) * (0.55 + lit * 0.6)
  bank = 1 - smoothstep(2.5, 0, @inland()) * 0.2
  snow_shadow.mix(snow, lit).mix(earth, bare) * bank
}

fn Spot.lake(self, scene: Scene) -> Rgb {
  tonnes = scene.tonnes_at(@floe_current)
  depth = smoothstep(0, -0.2, @height)
  thick = rgb(0.17, 0.46, 0.68).mix(rgb(0.05, 0.25, 0.54), depth)
  feathered = @current + (rough(@at / 17) - 0.5) * 2.4
  clear = thick.mix(rgb(0.012, 0.07, 0.19), smoothstep(1.2, 6.5, feathered))

  // The wind combs the snow into drifts, and heaps it along the shore.
  windward = @at.rotate(vec2(0.92, 0.39)) / vec2(90, 30)
  heaped = rough(windward) + smoothstep(-22, 0, @inland()) * 0.3 - @current * 0.045
  drift = smoothstep(0.5, 0.85, heaped) * (1 - saturate(scene.spring * 3))
  rotten = rgb(0.42, 0.52, 0.58) * (0.75 + heaped * 0.5)
  surface =
    clear.mix(rotten, smoothstep(9, 2, tonnes) * saturate(scene.spring * 6)).mix(snow, drift * 0.8)
  floes = @broken(surface, tonnes, scene)
  if floes.a == 1 { floes.rgb() } else { @water(scene).mix(floes.rgb(), floes.a) }
}

// Ice of this color and strength. As the thaw weakens it, it parts into floes, which shrink away.
pub fn Spot.broken(self, color: Rgb, tonnes: F32, scene: Scene) -> Rgba {
  rot = saturate(1 - tonnes / rotten_tonnes) * saturate(scene.spring * 20)
  inset = (@floe.inset - rot.pow(1.2 + @floe.luck * 6) * 0.85) * floe_size
  seam = scene.line(abs(inset), 0.7) * (0.07 + rot * 0.7)
  whole = if rot > 0 {
    scene.coverage(-inset - (1 - saturate(rot * 5)) * scene.pixel)
  } else {
    1
  }

  (color * (0.96 + @floe.luck * 0.08)).mix(snow, seam).with_alpha(whole)
}

pub fn Spot.water(self, scene: Scene) -> Rgb {
  deep = rgb(0.03, 0.17, 0.2).mix(rgb(0.006, 0.045, 0.12), smoothstep(0, -0.12, @height))
  swell = noise(@at / vec2(15, 4) + vec2(scene.seconds * 0.5, sin(scene.seconds * 0.7)))
  ripple = swell * noise(@at / vec2(9, 3) - scene.seconds * 0.6)
  deep + rgb(0.1, 0.17, 0.22) * smoothstep(0.4, 0.8, ripple)
}
