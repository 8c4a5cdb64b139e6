// The spruce, which stand in rows from north to south, so that nearer ones hide farther ones.
import gpu
import graphics { RenderPass }
import shading { Quad, Rgba, Vec2, abs, fract, rgb, saturate, sin, smoothstep, vec2 }
import ../camera { scenery }
import ../sites { Site }
import ../terrain { Terrain }
import ./ground { snow, snow_shadow }
import ./scene { Scene }
import ../shapes { cast_shadow, distance_to_segment, scatter }

const spacing: Vec2 = vec2(12, 8)
const columns = 200
const rows = 225

// A tree with no height has been felled.
data Tree { foot: Vec2, height: F32, luck: F32 }

pub type Forest { trees: gpu.Buffer<Tree> }

pub fn Forest.new(terrain: Terrain, sites: [Site]) -> Forest {
  var trees = List<Tree>()
  for k in 0..columns * rows {
    cell = vec2(F32(k % columns), F32(k / columns))
    (foot, luck) = (scenery.top_left + (cell + scatter(cell)) * spacing, scatter(cell + 500))
    density = terrain.forest(foot)
    if luck.x < density * 0.8 {
      trees.push(Tree { foot, height: 9 + density * 3 + luck.y * 8, luck: luck.y })
    }
  }

  var forest = Forest { trees: gpu.Buffer.of(trees) }
  for site in sites { forest.fell(site.at, site.at + vec2(0, 18), 58) }
  forest
}

// Fells the trees that are within `reach` of a line.
pub fn Forest.fell(edit self, from: Vec2, to: Vec2, reach: F32) {
  @trees.each((_, edit tree) => {
    if distance_to_segment(tree.foot - vec2(0, 4), from, to) < reach { tree.height = 0 }
  })
}

pub fn Forest.draw(self, edit pass: RenderPass, scene: Scene) {
  pass.draw_quads(
    @trees,
    :multiply,
    tree => cast_shadow(tree.foot, vec2(0.6, 1) * tree.height, scene.shadow),
    (pixel, _) => {
      inside = smoothstep(0.08, -0.12, abs(pixel.uv.x - 0.5) - pixel.uv.y * 0.45)
      shading.white.mix(snow_shadow, inside * 0.75).opaque()
    },
  )
  pass.draw_quads(
    @trees,
    :alpha,
    tree => Quad.rectangle(tree.foot - vec2(0, tree.height / 2), vec2(0.7, 1) * tree.height, 0),
    (pixel, tree) => tree.color_at(pixel.position_2d(), scene),
  )
}

// A spruce is three tiers of boughs, each with snow along its top, and it sways a little.
fn Tree.color_at(self, at: Vec2, scene: Scene) -> Rgba {
  down = 1 + (at.y - @foot.y) / @height
  sway = sin(scene.seconds * 1.1 + @foot.x * 0.02 + @luck * 2) * 0.02 * (1 - down)
  across = (at.x - @foot.x) / @height + sway
  tier = fract(down * 3.3)
  half_width = if down < 0.9 { down * 0.21 + tier * 0.09 } else { 0.03 }
  sunny = saturate(0.5 - across * scene.shadow.x * 9)
  needles = rgb(0.008, 0.04, 0.05).mix(rgb(0.035, 0.13 + @luck * 0.06, 0.1), sunny)
  dusting = smoothstep(0.55, 0.1, tier) * (0.12 + sunny * 0.4) * saturate(1 - scene.spring * 8)
  needles.mix(snow, dusting).with_alpha(scene.coverage((abs(across) - half_width) * @height))
}
