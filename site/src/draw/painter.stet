// Draws a game. All that's on the GPU is kept here, so a game outlives the loss of its GPU.
import browser
import gpu
import graphics { Frame, Texture }
import shading { Rgb, Vec2, black, tanh }
import ../game { Game }
import ./buildings
import ./etching { Etching }
import ./forest { Forest }
import ./ground { Spot }
import ./lamps
import ./markings { Marking }
import ./roadways { Roadway }
import ./scene { Scene }
import ./sky { Flake }
import ./vehicles

// `cleared` has the ends of each stretch along which the trees have been felled.
pub type Painter {
  chart: Texture,
  forest: Forest,
  etchings: gpu.Buffer<Etching>,
  flakes: gpu.Buffer<Flake>,
  cleared: List<(Vec2, Vec2)> = [],
}

pub fn Painter.new(game: Game) -> Painter {
  Painter {
    chart: ground.chart(game.terrain),
    forest: Forest(game.terrain, game.sites),
    etchings: gpu.Buffer.of(game.cracks.map(Etching.new)),
    flakes: sky.flakes(),
  }
}

// Everything is drawn in its own color, and then multiplied by the light that falls on it.
pub fn Painter.draw(
  edit self,
  canvas: HTMLCanvasElement,
  game: Game,
  marks: [Marking],
  scene: Scene,
) {
  @catch_up(game)
  roads = game.haulage.stretches.map(stretch => Roadway(game, stretch, scene.tick))
  traffic = vehicles.of_game(game, roads, scene.tick)
  lanes = gpu.Buffer.of(roads)
  houses = buildings.of_game(game)
  lit = gpu.Buffer.of(buildings.lamps(houses, scene) + vehicles.lamps(traffic, scene))

  var frame = Frame.new(canvas)
  colors = frame.render_to_texture(frame.width, frame.height, black.opaque(), (edit pass) => {
    pass.camera = scene.view
    pass.fill(pixel => Spot(@chart, pixel.position_2d()).color(scene))
    roadways.draw(edit pass, lanes, @chart, scene)
    etching.draw(edit pass, @etchings, @chart, scene)
    roadways.draw_washouts(edit pass, roads, @chart, scene)
    roadways.draw_pegs(edit pass, lanes, scene)
    @forest.draw(edit pass, scene)
    buildings.draw(edit pass, gpu.Buffer.of(houses), scene)
    vehicles.draw(edit pass, gpu.Buffer.of(traffic), scene)
    buildings.draw_smoke(edit pass, houses, scene)
    sky.draw_geese(edit pass, scene)
  })

  // Light changes gently from place to place, so it can do with fewer pixels.
  (width, height) = (frame.width.ceil_div(2), frame.height.ceil_div(2))
  light = frame.render_to_texture(width, height, black.opaque(), (edit pass) => {
    pass.camera = scene.view
    pass.fill(pixel => sky.light_at(pixel.position_2d(), scene))
    lamps.shine(edit pass, lit)
  })

  frame.render_to_screen(black, (edit pass) => {
    pass.camera = scene.view
    pass.fill(pixel => {
      develop(pixel.sample(colors, pixel.uv).rgb() * pixel.sample(light, pixel.uv).rgb(), pixel.uv)
    })

    etching.draw_rings(edit pass, game.cracks, scene)
    lamps.glow(edit pass, lit)
    sky.draw_snow(edit pass, @flakes, scene)
    markings.draw(edit pass, marks, scene)
  })
}

// Etches the cracks and clears the roads that are new since the last frame. After an undo,
// it begins again from the whole forest.
fn Painter.catch_up(edit self, game: Game) {
  if @etchings.size != game.cracks.size { @etchings = gpu.Buffer.of(game.cracks.map(Etching.new)) }
  roads = game.haulage.stretches.map(stretch => game.ends_of(stretch))
  if roads.size < @cleared.size or roads[..@cleared.size] != @cleared {
    (@forest, @cleared) = (Forest(game.terrain, game.sites), [])
  }

  for (from, to) in roads[@cleared.size..] { @forest.fell(from, to, 17) }
  @cleared = roads
}

// Darkens the corners, and lets bright colors fade gently to white.
fn develop(color: Rgb, uv: Vec2) -> Rgb {
  vignette = 1.15 - (uv - 0.5).length_squared() * 0.55
  (color * vignette).map(tanh) * 1.15
}
