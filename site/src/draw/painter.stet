// Draws a game. All that's on the GPU is kept here, so a game outlives the loss of its GPU.
import browser
import graphics { Frame, RenderPass, Texture }
import shading { Camera2d, Rgb, black, exp, vec2 }
import ../game { Game }
import ./ground { Spot }
import ./scene { Scene }

pub type Painter { chart: Texture }

pub fn Painter.new(game: Game) -> Painter { Painter { chart: ground.chart(game.terrain) } }

// Everything is drawn in its own color, and then multiplied by the light that falls on it.
pub fn Painter.draw(edit self, canvas: HTMLCanvasElement, scene: Scene) {
  var frame = Frame.new(canvas)
  colors = frame.render_to_texture(frame.width, frame.height, black.opaque(), (edit pass) => {
    pass.camera = scene.view
    pass.fill(pixel => Spot(@chart, pixel.position_2d()).color(scene))
  })

  frame.render_to_screen(black, (edit pass) => {
    pass.camera = scene.view
    pass.fill(pixel => develop(pixel.sample(colors, pixel.uv).rgb() * scene.light, pixel.uv))
  })
}

// Darkens the corners, and lets bright colors fade gently to white.
fn develop(color: Rgb, uv: shading.Vec2) -> Rgb {
  vignette = 1.08 - (uv - 0.5).length_squared() * 0.55
  (color * vignette).map(shading.tanh) * 1.12
}
