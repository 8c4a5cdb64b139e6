// The canvas: it keeps a GPU, moves the game on at each frame, and has it drawn.
import browser
import gpu
import graphics
import shading { vec2 }
import extra/gestures
import ../draw/painter { Painter }
import ../draw/scene { Scene }
import ./drawing
import ./session

// A hidden tab gets no frames, and the winter shouldn't leap ahead when it comes back.
const longest_frame_seconds = 0.25

var screen: HTMLCanvasElement? = none
var has_gpu: Bool? = none

// A browser may take its GPU away, as after a long sleep, and then have none for a while.
task find_gpu {
  loop {
    @has_gpu = await gpu.start()
    if @has_gpu == true {
      await gpu.lost()
      @has_gpu = none
    }

    await sleep(2s)
  }
}

task play {
  run while @has_gpu == true and @screen is some(canvas)
  restart on session.winters_begun

  fit(canvas)
  session.show_depot()
  var painter = Painter(session.game)
  var last_frame = await Window.next_frame(), seconds = 0.0
  loop {
    now = await Window.next_frame()
    passed = min((now - last_frame) / 1000.0, longest_frame_seconds)
    (last_frame, seconds) = (now, seconds + passed)
    session.pass_time(passed)

    fit(canvas)
    tick = F32(F64(session.game.haulage.now) + session.part_tick)
    scene = Scene(session.game, tick, F32(seconds), session.camera.view(), canvas.width)
    painter.draw(canvas, session.game, drawing.marks(), scene)
  }
}

fn fit(canvas: HTMLCanvasElement) {
  graphics.resize_to_display(canvas)
  session.resize(vec2(F32(canvas.client_width), F32(canvas.client_height)))
}

fn steer(event: KeyEvent) {
  if drawing.key(event) { return }
  (width, height) = Window.size()
  if gestures.key(event, F64(width), F64(height)) is some(motion) { session.move_camera(motion) }
}

pub view MapCanvas() {
  <canvas
    role="img"
    aria-label="A map of frozen lakes. Drag from a road to draw another, or use the arrows and Enter."
    class.can-draw={drawing.can_draw}
    tabindex="0"
    on.keydown={steer(event)}
    on.mount={@screen = element}
    on.pointerdown={drawing.press(event)}
    on.pointermove={drawing.move(event)}
    on.pointerup={drawing.lift(event)}
    on.pointercancel={drawing.cancel(event)}
    on.pointerleave={drawing.leave()}
    on.wheel.prevent={session.move_camera(gestures.wheel(event, always_zooms: true))}
  ></canvas>
  if @has_gpu == false { <p class="no-gpu" role="alert">"This page needs WebGPU."</p> }
}
