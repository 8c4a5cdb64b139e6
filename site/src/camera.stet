// Which part of the country the window shows.
import shading { Camera2d, Vec2, vec2 }
import extra/gestures { Motion }
import ./terrain { map_size }

// There's scenery beyond the map on every side, and the window never looks past it.
pub const scenery: Camera2d = Camera2d { top_left: vec2(-400, -400), size: map_size + 800 }
const closest_zoom: F32 = 4

// `window` is in pixels. At a `zoom` of 1 the map just fits in it.
pub type Camera { window: Vec2 = vec2(1280, 800), center: Vec2 = map_size / 2, zoom: F32 = 1 }

pub fn Camera.new() -> Camera { Camera {} }

pub fn Camera.pixels_per_unit(self) -> F32 {
  (fits, covers) = (@window / map_size, @window / scenery.size)
  max(min(fits.x, fits.y), max(covers.x, covers.y)) * @zoom
}

pub fn Camera.view(self) -> Camera2d {
  size = @window / @pixels_per_unit()
  Camera2d { top_left: @center - size / 2, size }
}

pub fn Camera.to_map(self, pixel: Vec2) -> Vec2 { @view().top_left + pixel / @pixels_per_unit() }

pub fn Camera.to_window(self, at: Vec2) -> Vec2 { (at - @view().top_left) * @pixels_per_unit() }

pub fn Camera.resize(edit self, window: Vec2) {
  @window = window.max(vec2(1, 1))
  @look_at(@center)
}

pub fn Camera.look_at(edit self, at: Vec2) {
  half = @view().size / 2
  @center = at.max(scenery.top_left + half).min(scenery.top_left + scenery.size - half)
}

// Moves no farther than it has to, to bring a spot well into view.
pub fn Camera.bring_into_view(edit self, at: Vec2) {
  reach = (@view().size / 2 - 140).max(Vec2.zero())
  @look_at(@center.max(at - reach).min(at + reach))
}

// Pans and zooms, so that what was under the gesture stays under it.
pub fn Camera.follow(edit self, motion: Motion) {
  (now, moved) = (vec2(F32(motion.x), F32(motion.y)), vec2(F32(motion.dx), F32(motion.dy)))
  held = @to_map(now - moved)
  @zoom = (@zoom * F32(motion.scale)).clamp(1, closest_zoom)
  @look_at(@center + held - @to_map(now))
}

test "zooming keeps the same spot under the pointer" {
  var camera = Camera()
  spot = camera.to_map(vec2(400, 300))
  camera.follow(Motion { x: 400.0, y: 300.0, scale: 2.0 })
  expect (camera.to_window(spot) - vec2(400, 300)).length() < 0.01
  expect camera.view().size == map_size / 2
}

test "a narrow window moves to show the depot, and a wide one has no need to" {
  var wide = Camera(), narrow = Camera()
  narrow.resize(vec2(390, 800))
  wide.bring_into_view(vec2(200, 800))
  narrow.bring_into_view(vec2(200, 800))
  expect wide == Camera() and 50 < narrow.to_window(vec2(200, 800)).x < 70
}

test "no window or drag shows what's past the scenery" (width: u16, height: u16, dx: i16, dy: i16) {
  var camera = Camera()
  camera.resize(vec2(F32(width), F32(height)))
  camera.follow(Motion { x: 0.0, y: 0.0, dx: F64(dx), dy: F64(dy) })
  before = camera.view().top_left - scenery.top_left
  after = scenery.size - before - camera.view().size
  expect min(min(before.x, before.y), min(after.x, after.y)) > -0.01
}
