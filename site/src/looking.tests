// Helpers for the tests that open the page, play on it, and look at its picture.
import shading { Vec2, vec2 }
import test_tabs { BrowserTab, css, open_blank_tab, wait }
import ./camera { Camera }
import ./game { Game }
import ./rules/weather { Day }

// The window is small, since a test's GPU is slow.
const window: Vec2 = vec2(960, 600)

// So many pass while open_map waits.
const ticks_to_open = 4

pub data Color { r: Int, g: Int, b: Int }

pub fn Color.brightness(self) -> Int { (@r + @g + @b) / 3 }

// The game as a page that was opened on that day shows it.
pub fn game_shown(seed: u16, day: Day = 1) -> Game {
  var game = Game(seed, day: day)
  for _ in 0..ticks_to_open { game.tick() }
  game
}

// Opens the page, and waits until it has drawn. A test that only reads text can skip the drawing.
pub fn open_map(
  address: Str,
  is_drawn: Bool = true,
  is_paused: Bool = false,
  has_touch: Bool = false,
) -> BrowserTab {
  tab = open_blank_tab()
  if has_touch { tab.add_touch_screen() }
  tab.add_gpu()
  tab.resize(window.x.to_int_clamped(), window.y.to_int_clamped())
  tab.set_frame_rate(4)
  tab.visit(address)
  tab.set_gpu_drawing(is_drawn)
  if is_paused { tab.click("Pause") }
  wait(500ms)
  tab
}

// Where a spot on the map is in the window, until the camera is moved.
pub fn in_window(at: Vec2) -> (F64, F64) {
  var camera = Camera()
  camera.resize(window)
  pixel = camera.to_window(at)
  (F64(pixel.x), F64(pixel.y))
}

pub fn color_at(tab: BrowserTab, at: Vec2) -> Color {
  (x, y) = in_window(at)
  color = tab.color_at(css("canvas"), x, y)
  Color { r: color.r, g: color.g, b: color.b }
}

// The colors at 25 spots, on a grid that reaches this far each way from the center.
pub fn colors_around(tab: BrowserTab, center: Vec2, reach: F32) -> List<Color> {
  List.filled_by(25, k => color_at(tab, center + (vec2(F32(k % 5), F32(k / 5)) - 2) * (reach / 2)))
}

// Lets time pass without drawing it, and then draws.
pub fn skip(tab: BrowserTab, time: Duration) {
  tab.set_gpu_drawing(false)
  wait(time)
  tab.set_gpu_drawing(true)
  wait(250ms)
}

// The first spot on a grid over the middle of the map that passes the test.
pub fn spot_where(is_wanted: fn(Vec2) -> Bool) -> Vec2 {
  List.filled_by(60 * 30, k => vec2(F32(k % 60), F32(k / 60)) * 20 + 200).first_where(is_wanted)
    else panic("there's no such spot")
}

pub fn point_at(tab: BrowserTab, at: Vec2) {
  (x, y) = in_window(at)
  tab.point_at(css("canvas"), x, y)
}

pub fn tap(tab: BrowserTab, at: Vec2) {
  point_at(tab, at)
  tab.pointer_down()
  tab.pointer_up()
}

// Draws a line, and doesn't let go.
pub fn drag(tab: BrowserTab, line: [Vec2]) {
  point_at(tab, line[0])
  tab.pointer_down()
  for at in line[1..] { point_at(tab, at) }
}

pub fn lay(tab: BrowserTab, line: [Vec2]) {
  drag(tab, line)
  tab.pointer_up()
}

pub fn press_keys(tab: BrowserTab, key: Str, times: Int) {
  for _ in 0..times { tab.press_in(css("canvas"), key) }
}

// Begins a line at the keyboard's cursor, and doesn't lay it.
pub fn hold_by_keys(tab: BrowserTab, arrow: Str, steps: Int) {
  press_keys(tab, "enter", 1)
  press_keys(tab, arrow, steps)
}

pub fn lay_by_keys(tab: BrowserTab, arrow: Str, steps: Int) {
  hold_by_keys(tab, arrow, steps)
  press_keys(tab, "enter", 1)
}

pub fn crew_has(tab: BrowserTab, hours: Int) -> Bool {
  tab.texts(css(".crew")) == ["Crew: {hours} hours"]
}
