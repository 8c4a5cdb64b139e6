// The game that's being played, and how it's being watched.
import router
import shading { Vec2 }
import extra/gestures { Motion }
import widgets/toasts
import ../camera { Camera }
import ../game { Game }
import ../rules/roads { Village, depot, villages }
import ../rules/warnings { next_hard_night }
import ../rules/weather { Day }
import ../survey { Survey }
import ../wording

pub table Pace | title: Str     | ticks_per_second: F64 {
  paused       | "Pause"        | 0.0
  steady       | "Play"         | 8.0
  fast         | "Fast forward" | 32.0
}

// An address such as /?winter=7&day=30 opens that country on that day.
pub var game =
  Game(u16.of(number_in_address("winter")) else 1, day: Day.of(number_in_address("day")) else 1)

pub live seed = @game.seed

// This has an entry for each village.
pub live next_hard_nights = villages.map(village => next_hard_night(@game.haulage, village))

// The same winter, played alongside by the foreman alone, gives a score to beat.
var rival = copy @game
pub live par = @rival.score()

// This changes whenever a winter begins.
pub var winters_begun = 0
var has_read_report = false
pub live shows_report = @game.haulage.is_over() and not @has_read_report

pub var camera = Camera()
pub var pace = Pace.steady
pub var shows_help = false

// The stretch that was last tapped.
pub var picked: Size? = none

// Whether the player has drawn a road yet.
pub var has_built = false

// The part of the next tick that has gone by, which lets trucks move smoothly between ticks.
pub var part_tick = 0.0

// Nothing is saved, so leaving the page loses the winter.
task keep_the_winter {
  run while not @game.haulage.is_over()

  await router.ask_before_leaving("Leave this winter? Its roads will be lost.")
}

fn number_in_address(name: Str) -> Int { router.query(name)?.to_int() else 1 }

pub fn begin(winter: u16) {
  @game = Game(winter)
  @rival = @game
  (@camera, @pace, @picked, @part_tick, @has_read_report) = (Camera(), :steady, none, 0.0, false)
  @winters_begun += 1
  router.replace("/?winter={winter}")
}

pub fn begin_next() { begin(@seed +% 1) }

pub fn close_report() { @has_read_report = true }

pub fn pass_time(seconds: F64) {
  if @shows_help or @game.haulage.is_over() { return }
  @part_tick += seconds * @pace.ticks_per_second
  while @part_tick >= 1.0 {
    @game.tick()
    @rival.tick()
    @part_tick -= 1.0
  }
}

pub fn set_pace(chosen: Pace) { @pace = chosen }

pub fn toggle_pace(chosen: Pace) {
  @pace = if @pace == chosen { :steady } else { chosen }
}

pub fn show_help(is_shown: Bool) { @shows_help = is_shown }

pub fn resize(window: Vec2) { @camera.resize(window) }

pub fn bring_into_view(at: Vec2) { @camera.bring_into_view(at) }

pub fn show_depot() { bring_into_view(@game.places[depot]) }

pub fn move_camera(motion: Motion) { @camera.follow(motion) }

pub fn build(found: Survey) {
  if @game.obstacle(found) is some(obstacle) { toasts.show(wording.stopped_by(obstacle)) }
  @game.draw_road(found.pieces)
  @has_built = true
}

// The road's card closes, and any other stretch's stays with that stretch.
pub fn undo_road() {
  gone = @game.undo_road() else return
  id = @picked else return
  @picked = if gone.has(id) { none } else { gone.renumber(id) }
}

pub fn toggle_favorite(village: Village) { @game.toggle_favorite(village) }

pub fn set_least_load(crates: Int) { @game.set_least_load(crates) }

pub fn set_foreman(is_on: Bool) { @game.has_foreman = is_on }

pub fn pick(id: Size?) { @picked = id }

pub fn flood(id: Size) { @game.flood(id) }

pub fn set_resting(id: Size, is_resting: Bool) { @game.set_resting(id, is_resting) }
