// The game that's being played, and how it's being watched.
import router
import shading { Vec2 }
import extra/gestures { Motion }
import widgets/toasts
import ../camera { Camera }
import ../game { Game }
import ../rules/roads { Village }
import ../rules/weather { Day }

const ticks_per_second = 8.0

// An address such as /?winter=7&day=30 opens that country on that day.
pub var game =
  Game(u16.of(number_in_address("winter")) else 1, day: Day.of(number_in_address("day")) else 1)

pub live seed = @game.seed
pub var camera = Camera()

// The part of the next tick that has gone by, which lets trucks move smoothly between ticks.
pub var part_tick = 0.0

fn number_in_address(name: Str) -> Int { router.query(name)?.to_int() else 1 }

pub fn pass_time(seconds: F64) {
  @part_tick += seconds * ticks_per_second
  while @part_tick >= 1.0 {
    @game.tick()
    @part_tick -= 1.0
  }
}

pub fn resize(window: Vec2) { @camera.resize(window) }

pub fn move_camera(motion: Motion) { @camera.follow(motion) }

pub fn build(line: [Vec2]) {
  pieces = @game.survey(line)
  if @game.affordable(pieces) < pieces.size {
    toasts.show("The crew ran out of hours. Carry on from the road's end when they've rested.")
  }

  @game.build(pieces)
}

pub fn toggle_favorite(village: Village) { @game.toggle_favorite(village) }
