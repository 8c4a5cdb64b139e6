// What the pointer does on the map. A drag from a road draws another, any other drag moves the map,
// and a tap picks a stretch. The keyboard does the same with a cursor of its own.
import shading { Vec2, vec2 }
import extra/gestures
import ../draw/markings { Marking }
import ../rules/roads
import ../survey { Survey }
import ../terrain { map_size }
import ./session

// How far an arrow key moves the cursor, in the map's units. It can't step over a road.
const cursor_step: F32 = 20

var pointers = gestures.Pointers.new()

// The line that's being drawn, which is empty when there's none, and the road that it would make.
var line: List<Vec2> = []
pub var surveyed = Survey {}

// Only what began the line can carry it on, or lay it.
type Hand = keyboard | pointer(id: Int)
var holder: Hand? = none

// The part of that road that a plow could clear, which changes with the ice while the line is held.
pub live draft = @surveyed.pieces[..session.game.plowable(@surveyed.pieces)].list()
pub live meets_thin_ice = @draft.size < @surveyed.pieces.size or @surveyed.cut is not none

// The place under the pointer, where a road would begin or end.
pub var junction: Vec2? = none

// Where the keyboard is pointing, if it has been used since the pointer was last pressed.
pub var cursor: Vec2? = none

task forget_the_last_country {
  restart on session.winters_begun

  drop_draft()
  (@junction, @cursor) = (none, none)
}

// The foreman may lay a road along a line that's being held, and an undo may take away the place
// where it began, or the one that's under the pointer. The thaw may cut it, or send it by land, and
// the winter's end leaves no place to draw from.
task follow_the_roads {
  restart on session.game.haulage.stretches.size,
    session.game.weak_roads(),
    @meets_thin_ice,
    session.game.haulage.is_over()

  if @line.first() is some(start) and place_under(start) != start { drop_draft() }
  if @junction is some(at) and place_under(at) != at { @junction = none }
  survey_line()
}

fn map_point(event: PointerEvent) -> Vec2 {
  session.camera.to_map(vec2(F32(event.x), F32(event.y)))
}

// How near the pointer has to be to a road. It's never less than a fingertip on the screen.
fn reach() -> F32 { max(24 / session.camera.pixels_per_unit(), 30) }

// Where a road would begin or end, which is nowhere once the winter is over.
fn place_under(at: Vec2) -> Vec2? {
  if session.game.haulage.is_over() { none } else { session.game.place_within(at, reach()) }
}

// A line that ends near a road is joined to it, so that none looks joined and isn't.
fn line_to(at: Vec2) -> List<Vec2> {
  if place_under(at) is some(place) { @line + [place] } else { @line }
}

fn begin_line(at: Vec2, hand: Hand) {
  if place_under(at) is some(place) { (@line, @holder) = ([place], hand) }
}

fn extend_line(to: Vec2) {
  @line.push(to)
  survey_line()
}

fn survey_line() {
  if @line.last() is some(end) { @surveyed = session.game.survey(line_to(end)) }
}

// It lays the very pieces that the draft and the hint were made from.
fn end_line() {
  if @line.size > 1 { session.build(@surveyed) }
  drop_draft()
}

fn pick(at: Vec2) {
  session.pick(session.game.stretch_within(at, reach()))
  drop_draft()
}

pub fn press(event: PointerEvent) {
  @pointers.press(event)
  @cursor = none
  drop_draft()
  if @pointers.count() == 1 and event.button == 0 {
    begin_line(map_point(event), :pointer(event.id))
  }
}

pub fn move(event: PointerEvent) {
  @junction = if event.touch { none } else { place_under(map_point(event)) }
  motion = @pointers.move(event) else return
  if @holder == :pointer(event.id) {
    extend_line(map_point(event))
  } else {
    session.move_camera(motion)
  }
}

pub fn lift(event: PointerEvent) {
  if @pointers.lift(event) {
    pick(map_point(event))
  } else if @holder == :pointer(event.id) {
    end_line()
  }
}

// Returns false for a key that has nothing to do with the cursor, which starts at the depot.
pub fn key(event: KeyEvent) -> Bool {
  if event.ctrl or event.alt or event.meta { return false }
  at = @cursor else session.game.places[roads.depot]
  match event.key {
    "ArrowLeft" => move_cursor(at + vec2(-cursor_step, 0))
    "ArrowRight" => move_cursor(at + vec2(cursor_step, 0))
    "ArrowUp" => move_cursor(at + vec2(0, -cursor_step))
    "ArrowDown" => move_cursor(at + vec2(0, cursor_step))
    "Enter" => {
      begins = @holder is none
      if @holder == :keyboard { end_line() }
      move_cursor(at)
      if begins { begin_line(at, :keyboard) }
    }
    " " => {
      move_cursor(at)
      pick(at)
    }
    else => return false
  }

  event.prevent_default()
  true
}

// The keyboard's line runs straight from where it began, since arrows would only draw stairs.
fn move_cursor(to: Vec2) {
  at = to.max(Vec2.zero()).min(map_size)
  (@cursor, @junction) = (at, place_under(at))
  session.bring_into_view(at)
  if @holder != :keyboard { return }
  @line.truncate(1)
  extend_line(at)
}

pub fn cancel(event: PointerEvent) {
  @pointers.cancel(event)
  drop_draft()
}

pub fn leave() { @junction = none }

pub fn drop_draft() { (@line, @surveyed, @holder) = ([], Survey {}, none) }

pub fn marks() -> List<Marking> {
  var all = markings.barriers(session.game) + markings.of_draft(session.game, @draft)
  if session.picked is some(id) {
    (from, to) = session.game.ends_of(session.game.haulage.stretches[id])
    all.push(markings.ring(from, to, 15))
  }

  if @junction is some(at) { all.push(markings.ring(at, at, 11)) }
  if @cursor is some(at) { all.append(markings.crosshair(at)) }
  all
}
