// What the pointer does on the map. A drag from a road draws another, any other drag moves the map,
// and a tap picks a stretch. The keyboard does the same with a cursor of its own.
import shading { Vec2, vec2 }
import extra/gestures
import ../draw/markings { Marking }
import ../rules/roads
import ../survey { Piece, Survey }
import ../terrain { on_map }
import ./session

// How far an arrow key moves the cursor, in the map's units. It can't step over a road.
const cursor_step: F32 = 20

var pointers = gestures.Pointers.new()

type Hand = keyboard | pointer(id: Int)

// A line that's being drawn, and the road that it would make. Only the hand that began it can carry
// it on, or lay it.
data HeldLine { hand: Hand, points: List<Vec2>, found: Survey = Survey {} }

var held: HeldLine? = none

// The part of that road that a plow could clear, and whether thin ice or a cut stops it there.
pub data Draft { pieces: List<Piece>, meets_thin_ice: Bool }

// What to show of the held line, if anything. It changes with the ice while the line is held.
pub live draft = if @held is some(line) { draft_of(line.found) } else { none }

// The place under the pointer, where a road would begin or end.
var junction: Vec2? = none

pub live can_draw = @junction is not none or @draft is not none

// Where the keyboard is pointing, if it has been used since the pointer was last pressed.
pub var cursor: Vec2? = none

task forget_the_last_country {
  restart on session.winters_begun

  drop_line()
  (@junction, @cursor) = (none, none)
}

task stop_drawing_at_the_end {
  run while session.game.haulage.is_over()

  drop_line()
  @junction = none
}

// The foreman may lay a road along a line that's being held, and an undo may take away the place
// where it began, or the one that's under the pointer. The thaw may cut it, or send it by land.
task follow_the_roads {
  restart on session.game.haulage.stretches.size,
    session.game.weak_roads(),
    @draft?.meets_thin_ice else false

  if @held is some(line) and not is_place(line.points[0]) { drop_line() }
  if @junction is some(at) and not is_place(at) { @junction = none }
  survey_line()
}

// ## Spots on the map

fn map_point(event: PointerEvent) -> Vec2 {
  session.camera.to_map(vec2(F32(event.x), F32(event.y)))
}

// How near the pointer has to be to a road. It's never less than a fingertip on the screen.
fn reach() -> F32 { max(24 / session.camera.pixels_per_unit(), 30) }

// Where a road would begin or end, which is nowhere once the winter is over.
fn place_under(at: Vec2) -> Vec2? {
  if session.game.haulage.is_over() { none } else { session.game.place_within(at, reach()) }
}

fn is_place(at: Vec2) -> Bool { session.game.place_within(at, reach()) == at }

fn pick(at: Vec2) {
  session.pick(session.game.stretch_within(at, reach()))
  drop_line()
}

// ## The held line

fn is_held_by(hand: Hand) -> Bool { @held?.hand == hand }

fn begin_line(at: Vec2, hand: Hand) {
  if place_under(at) is some(place) { @held = HeldLine { hand, points: [place] } }
}

fn extend_line(to: Vec2) {
  if edit @held is some(line) { line.points.push(to) }
  survey_line()
}

// The keyboard's line runs straight from where it began, since arrows would only draw stairs.
fn aim_line(to: Vec2) {
  if edit @held is some(line) { line.points.truncate(1) }
  extend_line(to)
}

// A line that ends near a road is joined to it, so that none looks joined and isn't.
fn survey_line() {
  line = @held else return
  found = match place_under(line.points[line.points.size - 1]) {
    some(place) => session.game.survey(line.points + [place])
    none => session.game.survey(line.points)
  }

  if edit @held is some(surveyed) { surveyed.found = found }
}

fn draft_of(found: Survey) -> Draft? {
  if found.is_empty() { return none }
  plowable = session.game.plowable(found.pieces)
  Draft {
    pieces: found.pieces[..plowable],
    meets_thin_ice: plowable < found.pieces.size or found.cut is not none,
  }
}

// It lays the very pieces that the draft and the hint were made from.
fn lay_line() {
  if @held is some(line) and line.points.size > 1 { session.build(line.found) }
  drop_line()
}

pub fn drop_line() { @held = none }

// ## The pointer

pub fn press(event: PointerEvent) {
  @pointers.press(event)
  @cursor = none
  drop_line()
  if @pointers.count() == 1 and event.button == 0 {
    begin_line(map_point(event), :pointer(event.id))
  }
}

pub fn move(event: PointerEvent) {
  @junction = if event.touch { none } else { place_under(map_point(event)) }
  motion = @pointers.move(event) else return
  if is_held_by(:pointer(event.id)) {
    extend_line(map_point(event))
  } else {
    session.move_camera(motion)
  }
}

pub fn lift(event: PointerEvent) {
  if @pointers.lift(event) {
    pick(map_point(event))
  } else if is_held_by(:pointer(event.id)) {
    lay_line()
  }
}

pub fn cancel(event: PointerEvent) {
  @pointers.cancel(event)
  drop_line()
}

pub fn leave() { @junction = none }

// ## The keyboard

// Returns false for a key that has nothing to do with the cursor, which starts at the depot.
pub fn key(event: KeyEvent) -> Bool {
  if event.ctrl or event.alt or event.meta { return false }
  at = @cursor else session.game.places[roads.depot]
  match event.key {
    "ArrowLeft" => move_cursor(at + vec2(-cursor_step, 0))
    "ArrowRight" => move_cursor(at + vec2(cursor_step, 0))
    "ArrowUp" => move_cursor(at + vec2(0, -cursor_step))
    "ArrowDown" => move_cursor(at + vec2(0, cursor_step))
    "Enter" => {
      begin_or_lay(at)
      put_cursor(at)
    }
    " " => {
      pick(at)
      put_cursor(at)
    }
    else => return false
  }

  event.prevent_default()
  true
}

// A line that a pointer is holding is left alone.
fn begin_or_lay(at: Vec2) {
  if @held is none { begin_line(at, :keyboard) } else if is_held_by(:keyboard) { lay_line() }
}

// The keyboard's line follows the cursor.
fn move_cursor(to: Vec2) {
  at = on_map(to)
  put_cursor(at)
  if is_held_by(:keyboard) { aim_line(at) }
}

fn put_cursor(at: Vec2) {
  (@cursor, @junction) = (at, place_under(at))
  session.bring_into_view(at)
}

// ## What's drawn

pub fn marks() -> List<Marking> {
  var all = markings.barriers(session.game)
  if @draft is some(draft) { all.append(markings.of_draft(session.game, draft.pieces)) }
  if session.picked is some(id) {
    (from, to) = session.game.ends_of(session.game.haulage.stretches[id])
    all.push(markings.ring(from, to, 15))
  }

  if @junction is some(at) { all.push(markings.ring(at, at, 11)) }
  if @cursor is some(at) { all.append(markings.crosshair(at)) }
  all
}
