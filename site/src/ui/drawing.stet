// What the pointer does on the map. A drag from a road draws another, any other drag moves the map,
// and a tap picks a stretch.
import shading { Vec2, vec2 }
import extra/gestures
import ../draw/markings { Marking }
import ../survey { Piece }
import ./session

var pointers = gestures.Pointers.new()

// The line that's being drawn, which is empty when there's none, and the road that it would make.
var line: List<Vec2> = []
pub var draft: List<Piece> = []

// The place under the pointer, where a road would begin or end.
pub var junction: Vec2? = none

fn map_point(event: PointerEvent) -> Vec2 {
  session.camera.to_map(vec2(F32(event.x), F32(event.y)))
}

// How near the pointer has to be to a road. It's never less than a fingertip on the screen.
fn reach() -> F32 { max(24 / session.camera.pixels_per_unit(), 30) }

fn place_under(event: PointerEvent) -> Vec2? {
  session.game.place_within(map_point(event), reach())
}

// A line that ends near a road is joined to it, so that none looks joined and isn't.
fn line_to(event: PointerEvent) -> List<Vec2> {
  if place_under(event) is some(place) { @line + [place] } else { @line }
}

pub fn press(event: PointerEvent) {
  @pointers.press(event)
  drop_draft()
  if @pointers.count() == 1 and event.button == 0 and place_under(event) is some(at) {
    @line = [at]
  }
}

pub fn move(event: PointerEvent) {
  @junction = if event.touch { none } else { place_under(event) }
  motion = @pointers.move(event) else return
  if @line.is_empty() {
    session.move_camera(motion)
  } else {
    @line.push(map_point(event))
    @draft = session.game.survey(line_to(event))
  }
}

pub fn lift(event: PointerEvent) {
  if @pointers.lift(event) {
    session.pick(session.game.stretch_within(map_point(event), reach()))
  } else if @line.size > 1 {
    session.build(line_to(event))
  }

  drop_draft()
}

pub fn cancel(event: PointerEvent) {
  @pointers.cancel(event)
  drop_draft()
}

pub fn leave() { @junction = none }

pub fn drop_draft() { (@line, @draft) = ([], []) }

pub fn marks() -> List<Marking> {
  var all = markings.barriers(session.game) + markings.of_draft(session.game, @draft)
  if session.picked is some(id) {
    (from, to) = session.game.ends_of(session.game.haulage.stretches[id])
    all.push(markings.ring(from, to, 15))
  }

  if @junction is some(at) { all.push(markings.ring(at, at, 11)) }
  all
}
