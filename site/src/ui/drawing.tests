import test_tabs { BrowserTab, css, open_tab, wait }
import ../game { Game, cost }
import ../landmarks {
  ThawDay, across_the_inlet, far_from_roads, first_depot, north_road, past_a_melted_road,
  road_by_land,
}
import ../looking {
  Color, color_at, colors_around, crew_has, drag, game_shown, hold_by_keys, in_window, lay,
  lay_by_keys, open_map, point_at, press_keys, skip, tap,
}
import ../rules/weather { Day, Tick, last_tick }
import ../terrain { map_size }
import ../wording

with test_tabs

test "a drag from the depot shows a draft, which is then plowed into a road" {
  set_time_limit(12m)
  (tab, depot) = (open_map("/"), game_shown(1).places[0])
  (middle, end) = (depot + vec2(0, -130), depot + vec2(0, -230))
  before = color_at(tab, middle)
  drag(tab, [depot, middle, end])
  wait(250ms)
  expect tab.texts(css(".hint")) == ["12 km, for 20 hours of the crew's work"]
  drafted = color_at(tab, middle)
  expect drafted.r > drafted.b + 60

  tab.pointer_up()
  expect tab.count(css(".hint")) == 0 and crew_has(tab, 70)
  skip(tab, 18s)
  expect color_at(tab, middle).r < 90 and color_at(tab, middle).g < before.g - 40
}

test "a road that's too long for the crew says so, and a drag elsewhere moves the map" {
  set_time_limit(12m)
  (tab, depot) = (open_map("/"), game_shown(1).places[0])
  tab.set_gpu_drawing(false)
  lay(tab, [depot, vec2(20, 800), vec2(20, 20), vec2(700, 20)])
  expect says_only(tab, hours_message)

  (spot, pull) = (far_from_roads, vec2(200, 0))
  skip(tab, 0s)
  before = color_at(tab, spot)
  expect (color_at(tab, spot + pull).r - before.r).abs() > 40
  lay(tab, [spot, spot + pull])
  wait(250ms)
  expect (color_at(tab, spot + pull).r - before.r).abs() < 15
}

test "a line that ends beside a road is drawn on to meet it" {
  set_time_limit(12m)
  (tab, game) = (open_map("/", is_drawn: false), game_shown(1))
  tab.click("Pause")
  stretch = game.haulage.stretches[8]
  (from, to) = game.ends_of(stretch)
  beside = to + (to - from).normalize_or_zero().perpendicular() * 27
  lay(tab, [game.places[0], beside])

  (joined, loose) = ([game.places[0], beside, to], [game.places[0], beside])
  hours_left = [joined.list(), loose.list()].map(
    line => (game.crew_ticks - game.survey(line).pieces.sum(cost)) / 6
  )
  expect hours_left[0] != hours_left[1]
  expect crew_has(tab, hours_left[0])
}

type Touch = lifted | joined_by_another | interrupted

test "a finger lays its line by lifting, and drops it for a second finger or an interruption" {
  set_time_limit(12m)
  tab = open_map("/", is_drawn: false, is_paused: true, has_touch: true)
  (start, end) = (in_window(north_road[0]), in_window(north_road[1]))
  tab.finger_down(css("canvas"), start.0, start.1)
  tab.finger_move(css("canvas"), end.0, end.1)
  expect tab.texts(css(".hint")) == ["10 km, for 17 hours of the crew's work"]

  touch = each(Touch.all)
  match touch {
    :lifted => tab.finger_up()
    :joined_by_another => {
      aside = in_window(far_from_roads)
      tab.finger_down(css("canvas"), aside.0, aside.1, finger: 2)
      tab.finger_up()
      tab.finger_up(finger: 2)
    }
    :interrupted => tab.cancel_touch()
  }

  expect not tab.texts(css(".hint")).any(hint => hint.contains("of the crew's work"))
  expect crew_has(tab, if touch == :lifted { 71 } else { 88 })
  expect tab.is_disabled("Undo road") == (touch != :lifted)
}

test "a road can be laid, picked and rested with the keyboard alone" {
  var game = Game(1)
  tab = open_tab("/")
  pieces = game.survey([game.places[0], game.places[0] + vec2(-20, -200)]).pieces

  hold_by_keys(tab, "up", 10)
  press_keys(tab, "left", 1)
  expect tab.texts(css(".hint")) == [wording.estimate(pieces)]
  press_keys(tab, "enter", 1)
  game.build(pieces)
  expect pieces.size > 3 and crew_has(tab, game.crew_ticks / 6)

  press_keys(tab, "space", 1)
  strength = game.haulage.stretches.last()?.strength() else panic("it ends on the lake")
  expect tab.is_visible("This ice bears {wording.tonnes(strength)}")
  tab.press_in("Rest", "enter")
  expect tab.is_visible("Reopen")
}

test "the README's first road works as it's shown" {
  tab = open_tab("/")
  for key in ["tab", "p", "enter"] { tab.press(key) }
  expect tab.attribute("Pause", "aria-pressed") == "true"
  for _ in 0..27 { tab.press("right") }
  expect tab.texts(css(".hint")) == ["20 km, for 23 hours of the crew's work"]
  tab.press("enter")
  expect crew_has(tab, 88 - 23) and says_only(tab, none)
  tab.press("p")
  expect tab.attribute("Play", "aria-pressed") == "true"
}

test "a line that the keyboard began is dropped by Escape, and by a new winter" {
  tab = open_tab("/")
  hold_by_keys(tab, "up", 10)
  expect tab.has_text(css(".hint"), "of the crew's work")
  if each(true, false) {
    press_keys(tab, "escape", 1)
  } else {
    tab.click("New winter")
    tab.click("Leave")
  }

  hours = tab.texts(css(".crew"))
  expect not tab.has_text(css(".hint"), "of the crew's work")
  press_keys(tab, "enter", 1)
  expect tab.texts(css(".crew")) == hours
}

const ice_warning = ". Beyond that, thin ice or open water won't bear a plow."
const no_ice_hint = "The ice ahead won't bear a plow. It's too thin, or has melted."
const ice_message = "Thin ice or open water stopped the road, since it wouldn't bear the plow."
const hours_message = "The crew ran out of hours. Carry on from the road's end when they've rested."

// Whether this is the only message that shows, or with none, that no message does.
fn says_only(tab: BrowserTab, message: Str?) -> Bool {
  text = message else return tab.count(css(".toast")) == 0
  tab.count(css(".toast")) == 1 and tab.has_text(css(".toast"), text)
}

test "a road that thin ice cuts short says so, while it's drawn and when it's laid" {
  set_time_limit(12m)
  (tab, game) = (open_map("/?winter=2&day=32", is_drawn: false), Game(2))
  expect crew_has(tab, 120)
  drag(tab, [game.places[1], game.places[3]])
  expect tab.texts(css(".hint")) == ["22 km, for 24 hours of the crew's work{ice_warning}"]
  expect says_only(tab, none)
  tab.pointer_up()
  expect says_only(tab, ice_message) and crew_has(tab, 96)
}

test "in midwinter that road is laid in full, with no warning and no message" {
  set_time_limit(12m)
  (tab, game) = (open_map("/?winter=2&day=20", is_drawn: false), game_shown(2, day: 20))
  ends = [game.places[1], game.places[3]]
  pieces = game.survey(ends).pieces
  drag(tab, ends)
  expect tab.texts(css(".hint")) == [wording.estimate(pieces)]
  tab.pointer_up()
  expect says_only(tab, none)
  expect crew_has(tab, (game.crew_ticks - pieces.sum(cost)) / 6)
}

test "a line that begins with open water says so, even if a stretch is picked, and costs nothing" {
  set_time_limit(12m)
  (tab, game) = (open_map("/?day=38", is_drawn: false), Game(1))
  if each(false, true) {
    tap(tab, game.places[0])
    expect tab.count(css(".stretch")) == 1
  }

  drag(tab, [game.places[0], game.places[2]])
  expect tab.texts(css(".hint")) == [no_ice_hint]
  tab.pointer_up()
  expect says_only(tab, ice_message) and crew_has(tab, 120)
}

test "a line that's held still is warned of once the ice under it has thinned" {
  set_time_limit(12m)
  (tab, game) = (open_map("/?winter=2&day=26", is_drawn: false), Game(2))
  tab.click("Fast forward")
  drag(tab, [game.places[1], game.places[3]])
  expect tab.texts(css(".hint"))[0].ends_with("of the crew's work")
  wait(27s)
  expect tab.texts(css(".hint"))[0].ends_with(ice_warning)
}

test "a line that's held still takes account of roads that the foreman lays meanwhile" {
  set_time_limit(12m)
  (tab, game) = (open_map("/", is_drawn: false), Game(1))
  tab.click("Fast forward")
  drag(tab, [game.places[0], game.places[3]])
  before = tab.texts(css(".hint"))
  wait(27s)
  still = tab.texts(css(".hint"))
  point_at(tab, game.places[3] + vec2(2, 0))
  expect still != before and still == tab.texts(css(".hint"))
}

test "tracing a road that has melted gets no warning and no message" {
  set_time_limit(12m)
  (tab, game) = (open_map("/?day=38", is_drawn: false), game_shown(1, day: 38))
  melted = game.haulage.stretches.first_where(it => it.strength() == 0 and it.ticks >= 7)
    else panic("the lakes are open")
  (from, to) = game.ends_of(melted)
  drag(tab, [from, to])
  expect tab.count(css(".hint")) == 0 and tab.count(css("canvas.can-draw")) == 1
  tab.pointer_up()
  expect says_only(tab, none)
}

test "a line that follows a road across an inlet stops there once that road has melted" {
  set_time_limit(12m)
  (day, hint, message, had, left) = each(
    (36, no_ice_hint, some(ice_message), 120, 120),
    (20, "11 km, for 34 hours of the crew's work", none, 110, 76),
  )
  tab = open_map("/?winter=2&day={day}", is_drawn: false, is_paused: true)
  expect crew_has(tab, had)
  drag(tab, across_the_inlet)
  expect tab.texts(css(".hint")) == [hint]
  tab.pointer_up()
  expect says_only(tab, message) and crew_has(tab, left)
}

test "a line that's held still is stopped once a road that it follows has melted" {
  set_time_limit(12m)
  tab = open_map("/?winter=2&day=30", is_drawn: false)
  tab.click("Fast forward")
  drag(tab, across_the_inlet)
  expect tab.texts(css(".hint")) == ["11 km, for 34 hours of the crew's work"]
  wait(27s)
  expect tab.texts(css(".hint")) == [no_ice_hint]
}

test "a line on land that passes a melted road gets no warning and no message" {
  set_time_limit(12m)
  tab = open_map("/?winter=24&day=36", is_drawn: false, is_paused: true)
  drag(tab, past_a_melted_road)
  expect tab.texts(css(".hint"))
    == [wording.estimate(Game(24, day: 36).survey(past_a_melted_road).pieces)]
  tab.pointer_up()
  expect says_only(tab, none)
}

// A plain model of the plow, which counts the pieces before the first that won't bear 5 t until
// it's across, or else before the cut.
fn thin_ice_after(game: Game, found: Survey) -> Size? {
  haulage = game.haulage
  var across: Int = haulage.now
  for k, piece in found.pieces {
    across += piece.ticks()
    current = piece.current else continue
    melted = haulage.weather.thaw_between(haulage.now, Tick(min(across, last_tick))) * (4 + current)
    if haulage.lake.ice_over(current).strength - melted < 5000 { return k }
  }

  if found.cut is none { none } else { found.pieces.size }
}

fn message_for(game: Game, found: Survey) -> Text? {
  for k in 0..=found.pieces.size {
    if found.pieces[..k].sum(cost) > game.crew_ticks { return hours_message }
    if thin_ice_after(game, found) == k { return ice_message }
  }

  none
}

// Draws straight from the depot with the keyboard, and checks what the page says against the model.
fn draw_by_keys(tab: BrowserTab, edit game: Game, right: Int, up: Int) {
  start = game.places[0]
  end = start + vec2(F32(right), F32(-up)) * cursor_step
  var corners: List<Vec2> = [start, end]
  if game.place_within(end, 30) is some(place) { corners.push(place) }
  found = game.survey(corners)
  pieces = found.pieces

  hold_by_keys(tab, "right", right)
  press_keys(tab, "up", up)
  hint = tab.texts(css(".hint"))[0]
  match thin_ice_after(game, found) {
    some(0) => expect hint == no_ice_hint
    some(thin) => expect hint == wording.estimate(pieces[..thin]) + ice_warning
    none if pieces.is_empty() => expect hint.starts_with("On a road, Enter begins")
    none => expect hint == wording.estimate(pieces)
  }

  press_keys(tab, "enter", 1)
  message = message_for(game, found)
  expect says_only(tab, message)
  game.build(pieces)
  expect tab.has_text(css(".crew"), "Crew: {game.crew_ticks / 6} hour")

  press_keys(tab, "left", right)
  press_keys(tab, "down", up)
  wait(10s)  // The message goes.
}

// Each line ends so many steps short of the map's far corner.
fn draw_lines(seed: u16, day: Day, ends: [(u8, u8)]) {
  var game = Game(seed, day: day)
  (tab, depot) = (open_tab("/?winter={seed}&day={day}"), game.places[0])
  most_right = ((map_size.x - depot.x) / cursor_step).to_int_clamped()
  most_up = (depot.y / cursor_step).to_int_clamped()
  for (right, up) in ends {
    draw_by_keys(tab, edit game, most_right - Int(right) % most_right, most_up - Int(up) % most_up)
  }
}

test "whatever line is drawn in spring, the page says what stops it, and only if something does" (
  seed: u16,
  day: ThawDay,
  ends: [(u8, u8); 2],
) {
  set_time_limit(12m)
  draw_lines(seed, day, ends)
}

test "the keyboard's line is warned of ice that will melt before a slow plow gets there" {
  draw_lines(0, 29, [(5, 0), (144, 49)])
}

test "an undo drops a line that began on the road, and one from elsewhere no longer follows it" {
  (tab, game) = (open_tab("/"), Game(1))
  lay_by_keys(tab, "up", 10)
  is_from_the_road = each(true, false)
  if not is_from_the_road { press_keys(tab, "down", 10) }
  hold_by_keys(tab, "up", if is_from_the_road { 5 } else { 15 })
  expect tab.has_text(css(".hint"), "of the crew's work")

  press_keys(tab, "u", 1)
  if is_from_the_road {
    expect not tab.has_text(css(".hint"), "of the crew's work")
    press_keys(tab, "enter", 1)
    expect crew_has(tab, 88)
  } else {
    whole = game.survey([game.places[0], game.places[0] + vec2(0, -300)]).pieces
    expect tab.texts(css(".hint")) == [wording.estimate(whole)]
  }
}

const wick_harbor = vec2(970, 650)

test "letting go of a press that began on a panel doesn't lay the keyboard's line" {
  set_time_limit(12m)
  tab = open_map("/", is_drawn: false, is_paused: true)
  hold_by_keys(tab, "up", 10)
  expect tab.texts(css(".hint")) == ["10 km, for 17 hours of the crew's work"]
  tab.hover(css(".ledger"))
  tab.pointer_down()
  point_at(tab, each(wick_harbor, far_from_roads))
  tab.pointer_up()
  expect crew_has(tab, 88)
  expect tab.is_disabled("Undo road") and says_only(tab, none)

  press_keys(tab, "enter", 1)
  expect crew_has(tab, 71)
}

// The number that comes before "hours" in what's shown there, or 0 if there's none.
fn hours_in(tab: BrowserTab, target: Str) -> Int {
  words = tab.texts(target).join(" ").words().list().map(word => "{word}")
  after = words.find("hours") else return 0
  words[after - 1].to_int() else panic("it's a number")
}

type Pressed = panel | bare_map | depot
type Meanwhile = nothing | arrows | enter | enter_and_arrows | zoom

// Does something, and checks that it lays just what the hint showed, or else nothing.
fn expect_charge(tab: BrowserTab, lays: Bool, act: fn()) {
  (had, shown) = (hours_in(tab, css(".crew")), hours_in(tab, css(".hint")))
  act()
  charged = had - hours_in(tab, css(".crew"))

  // The hint rounds its hours up.
  expect if lays { shown > 0 and shown - 1 <= charged <= shown } else { charged == 0 }
}

test "whatever happens during a press, it only lays a line that it began, and just as that was shown" {
  set_time_limit(12m)
  (pressed, meanwhile) = (each(Pressed.all), each(Meanwhile.all))
  tab = open_map("/", is_drawn: false, is_paused: true)
  match pressed {
    :panel => tab.hover(css(".ledger"))
    :bare_map => point_at(tab, far_from_roads)
    :depot => point_at(tab, first_depot)
  }

  tab.pointer_down()
  point_at(tab, vec2(190, 600))
  expect_charge(tab, false, () => {
    if meanwhile is :enter | :enter_and_arrows { press_keys(tab, "enter", 1) }
    if meanwhile is :arrows | :enter_and_arrows { press_keys(tab, "left", 5) }
    if meanwhile == :zoom { press_keys(tab, "+", 3) }
  })

  expect_charge(tab, pressed == :depot, () => tab.pointer_up())
}

test "a line that was let go behind the help isn't laid by a later press" {
  set_time_limit(12m)
  tab = open_map("/", is_drawn: false, is_paused: true)
  drag(tab, north_road)
  tab.press("?")
  tab.point_at(css("dialog"), 50.0, 50.0)
  tab.pointer_up()
  tab.click("Back to the ice")
  tab.hover(css(".ledger"))
  tab.pointer_down()
  point_at(tab, wick_harbor)
  expect_charge(tab, false, () => tab.pointer_up())
}

test "once the winter is over, a drag from the depot moves the map, and nothing lays a road" {
  set_time_limit(12m)
  tab = open_map("/?day=40", is_drawn: false)
  wait(11s)
  tab.click("Look around")
  expect tab.texts(css(".news")) == ["The winter is over."]

  sign = tab.bounding_box(css(".depot"))
  drag(tab, road_by_land)
  expect tab.count(css(".hint")) == 0 and tab.count(css("canvas.can-draw")) == 0
  tab.pointer_up()
  expect tab.bounding_box(css(".depot")) != sign

  hold_by_keys(tab, "up", 10)
  expect tab.texts(css(".hint")) == ["On a road, Space picks the stretch."]
  press_keys(tab, "enter", 1)
  expect crew_has(tab, 120)
  expect tab.is_disabled("Undo road") and says_only(tab, none)

  tab.click("New winter")
  tab.click("Pause")
  expect not tab.has_text(css(".news"), "The winter is over.")
  hold_by_keys(tab, "up", 10)
  expect_charge(tab, true, () => press_keys(tab, "enter", 1))
}

test "a line that's held as the winter ends is dropped" {
  set_time_limit(12m)
  tab = open_map("/?day=40", is_drawn: false)
  is_by_keys = each(true, false)
  if is_by_keys { hold_by_keys(tab, "left", 7) } else { drag(tab, road_by_land) }

  expect tab.has_text(css(".hint"), "of the crew's work")
  wait(11s)
  expect not tab.texts(css(".hint")).any(hint => hint.contains("of the crew's work"))
  if not is_by_keys { tab.pointer_up() }
  tab.click("Look around")
  press_keys(tab, "enter", 1)
  expect crew_has(tab, 120) and says_only(tab, none)
}

// These lie under the plow, the barrier, the stakes and the pointer's ring of a road in the woods.
const in_the_woods = [vec2(165, 805), vec2(110, 750), vec2(70, 710), vec2(40, 680)]

// The colors there before and after U. Trees sway, so both pages have to be open just as long.
fn around_an_undo(has_road: Bool) -> (List<List<Color>>, List<List<Color>>) {
  tab = open_map("/", is_drawn: false, is_paused: true)
  if has_road {
    lay(tab, [first_depot, in_the_woods[3]])
    tap(tab, in_the_woods[1])
    tab.click("Rest")
  }

  tab.click("Play")
  wait(2s)
  tab.click("Pause")
  point_at(tab, in_the_woods[3])
  skip(tab, 0s)
  before = in_the_woods.list().map(at => colors_around(tab, at, 12))
  tab.press("u")
  wait(250ms)
  after = in_the_woods.list().map(at => colors_around(tab, at, 12))
  tab.close()
  (before, after)
}

test "an undone road leaves the picture as it was, with no plow, pegs, barrier or felled trees" {
  set_time_limit(12m)
  expect Game(1).terrain.forest(in_the_woods[2]) > 0.9
  ((laid, undone), (bare, still_bare)) = (around_an_undo(true), around_an_undo(false))
  for k in 0..in_the_woods.size { expect laid[k] != bare[k] }
  expect undone == still_bare
}
