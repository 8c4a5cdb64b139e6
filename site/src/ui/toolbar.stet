// The controls along the bottom of the window, and the hint above them.
import icons { Icon }
import widgets/dialog
import ../dispatcher/plans { crates_per_truck }
import ../game { most_crew_ticks }
import ../rules/weather { day_of, ticks_per_hour }
import ../wording
import ./drawing
import ./session { Pace }

// Someone who has drawn nothing by then is happy to watch.
const last_day_of_hint = 5

action leave() {
  skip if running

  if session.game.haulage.is_over()
      or await dialog.confirm(
        "Leave this winter for a new one?",
        accept: "Leave",
        decline: "Stay",
      ) {
    session.begin_next()
  }
}

pub view Toolbar(on.help) {
  <footer class="panel toolbar">
    <div class="segmented" role="group" aria-label="Pace">
      <PaceButton pace={:paused}><Icon name={icons.pause}/></PaceButton>
      <PaceButton pace={:steady}><Icon name={icons.play}/></PaceButton>
      <PaceButton pace={:fast}><Icon name={icons.fast_forward}/></PaceButton>
    </div>
    <Crew/>
    <label class="least-load" data-tip="Small loads keep trucks busy, but each trip wears the ice.">
      <span>"Wait for {session.game.orders.least_load.with_noun("crate", "crates")}"</span>
      <input
        type="range"
        aria-label="Least load"
        min="1"
        max={crates_per_truck}
        value={session.game.orders.least_load}
        on.input={session.set_least_load(value)}
      />
    </label>
    <label class="foreman" data-tip="He spends the crew's hours whenever you let them pile up.">
      <input
        type="checkbox"
        role="switch"
        checked={session.game.has_foreman}
        on.change={session.set_foreman(checked)}
      />
      "Foreman"
    </label>
    <UndoButton/>
    <button class="icon ghost" aria-label="New winter" data-tip="New winter" on.click={leave()}>
      <Icon name={icons.snowflake}/>
    </button>
    <button class="icon ghost" aria-label="How to play" data-tip="How to play" on.click={on.help()}>
      <Icon name={icons.circle_question_mark}/>
    </button>
  </footer>
}

view PaceButton(pace: Pace, children: view()) {
  <button
    class="icon"
    aria-label={pace.title}
    aria-pressed={session.pace == pace}
    data-tip={pace.title}
    on.click={session.set_pace(pace)}
  >
    children()
  </button>
}

view UndoButton() {
  live can_undo = session.game.road_to_undo() is not none
  live is_in_use = not @can_undo and session.game.recent_road() is not none

  <button
    class="icon ghost"
    aria-label="Undo road"
    disabled={not @can_undo}
    data-tip={if @is_in_use { "A truck still needs your last road." } else { "Undo road" }}
    data-tip-keys={if @can_undo { "U" } else { none }}
    on.click={session.undo_road()}
  >
    <Icon name={icons.undo_2}/>
  </button>
}

view Crew() {
  live ticks = session.game.crew_ticks

  <div class="crew" data-tip="New roads and flooding cost hours, which the crew earns back.">
    <span>"Crew: {(@ticks / ticks_per_hour).with_noun("hour", "hours")}"</span>
    <div class="gauge"><span style.width="{100 * @ticks / most_crew_ticks}%"></span></div>
  </div>
}

pub view Hint() {
  if drawing.draft is some(draft) {
    <p class="panel hint">{wording.draft_hint(draft.pieces, draft.meets_thin_ice)}</p>
  } else if drawing.cursor is not none and session.game.haulage.is_over() {
    <p class="panel hint">"On a road, Space picks the stretch."</p>
  } else if drawing.cursor is not none {
    <p class="panel hint">"On a road, Enter begins a new one, and Space picks the stretch."</p>
  } else if not session.has_built and day_of(session.game.haulage.now) <= last_day_of_hint {
    <p class="panel hint">"Drag from the depot or from any road to lay a new one."</p>
  }
}
