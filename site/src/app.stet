// The page: a map that fills the window, with the panels over it.
import widgets/dialog
import widgets/shortcuts { Command }
import widgets/toasts
import widgets/tooltips
import ./ui/almanac { Almanac }
import ./ui/drawing
import ./ui/help { Help }
import ./ui/ledger { Ledger, Signs }
import ./ui/map { MapCanvas }
import ./ui/report { Report }
import ./ui/session
import ./ui/stretch_card { StretchCard }
import ./ui/toolbar { Hint, Toolbar }

type Shortcut = pause | hurry | undo | cancel | help

const commands: List<Command<Shortcut>> = [
  Command { id: :pause, label: "Pause, or go on", keys: "p" },
  Command { id: :hurry, label: "Speed up, or slow down", keys: "f" },
  Command { id: :undo, label: "Undo road", keys: "u" },
  Command { id: :cancel, label: "Drop the road that you're drawing", keys: "escape" },
  Command { id: :help, label: "How to play", keys: "?" },
]

var listener = shortcuts.Listener()

fn obey(shortcut: Shortcut, is_repeat: Bool) {
  match shortcut {
    :pause => session.toggle_pace(:paused)
    :hurry => session.toggle_pace(:fast)
    :undo => if not is_repeat { session.undo_road() }
    :cancel => {
      drawing.drop_line()
      session.pick(none)
    }
    :help => session.show_help(true)
  }
}

view Page() {
  <main
    class="dark"
    on.keydown={if @listener.press(event, commands) is some(id) { obey(id, event.repeat) }}
  >
    <MapCanvas/>
    <Signs/>
    <Almanac/>
    <Ledger/>
    if session.picked is some(id) and drawing.draft is none {
      <StretchCard id={id}/>
    } else {
      <Hint/>
    }
    <Toolbar on.help={session.show_help(true)}/>
    if session.shows_help {
      <Help on.close={session.show_help(false)}><shortcuts.Sheet commands={commands}/></Help>
    }
    if session.shows_report { <Report/> }
    <dialog.ConfirmDialog/>
    <tooltips.Tooltips/>
    <toasts.ToastList/>
  </main>
}
