// The page's keyboard shortcuts.
import widgets/shortcuts { Command }
import ./editing
import ./planner
import ./timeline/gestures
import ./typing

pub type Shortcut = undo | redo | let_go

pub const commands: List<Command<Shortcut>> = [
  Command { id: :undo, label: "Undo", keys: "mod+z" },
  Command { id: :redo, label: "Redo", keys: "mod+shift+z" },
  Command { id: :let_go, label: "Cancel a drag, or close what's selected", keys: "escape" },
]

var listener = shortcuts.Listener()

pub fn press(event: KeyEvent) {
  // No field keeps these keys, since the browser's own undo would reach into what's been saved.
  shortcut = @listener.press(KeyEvent { ..event, in_text_field: false }, commands) else return
  was_dragging = gestures.is_holding()
  gestures.cancel()
  match shortcut {
    :undo => if not typing.take_back() { planner.undo() }
    :redo => planner.redo()
    :let_go => if not was_dragging { editing.close() }
  }
}
