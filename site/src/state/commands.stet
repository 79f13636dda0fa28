// What the keyboard can do from anywhere on the page.
import widgets/shortcuts { Command }
import ./drag
import ./plan
import ./selection

pub type Action = undo | redo | escape

const commands = [
  Command { id: Action.undo, label: "Undo", keys: "mod+z" },
  Command { id: Action.redo, label: "Redo", keys: "mod+shift+z" },
  Command { id: Action.escape, label: "Cancel", keys: "escape" },
]

var listener = shortcuts.Listener()

pub fn press(event: KeyEvent) {
  chosen = @listener.press(event, commands) else return

  // In the middle of a drag, the drag is the thing to take back.
  if drag.held is not none { return drag.cancel() }
  match chosen {
    :undo => plan.undo()
    :redo => plan.redo()
    :escape => selection.clear()
  }
}
