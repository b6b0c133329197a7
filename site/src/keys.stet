// The shortcuts that work anywhere on the page.
import widgets/shortcuts { Command }
import ./preview
import ./saved

type Action = undo | redo | abandon_drag

const commands: List<Command<Action>> = [
  Command { id: :undo, label: "Undo", keys: "mod+z" },
  Command { id: :redo, label: "Redo", keys: "mod+shift+z" },
  Command { id: :abandon_drag, label: "Abandon a drag", keys: "escape" },
]

var listener = shortcuts.Listener()

pub fn press(key: KeyEvent) {
  pressed = @listener.press(key, commands) else return
  match pressed {
    :undo => saved.step_back()
    :redo => saved.step_forward()
    :abandon_drag => preview.abandon()
  }
}
