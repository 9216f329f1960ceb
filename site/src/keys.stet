// The keyboard shortcuts.
import widgets/shortcuts { Command }
import ./activity
import ./asking
import ./game

pub type Shortcut = undo | redo | hint | why | let_go

pub const commands: List<Command<Shortcut>> = [
  Command { id: :undo, label: "Undo", keys: "mod+z" },
  Command { id: :redo, label: "Redo", keys: "mod+shift+z" },
  Command { id: :hint, label: "Ask for a hint", keys: "h" },
  Command { id: :why, label: "Ask why", keys: "w" },
  Command { id: :let_go, label: "Put down what you're holding, or stop asking", keys: "escape" },
]

var listener = shortcuts.Listener()

pub fn press(event: KeyEvent) {
  match @listener.press(event, commands) else return {
    :undo => game.step_back()
    :redo => game.step_forward()
    :hint => game.ask_for_hint()
    :why => asking.toggle()
    :let_go => if activity.is_asking { activity.stop_asking() } else { activity.let_go() }
  }
}
