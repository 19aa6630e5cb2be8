// Undo, Redo and the other commands that have keys.
import icons { Icon }
import widgets/shortcuts { Command }
import ../state/cursor
import ../state/desk

type Action = undo | redo | deselect

const commands = [
  Command { id: Action.undo, label: "Undo", keys: "mod+z" },
  Command { id: Action.redo, label: "Redo", keys: "mod+shift+z" },
  Command { id: Action.deselect, label: "Clear the selection", keys: "escape" },
]

var listener = shortcuts.Listener()

pub fn hear(key: KeyEvent) {
  match (@listener.press(key, commands) else return) {
    :undo => desk.undo_or_redo(:back)
    :redo => desk.undo_or_redo(:forward)
    :deselect => cursor.clear()
  }
}

pub view UndoButtons() {
  <button
    class="icon ghost"
    aria-label="Undo"
    data-tip="Undo"
    disabled={not desk.can_undo}
    on.click={desk.undo_or_redo(:back)}
  >
    <Icon name={icons.undo_2}/>
  </button>
  <button
    class="icon ghost"
    aria-label="Redo"
    data-tip="Redo"
    disabled={not desk.can_redo}
    on.click={desk.undo_or_redo(:forward)}
  >
    <Icon name={icons.redo_2}/>
  </button>
}
