// The page's keyboard shortcuts, and the buttons that do the same.
import icons { Icon }
import widgets/shortcuts
import ../state/library

type Command = undo | redo

const commands: List<shortcuts.Command<Command>> = [
  shortcuts.Command { id: :undo, label: "Undo", keys: "mod+z" },
  shortcuts.Command { id: :redo, label: "Redo", keys: "mod+shift+z" },
]

var listener = shortcuts.Listener()

pub fn press(key: KeyEvent) {
  match @listener.press(key, commands) else return {
    :undo => library.undo_change()
    :redo => library.redo_change()
  }
}

pub view UndoButtons() {
  <button
    class="ghost icon"
    aria-label="Undo"
    data-tip="Undo"
    disabled={not library.can_undo}
    on.click={library.undo_change()}
  >
    <Icon name={icons.undo_2}/>
  </button>
  <button
    class="ghost icon"
    aria-label="Redo"
    data-tip="Redo"
    disabled={not library.can_redo}
    on.click={library.redo_change()}
  >
    <Icon name={icons.redo_2}/>
  </button>
}
