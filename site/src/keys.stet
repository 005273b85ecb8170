// The keyboard shortcuts. A focused handle hears the arrow keys itself.
import widgets/shortcuts { Command }
import ./editing
import ./session

pub type Shortcut = undo | redo | place_bolts | shape_rock | remove | toggle_sharp | let_go

pub const commands: List<Command<Shortcut>> = [
  Command { id: :place_bolts, label: "Place bolts", keys: "b" },
  Command { id: :shape_rock, label: "Shape the rock", keys: "r" },
  Command { id: :toggle_sharp, label: "Mark the selected corner sharp, or not", keys: "s" },
  Command { id: :remove, label: "Remove the selected bolt or corner", keys: "delete" },
  Command { id: :let_go, label: "Cancel a drag, or select nothing", keys: "escape" },
  Command { id: :undo, label: "Undo", keys: "mod+z" },
  Command { id: :redo, label: "Redo", keys: "mod+shift+z" },
]

// These work too, but aren't listed.
const alternatives: List<Command<Shortcut>> = [
  Command { id: :remove, label: "Remove", keys: "backspace" },
  Command { id: :redo, label: "Redo", keys: "mod+y" },
]

var listener = shortcuts.Listener()

pub fn press(event: KeyEvent) {
  shortcut = @listener.press(event, commands + alternatives) else return
  match shortcut {
    :undo => session.undo()
    :redo => session.redo()
    :place_bolts => editing.use_tool(:bolts)
    :shape_rock => editing.use_tool(:rock)
    :remove => editing.remove_selected()
    :toggle_sharp => editing.toggle_sharp()
    :let_go => if editing.is_dragging { editing.cancel_drag() } else { editing.select(none) }
  }
}
