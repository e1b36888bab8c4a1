// The keyboard's shortcuts.
import widgets/shortcuts { Command }
import ./session
import ./views/editor { show_editor }
import ./views/help { show_help }

pub type Shortcut = find | back | undo | redo | paste | help

pub const all: List<Command<Shortcut>> = [
  Command { id: :find, label: "Find an object or a type", keys: "/" },
  Command { id: :back, label: "Back to the last object or type", keys: "b" },
  Command { id: :undo, label: "Undo a cut", keys: "mod+z" },
  Command { id: :redo, label: "Redo a cut", keys: "mod+shift+z" },
  Command { id: :paste, label: "Paste or edit a snapshot", keys: "e" },
  Command { id: :help, label: "Show this help", keys: "?" },
]

pub fn run(shortcut: Shortcut) {
  match shortcut {
    :find => Window.focus("finder")
    :back => session.go_back()
    :undo => session.undo_cuts()
    :redo => session.redo_cuts()
    :paste => show_editor()
    :help => show_help()
  }
}
