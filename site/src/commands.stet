// The keyboard's shortcuts, which work anywhere on the page.
import widgets/shortcuts { Command }
import ./hand { Tool }
import ./moves
import ./pen { Nib }
import ./studio

pub type Action = pick(Tool) | clear_dams | undo | cancel | help

pub const in_game: List<Command<Action>> = [
  Command { id: :pick(:pour), label: "Pour", keys: "1" },
  Command { id: :pick(:dam), label: "Dam", keys: "2" },
  Command { id: :pick(:patch), label: "Patch", keys: "3" },
  Command { id: :clear_dams, label: "Clear dams", keys: "c" },
  Command { id: :undo, label: "Undo", keys: "mod+z" },
  Command { id: :cancel, label: "Drop a half-drawn dam", keys: "escape" },
  Command { id: :help, label: "How to play", keys: "?" },
]

pub type EditorAction = pick(Nib) | undo | cancel | help

pub const in_editor: List<Command<EditorAction>> = [
  Command { id: :pick(:pencil), label: "Pencil", keys: "1" },
  Command { id: :pick(:line), label: "Line", keys: "2" },
  Command { id: :pick(:eraser), label: "Eraser", keys: "3" },
  Command { id: :pick(:room), label: "Room", keys: "4" },
  Command { id: :undo, label: "Undo", keys: "mod+z" },
  Command { id: :cancel, label: "Drop a half-drawn stroke", keys: "escape" },
  Command { id: :help, label: "How to play", keys: "?" },
]

var listener = shortcuts.Listener()
pub var shows_help = false

pub fn show_help(is_shown: Bool) { @shows_help = is_shown }

// The game is out of sight while the editor is open, so no key may change it then.
pub fn hear(event: KeyEvent) {
  if studio.is_open { hear_in_editor(event) } else { hear_in_game(event) }
}

fn hear_in_editor(event: KeyEvent) {
  match @listener.press(event, in_editor) else return {
    :pick(nib) => pen.pick(nib)
    :undo => pen.undo()
    :cancel => pen.cancel()
    :help => show_help(true)
  }
}

fn hear_in_game(event: KeyEvent) {
  match @listener.press(event, in_game) else return {
    :pick(tool) => hand.pick(tool)
    :clear_dams => moves.clear_dams()
    :undo => moves.undo_marks()
    :cancel => hand.cancel()
    :help => show_help(true)
  }
}
