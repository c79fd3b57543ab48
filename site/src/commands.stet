// The keyboard's shortcuts, which work anywhere on the page.
import widgets/shortcuts { Command }
import ./hand { Tool }
import ./session

pub type Action = pick(Tool) | clear_dams | undo | cancel | help

pub const all: List<Command<Action>> = [
  Command { id: :pick(:pour), label: "Pour", keys: "1" },
  Command { id: :pick(:dam), label: "Dam", keys: "2" },
  Command { id: :pick(:patch), label: "Patch", keys: "3" },
  Command { id: :clear_dams, label: "Clear dams", keys: "c" },
  Command { id: :undo, label: "Undo", keys: "mod+z" },
  Command { id: :cancel, label: "Drop a half-drawn dam", keys: "escape" },
  Command { id: :help, label: "How to play", keys: "?" },
]

var listener = shortcuts.Listener()
pub var shows_help = false

pub fn show_help(is_shown: Bool) { @shows_help = is_shown }

pub fn hear(event: KeyEvent) {
  match @listener.press(event, all) else return {
    :pick(tool) => hand.pick(tool)
    :clear_dams => session.clear_dams()
    :undo => session.undo_marks()
    :cancel => hand.cancel()
    :help => show_help(true)
  }
}
