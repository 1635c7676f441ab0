// The keyboard's shortcuts.
import widgets/shortcuts { Command }
import ./camera
import ./cursors
import ./finder

pub type Shortcut = zoom_in | zoom_out | whole | letters | next | previous | swap_cursor | help

pub const all: List<Command<Shortcut>> = [
  Command { id: :zoom_in, label: "Zoom in", keys: "plus" },
  Command { id: :zoom_out, label: "Zoom out", keys: "-" },
  Command { id: :whole, label: "Show the whole alignment", keys: "0" },
  Command { id: :letters, label: "Show letters", keys: "l" },
  Command { id: :next, label: "Next window", keys: "n" },
  Command { id: :previous, label: "Previous window", keys: "p" },
  Command { id: :swap_cursor, label: "Take the other cursor", keys: "c" },
  Command { id: :help, label: "Help", keys: "?" },
]

var listener = shortcuts.Listener()
pub var shows_help = false

pub fn show_help(is_shown: Bool) { @shows_help = is_shown }

pub fn press(key: KeyEvent) {
  shortcut = @listener.press(key, all) else return
  match shortcut {
    :zoom_in => camera.zoom_by(2.0)
    :zoom_out => camera.zoom_by(0.5)
    :whole => camera.show_whole()
    :letters => camera.show_letters()
    :next => finder.choose_along_list(1)
    :previous => finder.choose_along_list(-1)
    :swap_cursor => cursors.activate(cursors.in_hand(true))
    :help => show_help(true)
  }
}
