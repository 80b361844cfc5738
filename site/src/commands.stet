// The keyboard's shortcuts.
import widgets/shortcuts { Command }
import ./screen
import ./session

pub type Action = key_up | key_down | rehearse | end_rehearsal | help

pub live all = [
  Command { id: Action.key_up, label: "Up a semitone", keys: "u" },
  Command { id: Action.key_down, label: "Down a semitone", keys: "d" },
  if screen.is_rehearsing {
    Command { id: Action.end_rehearsal, label: "Back to the editor", keys: "escape" }
  } else {
    Command { id: Action.rehearse, label: "Rehearse", keys: "r" }
  },
  Command { id: Action.help, label: "This help", keys: "?" },
]

var listener = shortcuts.Listener()

pub fn press(event: KeyEvent) {
  chosen = @listener.press(event, @all) else return
  match chosen {
    :key_up => session.step_key(1)
    :key_down => session.step_key(-1)
    :rehearse => screen.begin_rehearsal()
    :end_rehearsal => screen.end_rehearsal()
    :help => screen.set_help_open(true)
  }
}
