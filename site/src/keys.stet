// The keys that steer in a trial, and the one that undoes a slip.
import widgets/shortcuts { Command }
import ./controls { Request }

var listener = shortcuts.Listener()

fn commands(is_in_trial: Bool) -> List<Command<Request>> {
  if not is_in_trial {
    return [Command { id: Request.undo, label: "Undo", keys: "mod+z" }]
  }

  [
    Command { id: Request.head(:north), label: "Go up", keys: "up" },
    Command { id: Request.head(:east), label: "Go right", keys: "right" },
    Command { id: Request.head(:south), label: "Go down", keys: "down" },
    Command { id: Request.head(:west), label: "Go left", keys: "left" },
    Command { id: Request.end_trial, label: "Leave", keys: "escape" },
  ]
}

pub fn press(event: KeyEvent, is_in_trial: Bool) {
  if @listener.press(event, commands(is_in_trial)) is some(request) { controls.ask(request) }
}
