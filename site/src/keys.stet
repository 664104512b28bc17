// The keys that steer in a trial.
import widgets/shortcuts { Command }
import ./controls { Request }

var listener = shortcuts.Listener()

fn commands() -> List<Command<Request>> {
  [
    Command { id: Request.head(:north), label: "Go up", keys: "up" },
    Command { id: Request.head(:east), label: "Go right", keys: "right" },
    Command { id: Request.head(:south), label: "Go down", keys: "down" },
    Command { id: Request.head(:west), label: "Go left", keys: "left" },
    Command { id: Request.end_trial, label: "Leave", keys: "escape" },
  ]
}

pub fn press(event: KeyEvent) {
  if @listener.press(event, commands()) is some(request) { controls.ask(request) }
}
