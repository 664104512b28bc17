// Asks before a garden that has been worked on is replaced.
import widgets/dialog
import ./controls { Origin }

// What the latest question was about, even if it has closed.
var subject: Origin? = none

pub action ask(origin: Origin) {
  restart if running

  @subject = origin

  // The question shuts out new presses, but a finger may be down already.
  controls.let_go()
  is_sure = await dialog.confirm(
    "Start a new garden? This one will be lost.",
    accept: "Start over",
    decline: "Keep this one",
    is_destructive: true,
  )
  if is_sure { controls.ask(:start_over(origin)) }
}

pub fn ask_again() {
  if @subject is some(origin) { controls.ask(:start(origin)) }
}

pub fn is_open() -> Bool { ask.running }

// It's none unless the question is open, and is about a link.
pub fn link() -> Text? {
  if is_open() and @subject is some(origin) { origin.link_text() } else { none }
}
