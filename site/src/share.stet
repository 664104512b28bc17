// Hands out the puzzle that's set.
import ./sharing/handout { Handout }
import ./sharing/paper
import ./status { describe_puzzle }

// A browser may only copy or download during a press, so the puzzle waits here, ready for one.
var on_offer: Handout? = none

pub fn offer(handout: Handout?) { @on_offer = handout }

pub fn download_sheet() {
  if @on_offer is some(it) { download("puzzle.svg", paper.sheet(it.garden, it.puzzle.flag)) }
}

pub fn download_answer() {
  it = @on_offer else return
  download("answer.svg", paper.answer(it.garden, it.puzzle.flag, describe_puzzle(it.puzzle)))
}

fn download(name: Str, svg: Str) { Files.download(Files.from_bytes(name, "image/svg+xml", svg)) }
