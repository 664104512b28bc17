// Hands out the puzzle that's set.
import browser
import widgets/dialog
import widgets/toasts
import ./sharing/handout { Handout }
import ./sharing/paper
import ./status { describe_puzzle }

// A test's browser always copies, so a test puts one that won't behind this.
pub port Copier {
  copy_text(text: Str) within 1m -> copied | refused
}

pub data BrowserCopier {}

pub BrowserCopier is Copier {
  fn copy_text(self, text: Str) -> Copier.copy_text {
    if await Clipboard.write(text) { :copied } else { :refused }
  }
}

// A browser may only copy or download during a press, so the puzzle waits here, ready for one.
var on_offer: Handout? = none

// A link that the browser wouldn't copy.
var uncopied: Text? = none

pub fn offer(handout: Handout?) { (@on_offer, @uncopied) = (handout, none) }

pub fn download_sheet() {
  if @on_offer is some(it) {
    download("puzzle.svg", paper.sheet(it.garden, it.puzzle.flag))
  }
}

pub fn download_answer() {
  it = @on_offer else return
  download("answer.svg", paper.answer(it.garden, it.puzzle.flag, describe_puzzle(it.puzzle)))
}

fn download(name: Str, svg: Str) { Files.download(Files.from_bytes(name, "image/svg+xml", svg)) }

// The garden goes after the #, which a browser sends to no server.
pub action copy_link() {
  restart if running

  handout = @on_offer else return
  address = "{window.origin}{window.location.pathname}#{handout.to_link()}"
  match await Copier.copy_text(address) {
    :copied => toasts.show("Link copied.")
    else => @uncopied = address
  }
}

pub view LinkToCopy() {
  address = @uncopied else return

  <dialog.Dialog aria-label="Copy link" on.close={@uncopied = none}>
    <div class="stack">
      <label>
        "This browser wouldn't copy the link. Copy it from here."
        <input readonly autofocus value={address} on.mount={element.select()}/>
      </label>
      <button type="button" on.click={@uncopied = none}>"Done"</button>
    </div>
  </dialog.Dialog>
}
