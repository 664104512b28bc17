// Reads the page's address, and keeps it true. A link is the part of it that follows the #.
import browser
import router
import widgets/toasts
import ./controls { Origin }
import ./question
import ./sharing/handout { Handout }

// The link that the open garden came from, and the one that's in the address.
var garden_link: Text? = none
var shown_link: Text? = none

// What a refused link leads to. Any paste closes the question before the page hears of it, so this
// is settled beforehand, on each frame.
type Fallback = ask_again | keep_garden | new_cloud

var fallback = Fallback.new_cloud

pub fn note_new_garden(origin: Origin) { @garden_link = origin.link_text() }

// The address holds the link that the open garden came from, or none if it came from none, unless
// the question is about another. Call this on each frame.
pub fn keep_up(is_worked_on: Bool) {
  asked_link = question.link()
  show(if asked_link is none { @garden_link } else { asked_link })
  @fallback = choose_fallback(asked_link is not none, is_worked_on, @garden_link is not none)
}

table choose_fallback(asks_about_link: Bool, is_worked_on: Bool, is_from_link: Bool) -> Fallback {
  true  | _     | _     => :ask_again
  false | false | false => :new_cloud
  false | _     | _     => :keep_garden
}

fn show(link: Text?) {
  if link == @shown_link { return }
  router.replace(router.with_current_query(if link is some(text) { "#{text}" } else { "/" }))
  @shown_link = link
}

// A link that's pasted into an open page doesn't load it again, and may not even change its
// address.
task follow_pastes {
  loop {
    fragment = router.fragment()
    @shown_link = if fragment.is_empty() { none } else { fragment }
    if @shown_link is some(link) { follow(link) }
    await Window.wait_for(["popstate"])
  }
}

fn follow(link: Str) {
  if Handout.from_link(link) is some(handout) { return controls.ask(:start(:link(link, handout))) }

  toasts.show("That link doesn't hold a sound garden.", kind: :warning, duration: 10s)
  match @fallback {
    :ask_again => question.ask_again()
    :keep_garden => {}
    :new_cloud => controls.ask(:start(:shape(:cloud)))
  }
}

// An address that ends in ?seed=7 grows the same maze each time, if it's left alone.
pub fn seed() -> Int {
  (router.query("seed") else "").to_int() else Random.below(1_000_000)
}
