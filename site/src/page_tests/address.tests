// Pastes links into an open page, and goes Back and Forward, and checks what a reload would open.
import random
import shading { vec2 }
import test_tabs { BrowserTab, css, wait }
import ../testing/blueprints { rested_link }
import ../testing/tabs {
  choose_garden, figure, figures_in, open_page, paste_address, press, question, refusal, stones_in,
}
import ../testing/worlds { handout_of }
import ../world/world { World }

with test_tabs

// The rested Cloud with 728 stones in its pile, and after an order, with 1,028.
fn two_addresses() -> (Text, Text) { ("/#{rested_link()}", "/#{rested_link(pile: 1028)}") }

// The pile of the link that a reload opens in Try it.
fn pile_after_reload(tab: BrowserTab) -> Int {
  tab.reload()
  wait(300ms)
  expect tab.is_visible("Again")
  figure(tab, "pile")
}

test "a link that's declined or refused puts the address back" {
  set_time_limit(1200s)
  ((first, second), is_sound) = (two_addresses(), each(true, false))
  tab = open_page(first)
  for label in ["Leave", "Back", "More stones"] { press(tab, label) }
  paste_address(tab, if is_sound { second } else { second.first_bytes(second.size - 1) })
  expect (tab.is_visible(question), tab.is_visible(refusal)) == (is_sound, not is_sound)
  if is_sound { press(tab, "Keep this one") }
  expect figure(tab, "pile") == 1028 and tab.address() == first
  expect pile_after_reload(tab) == 728
}

test "pasting the garden's own link asks, and then opens it afresh" {
  set_time_limit(1200s)
  (address, _) = two_addresses()
  tab = open_page(address)
  for label in ["Leave", "Back", "More stones"] { press(tab, label) }
  paste_address(tab, address)
  expect tab.is_visible(question)
  press(tab, "Start over")
  expect figure(tab, "pile") == 728 and tab.address() == address
}

test "after two pastes, the question is about the later sound link" {
  set_time_limit(1200s)
  ((first, second), tab) = (two_addresses(), open_page("/"))
  press(tab, "More stones")
  for address in each([first, second], [second, "/#nonsense"]) { paste_address(tab, address) }
  if each(true, false) {
    press(tab, "Start over")
    expect figure(tab, "pile") == 1028 and tab.address() == second
    expect pile_after_reload(tab) == 1028
  } else {
    press(tab, "Keep this one")
    expect not tab.is_visible(question) and tab.address() == "/"
  }
}

test "the browser's Back leaves a link's garden and its address, and New garden takes both" {
  set_time_limit(1200s)
  ((address, _), tab) = (two_addresses(), open_page("/"))
  paste_address(tab, address)
  tab.back()
  wait(300ms)
  expect figure(tab, "paved") == 772 and tab.address() == address
  expect pile_after_reload(tab) == 728
  for label in ["Leave", "Back"] { press(tab, label) }
  choose_garden(tab, "Heart")
  expect tab.address() == "/"
}

test "a broken link still gives a Cloud in place of an untouched garden that had no link" {
  tab = open_page("/?seed=1")
  choose_garden(tab, "Open water")
  paste_address(tab, "/?seed=1#nonsense")
  expect figure(tab, "paved") == 24 and tab.address() == "/?seed=1"
}

test "a seed that isn't a number gives a Cloud, with no warning" {
  tab = open_page("/?seed=abc")
  expect figures_in(tab) == [24, 1476, 1, 0]
  expect tab.texts(css(".toasts")).all(it => it.is_empty())
  wait(3s)
  expect figure(tab, "paved") > 24
}

// ## Generated visits

// A garden can be told by its stones.
table Link | orders: Int {
  first    | 50
  second   | 100
}

fn Link.address(self) -> Text {
  var world = World(:cloud, vec2(17, 12), 1)
  for _ in 0..@orders { world.order_stones() }
  "/#{handout_of(world).to_link()}"
}

// A garden comes from a link, or from none.
type Question = unasked | about(Link?)

type Move =
  | paste(Link)
  | paste_broken
  | back
  | forward
  | reload
  | order
  | new_garden
  | answer(is_yes: Bool)

// An order comes up more often, since there's no question without one.
const moves: List<Move> = [
  :paste(:first), :paste(:second), :paste_broken, :back, :forward, :reload, :order, :order, :order,
  :new_garden, :answer(true), :answer(false),
]

// A plain account of a tab. `history` has the addresses that Back and Forward lead to.
data Visit {
  tab: BrowserTab,
  history: List<Text>,
  place: Int = 0,
  origin: Link?,
  orders: Int = 0,
  asked: Question = :unasked,
}

fn link_at(address: Str) -> Link? { Link.all.first_where(it => it.address() == address) }

fn Visit.open(edit self, origin: Link?) { (@origin, @orders, @asked) = (origin, 0, :unasked) }

fn Visit.offer(edit self, origin: Link?) {
  if @orders > 0 { @asked = :about(origin) } else { @open(origin) }
}

// Chromium adds to the history even if the address is the same.
fn Visit.paste(edit self, address: Str) {
  @tab.visit(address)
  @place += 1
  @history.truncate(@place)
  @history.push(address)
}

fn Visit.travel(edit self, steps: Int) {
  address = @history.get(@place + steps) else return
  if steps < 0 { @tab.back() } else { @tab.forward() }
  if link_at(address) is some(link) { @offer(link) } else { @asked = :unasked }
  @place += steps
}

fn Visit.perform(edit self, move: Move) {
  if move is :order | :new_garden {
    if @asked != :unasked { return }
    if @tab.is_visible("Leave") {
      for label in ["Leave", "Back"] { press(@tab, label) }
    }
  }

  match move {
    :paste(link) => {
      @paste(link.address())
      @offer(link)
    }
    :paste_broken => {
      @paste("/#nonsense")
      if @asked == :about(none) { @asked = :unasked }
    }
    :back => @travel(-1)
    :forward => @travel(1)
    :reload => {
      @tab.reload()
      @open(link_at(@history[@place]))
    }
    :order => {
      @tab.click("More stones")
      @orders += 1
    }
    :new_garden => {
      choose_garden(@tab, "Heart")
      @offer(none)
    }
    :answer(is_yes) => if @asked is :about(origin) {
      @tab.click(if is_yes { "Start over" } else { "Keep this one" })
      if is_yes { @open(origin) } else { @asked = :unasked }
    }
  }

  wait(600ms)
  @history[@place] = @tab.address()
}

// A page is slow to open, so this makes a few long visits in place of hundreds of short ones.
test "whenever no question is open, the address holds the open garden's link, or none" {
  set_time_limit(1200s)
  var rng = random.new(each(0..12))
  origin = Link.all.get(rng.below(3))
  address = origin?.address() else "/"
  var visit = Visit { tab: open_page(address), history: [address], origin }
  for _ in 0..40 {
    visit.perform(moves[rng.below(moves.size)])
    expect stones_in(visit.tab) == 1500 + 300 * ((visit.origin?.orders else 0) + visit.orders)
    expect visit.tab.is_visible(question) == (visit.asked != :unasked)
    if visit.asked == :unasked {
      expect visit.tab.address() == (visit.origin?.address() else "/")
    }
  }
}
