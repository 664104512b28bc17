// Pastes links into an open page, and goes Back and Forward, and checks what a reload would open.
import test_tabs { BrowserTab, wait }
import ./app { choose_garden, figure, question }
import ./puzzles { open_at, paste_address, press, refusal, rested_link }

with test_tabs

// The rested Cloud with 728 stones in its pile, and after an order, with 1,028.
fn two_addresses() -> (Text, Text) { ("/#{rested_link()}", "/#{rested_link(pile: 1028)}") }

fn open_and_order(address: Str) -> BrowserTab {
  tab = open_at(address)
  for label in ["Leave", "Back", "More stones"] { press(tab, label) }
  tab
}

// The pile of the link that a reload opens in Try it.
fn pile_after_reload(tab: BrowserTab) -> Int {
  tab.reload()
  wait(300ms)
  expect tab.is_visible("Again")
  figure(tab, "pile")
}

test "a link that's declined or refused puts the address back" {
  set_time_limit(1200s)
  ((first, second), is_sound) = (two_addresses(), each(true, false))
  tab = open_and_order(first)
  paste_address(tab, if is_sound { second } else { second.first_bytes(second.size - 1) })
  expect (tab.is_visible(question), tab.is_visible(refusal)) == (is_sound, not is_sound)
  if is_sound { press(tab, "Keep this one") }
  expect figure(tab, "pile") == 1028 and tab.address() == first
  expect pile_after_reload(tab) == 728
}

test "pasting the garden's own link asks, and then opens it afresh" {
  set_time_limit(1200s)
  (address, _) = two_addresses()
  tab = open_and_order(address)
  paste_address(tab, address)
  expect tab.is_visible(question)
  press(tab, "Start over")
  expect figure(tab, "pile") == 728 and tab.address() == address
}

test "after two pastes, the question is about the later sound link" {
  set_time_limit(1200s)
  ((first, second), tab) = (two_addresses(), open_at("/"))
  press(tab, "More stones")
  for address in each([first, second], [second, "/#nonsense"]) { paste_address(tab, address) }
  if each(true, false) {
    press(tab, "Start over")
    expect figure(tab, "pile") == 1028 and tab.address() == second
    expect pile_after_reload(tab) == 1028
  } else {
    press(tab, "Keep this one")
    expect not tab.is_visible(question) and tab.address() == "/"
  }
}

test "the browser's Back leaves a link's garden and its address, and New garden takes both" {
  set_time_limit(1200s)
  ((address, _), tab) = (two_addresses(), open_at("/"))
  paste_address(tab, address)
  tab.back()
  wait(300ms)
  expect figure(tab, "paved") == 772 and tab.address() == address
  expect pile_after_reload(tab) == 728
  for label in ["Leave", "Back"] { press(tab, label) }
  choose_garden(tab, "Heart")
  expect tab.address() == "/"
}
