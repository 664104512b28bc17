// Makes islands on the page, and measures them.
import test_tabs { BrowserTab, wait }
import ../sharing/link
import ./pixels { at }
import ./pointers { tap_on }
import ./tabs { choose_garden, copy_link, figure, press }

// An island that has room for just the first loop, so that every route is known.
pub fn plant_one_loop(tab: BrowserTab) {
  choose_garden(tab, "Open water")
  tap_on(tab, at(1, 1))
  tap_on(tab, at(-2, 1), tool: "Entrance")
  wait(2s)
  expect figure(tab, "loops") == 1
}

pub fn land_of(address: Str) -> Int {
  (link.read(address[2..]) else panic("it's a link")).land.count(it => it)
}

// Only a link tells how much land there is. Getting one changes the view and the tool.
pub fn count_land(tab: BrowserTab) -> Int {
  press(tab, "Puzzle")
  address = copy_link(tab)
  press(tab, "Back")
  land_of(address)
}

// A link needs an entrance, so this plants one on an islet of 177 squares, and leaves those out.
pub fn count_unplanted_land(tab: BrowserTab, zoom: F64 = 1.0) -> Int {
  tap_on(tab, at(-23 * zoom, 15 * zoom), tool: "Paint")
  tap_on(tab, at(-26 * zoom, 15 * zoom), tool: "Entrance")
  count_land(tab) - 177
}
