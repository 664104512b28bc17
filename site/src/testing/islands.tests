// Makes islands on the page, and measures them.
import test_tabs { BrowserTab, wait }
import ../sharing/link
import ../world/world { World }
import ./pixels { at }
import ./pointers { drag, tap_on }
import ./tabs { choose_garden, copy_link, figure, press }
import ./worlds { first_cloud }

// Starts the page's Cloud again, and returns a twin that says where things ought to be drawn.
pub fn restart_with_twin(tab: BrowserTab, seed: Int) -> World {
  tab.click("New garden")
  tab.click("Cloud")
  first_cloud(seed)
}

// Paints a slanting island, and plants its entrance at (x, 9). It takes no time, so that a twin
// can keep in step.
pub fn plant_slanting_island(tab: BrowserTab, x: Int) {
  tab.click("New garden")
  tab.click("Open water")
  drag(tab, at(-14, 10), at(14, -12), pause: 0ms)
  tap_on(tab, at(F64(x), 9), tool: "Entrance", pause: 0ms)
}

// An island that has room for just the first loop, so that every route is known.
pub fn plant_one_loop(tab: BrowserTab) {
  choose_garden(tab, "Open water")
  tap_on(tab, at(1, 1))
  tap_on(tab, at(-2, 1), tool: "Entrance")
  wait(2s)
  expect figure(tab, "loops") == 1
}

// On the first loop, these are what a tap on (1, -2) and on (4, 2) say, and no other square does.
pub const top_side =
  "That spot is 6 squares from the gate. The shortest way takes 6 steps and 1 right turn."

pub const east_side =
  "That spot is 7 squares from the gate. The shortest way takes 13 steps and 2 right turns."

// ## Counting land

pub fn land_of(address: Str) -> Int {
  (link.read(address[2..]) else panic("it's a link")).land.count(it => it)
}

// Only a link tells how much land there is. Getting one changes the view and the tool.
pub fn count_land(tab: BrowserTab) -> Int {
  press(tab, "Puzzle")
  address = copy_link(tab)
  press(tab, "Back")
  land_of(address)
}

// A link needs an entrance, so this plants one on an islet of 177 squares, and leaves those out.
pub fn count_unplanted_land(tab: BrowserTab, zoom: F64 = 1.0) -> Int {
  tap_on(tab, at(-23 * zoom, 15 * zoom), tool: "Paint")
  tap_on(tab, at(-26 * zoom, 15 * zoom), tool: "Entrance")
  count_land(tab) - 177
}
