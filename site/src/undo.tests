// Undoes slips on the page.
import test_tabs { BrowserTab, css, wait }
import ./app { ground_at, look_after, point_at, point_past_question, slide_fingers, tap_at }
import ./puzzles { fitted_place }
import ./sharing/link
import ./testing/tabs {
  ask_by_keys, caption_in, choose_garden, chosen_tool, copy_link, figure, open_page, paste_address,
  press, press_keys, question, stones_in, wait_for_rest,
}
import ./testing/worlds { garden_of, rested_cloud }

with test_tabs

pub fn dab(tab: BrowserTab, tool: Str, x: F64, y: F64) {
  tab.click(tool)
  tap_at(tab, x, y)
  wait(200ms)
}

fn land_of(address: Str) -> Int {
  (link.read(address[2..]) else panic("it's a link")).land.count(it => it)
}

// Only a link tells how much land there is. Getting one changes the view and the tool.
pub fn count_land(tab: BrowserTab) -> Int {
  press(tab, "Puzzle")
  address = copy_link(tab)
  press(tab, "Back")
  land_of(address)
}

// A link needs an entrance, so this plants one on an islet of 177 squares, and leaves those out.
pub fn count_unplanted_land(tab: BrowserTab, zoom: F64 = 1.0) -> Int {
  dab(tab, "Paint", -23.0 * zoom, 15.0 * zoom)
  dab(tab, "Entrance", -26.0 * zoom, 15.0 * zoom)
  count_land(tab) - 177
}

test "Undo takes back the last dab alone, and New garden still asks" {
  set_time_limit(1200s)
  tab = open_page("/?seed=1")
  choose_garden(tab, "Open water")
  expect tab.is_disabled("Undo")
  dab(tab, "Paint", 0.0, 0.0)
  dab(tab, "Paint", 6.0, 0.0)
  press(tab, "Undo")
  expect tab.is_disabled("Undo")
  press_keys(tab, "ctrl+z")
  choose_garden(tab, "Cloud")
  expect tab.is_visible(question)
  press(tab, "Keep this one")
  expect count_unplanted_land(tab) == 177
}

test "Undo brings back what was flooded, past a dab that changed nothing, and keeps the tool" {
  set_time_limit(1200s)
  tab = open_page("/?seed=1")
  choose_garden(tab, "Open water")
  dab(tab, "Paint", 0.0, 0.0)
  dab(tab, "Flood", 7.0, 0.0)
  dab(tab, "Flood", 20.0, 0.0)
  (keys, land) = each(("ctrl+z", 177), ("meta+z", 177), ("ctrl+shift+z", 157), ("z", 157))
  press_keys(tab, keys)
  expect chosen_tool(tab) == ["Flood"] and count_unplanted_land(tab) == land
}

pub type Pointing = mouse | finger

pub fn Pointing.put_down(self, tab: BrowserTab, x: F64, y: F64) {
  if self == :finger {
    return tab.finger_down(css("canvas"), 360.0 + x * 10.0, 260.0 + y * 10.0)
  }

  point_at(tab, x, y)
  tab.pointer_down()
}

pub fn Pointing.move(self, tab: BrowserTab, x: F64, y: F64) {
  if self == :mouse { return point_at(tab, x, y) }
  tab.finger_move(css("canvas"), 360.0 + x * 10.0, 260.0 + y * 10.0)
}

pub fn Pointing.lift(self, tab: BrowserTab) {
  if self == :mouse { tab.pointer_up() } else { tab.finger_up() }
  wait(200ms)
}

test "a drag with a rest in it goes back whole after a pinch, and the view stays zoomed" {
  set_time_limit(1200s)
  (tab, pointing) = (open_page("/?seed=6", has_gpu: true), each(Pointing.mouse, Pointing.finger))
  choose_garden(tab, "Open water")
  pointing.put_down(tab, -20.0, 0.0)
  pointing.move(tab, 0.0, -10.0)
  wait(1s)
  press_keys(tab, "ctrl+z")
  wait(1s)
  pointing.move(tab, 20.0, 0.0)
  pointing.lift(tab)

  // This halves each distance from (0, 0).
  slide_fingers(tab, [(-20.0, 0.0), (20.0, 0.0)], [(-10.0, 0.0), (10.0, 0.0)])
  spots = [(-10.0, 0.0), (0.0, -5.0), (10.0, 0.0)]
  look_after(tab, 1s)
  expect spots.all(((x, y)) => ground_at(tab, x, y) != :water)
  press(tab, "Undo")
  look_after(tab, 1s)
  expect spots.all(((x, y)) => ground_at(tab, x, y) == :water)

  // Flood takes 20 squares only if it falls on (7, 0), which is here while the view is zoomed.
  dab(tab, "Paint", 0.0, 0.0)
  tab.click("Flood")
  tap_at(tab, 3.5, 0.0)
  expect count_unplanted_land(tab, zoom: 0.5) == 157
}

test "Undo does nothing from the press of a brush, even one that has changed nothing yet" {
  set_time_limit(1200s)
  (tab, pointing) = (open_page("/?seed=1"), each(Pointing.mouse, Pointing.finger))
  press(tab, "More stones")
  press(tab, "Paint")
  pointing.put_down(tab, 0.0, 0.0)
  press_keys(tab, "ctrl+z")
  expect stones_in(tab) == 1800 and tab.is_disabled("Undo")
  pointing.lift(tab)
  press(tab, "Undo")
  expect stones_in(tab) == 1500
}

test "planting the entrance leaves nothing to undo, until the next stroke" {
  set_time_limit(1200s)
  tab = open_page("/?seed=1")
  choose_garden(tab, "Open water")
  Pointing.mouse.put_down(tab, -20.0, 0.0)
  Pointing.mouse.move(tab, 20.0, 0.0)
  Pointing.mouse.lift(tab)
  dab(tab, "Entrance", 0.0, 0.0)
  expect tab.is_disabled("Undo")
  press_keys(tab, "ctrl+z")
  if each(false, true) {
    dab(tab, "Paint", -23.0, 15.0)
    press(tab, "Undo")
    expect tab.is_disabled("Undo")
  }

  expect count_land(tab) == 777
}

test "a planting that's refused leaves Undo as it was" {
  set_time_limit(1200s)
  tab = open_page("/?seed=1")
  choose_garden(tab, "Open water")
  dab(tab, "Paint", 0.0, 0.0)
  dab(tab, "Entrance", 28.0, -12.0)
  expect tab.is_visible("An entrance needs more lawn than that.")
  press(tab, "Undo")
  expect count_unplanted_land(tab) == 0
}

type Ending = over_toolbar | interrupted | pinched | asked

test "a stroke can be undone however it ends" {
  set_time_limit(1200s)
  (tab, ending) = (open_page("/?seed=1"), each(Ending.all))
  choose_garden(tab, "Open water")
  dab(tab, "Paint", 0.0, 0.0)
  pointing: Pointing = if ending is :interrupted | :pinched { :finger } else { :mouse }
  pointing.put_down(tab, 10.0, 0.0)
  pointing.move(tab, 10.0, 22.0)
  match ending {
    :over_toolbar => pointing.lift(tab)
    :interrupted => tab.cancel_touch()
    :pinched => {
      tab.finger_down(css("canvas"), 100.0, 100.0, finger: 2)
      for finger in 1..=2 { tab.finger_up(finger: finger) }
    }
    :asked => {
      ask_by_keys(tab)
      tab.press("escape")
    }
  }

  press_keys(tab, "ctrl+z")
  if ending == :asked { pointing.lift(tab) }
  expect count_unplanted_land(tab) == 177
}

test "Ctrl+Z takes back one of two orders, and the lantern goes on its way" {
  set_time_limit(1200s)
  tab = open_page("/?seed=1")
  wait_for_rest(tab)
  expect tab.is_disabled("Undo")
  for _ in 0..2 { press(tab, "More stones") }
  expect figure(tab, "pile") == 1328
  dab(tab, "Lantern", -27.0, -8.0)
  caption = caption_in(tab)
  for _ in 0..2 {
    press_keys(tab, "ctrl+z")
    expect (figure(tab, "pile"), figure(tab, "paved")) == (1028, 772)
    expect caption_in(tab) == caption and caption.starts_with("That spot is 34 squares")
  }
}

test "a minute later, Undo takes back the later of an islet and an order" {
  set_time_limit(1200s)
  (tab, is_dab_last) = (open_page("/?seed=1"), each(true, false))
  wait_for_rest(tab)
  if is_dab_last { press(tab, "More stones") }
  dab(tab, "Paint", -34.0, 22.0)
  if not is_dab_last { press(tab, "More stones") }
  wait(1m)
  press(tab, "Undo")
  expect (figure(tab, "pile"), count_land(tab))
    == if is_dab_last { (1028, 2214) } else { (728, 2391) }
}

test "a stroke outlasts a puzzle and its Try it, but a link has nothing to undo" {
  set_time_limit(1200s)
  (tab, garden) = (open_page("/?seed=1"), garden_of(rested_cloud(1)))
  wait_for_rest(tab)
  press(tab, "Puzzle")
  (address, (x, y)) = (copy_link(tab), fitted_place(tab, garden.bounds(), -22.0, 12.0))
  press(tab, "Back")
  press(tab, "Flood")
  tab.point_at(css("canvas"), x, y)
  tab.pointer_down()
  tab.pointer_up()
  for label in ["Puzzle", "Try it"] {
    press(tab, label)
    press_keys(tab, "ctrl+z")
    expect not tab.is_visible("Undo")
  }

  press(tab, "Leave")
  expect land_of(copy_link(tab)) == 2214 - 23
  for label in ["Back", "Undo", "Puzzle"] { press(tab, label) }
  expect copy_link(tab) == address

  for label in ["Back", "More stones"] { press(tab, label) }
  paste_address(tab, "/?seed=1{address[1..]}")
  for label in ["Start over", "Leave", "Back"] { press(tab, label) }
  expect tab.is_disabled("Undo")
}

test "Ctrl+Z does nothing behind the question, and an order stays with its own garden" {
  set_time_limit(1200s)
  (tab, is_kept) = (open_page("/?seed=1"), each(true, false))
  wait_for_rest(tab)
  press(tab, "More stones")
  choose_garden(tab, "Heart")
  press_keys(tab, "ctrl+z")

  // A press outside the question takes the focus from its buttons.
  point_past_question(tab, -25.0, 12.0)
  tab.pointer_down()
  tab.pointer_up()
  press_keys(tab, "ctrl+z")
  expect tab.is_visible(question) and figure(tab, "pile") == 1028
  press(tab, if is_kept { "Keep this one" } else { "Start over" })
  expect tab.is_enabled("Undo") == is_kept
  press_keys(tab, "ctrl+z")
  expect stones_in(tab) == 1500 and (figure(tab, "pile") == 728) == is_kept
}

test "Undo fits any window, and is clear of the words, the toolbar and a toast" {
  set_time_limit(1200s)
  (width, height) = each((280, 500), (401, 600), (480, 320), (601, 600), (821, 600))
  tab = open_page("/#nonsense", width: width, height: height, has_touch_screen: true)
  tab.point_at(css("canvas"), 20.0, 130.0)
  tab.pointer_down()
  tab.pointer_up()
  wait(500ms)
  expect tab.is_visible(css("#caption")) and tab.has_text(css(".toasts"), "That link")
  box = tab.bounding_box(css(".undo"))
  expect box.x >= 0.0 and box.x + box.width <= F64(width) and box.y + box.height <= F64(height)
  others = tab.bounding_boxes(css(".title, .tally, .caption, .toolbar, .toasts"))
  expect not others.any(it => it.overlaps(box))
}
