// Makes stray presses and moves on the page, which mustn't spoil anyone's work.
import test_tabs { BrowserTab, css, wait }
import ../rules/grid { Square }
import ../sharing/link
import ../testing/blueprints { rested_link }
import ../testing/islands { count_land, count_unplanted_land }
import ../testing/pixels { Pixel, at, fitted, top_of }
import ../testing/pointers { Device, lift, move_to, put_down, tap_on }
import ../testing/sheets { squares_in }
import ../testing/tabs {
  caption_in, choose_garden, copy_link, download, figure, open_page, press, question, stones_in,
  wait_for_rest,
}
import ../testing/worlds { garden_of, rested_cloud }

with test_tabs

// ## Double clicks

// Clicks the middle of a button, and then the garden at the same place.
fn click_twice(tab: BrowserTab, label: Str, device: Device = :mouse, gap: Duration = 150ms) {
  box = tab.bounding_box(label)
  if device == :mouse { tab.click(label) } else { tab.tap(label) }
  wait(gap)
  tap_on(tab, Pixel { x: box.x + box.width / 2.0, y: box.y + box.height / 2.0 }, device: device)
}

fn flag_in_link(tab: BrowserTab) -> Square? { link.read(copy_link(tab)[2..])?.flag }

test "after a double click on Sheet, the sheet, the answer and the link have the same flag" {
  set_time_limit(1200s)
  tab = open_page("/?seed=1")
  wait_for_rest(tab)
  for label in ["Puzzle", "Share"] { press(tab, label) }
  click_twice(tab, "Sheet", device: each(Device.mouse, Device.finger))
  [sheet] = tab.downloads() else panic("one sheet is saved")
  (answer, flag) = (download(tab, "Answer", "answer.svg"), Square { x: -27, y: -8 })
  expect squares_in(sheet.text(), "flag") == [flag] and squares_in(answer, "flag") == [flag]
  expect answer.contains("takes 80 steps.") and flag_in_link(tab) == flag

  // A lantern that had set out would have a caption now.
  press(tab, "Back")
  expect caption_in(tab) == ""
}

test "a click that comes later after Sheet, or farther from it, moves the flag" {
  set_time_limit(1200s)

  // Without a GPU, the words that say so would move the maze.
  tab = open_page("/#{rested_link()}", has_gpu: true)
  garden = garden_of(rested_cloud(1))
  for label in ["Leave", "Share"] { press(tab, label) }
  click_twice(tab, "Sheet", gap: 700ms)
  expect caption_in(tab).contains("takes 39 steps.")
    and flag_in_link(tab) == Square { x: 10, y: 14 }

  press(tab, "Share")
  tab.click("Sheet")
  wait(150ms)
  tap_on(tab, fitted(tab, garden.bounds(), 8, -4))
  expect caption_in(tab).contains("takes 27 steps.") and flag_in_link(tab) == Square { x: 8, y: -4 }
}

test "a double click on Keep this one paints nothing, so Undo still takes back the order" {
  set_time_limit(1200s)
  tab = open_page("/?seed=1")
  wait_for_rest(tab)
  for label in ["More stones", "Paint"] { press(tab, label) }
  choose_garden(tab, "Heart")
  click_twice(tab, "Keep this one")
  expect count_land(tab) == 2214
  press(tab, "Undo")
  expect figure(tab, "pile") == 728
}

test "a double click on Open water leaves no land, and no work to ask about" {
  set_time_limit(1200s)
  tab = open_page("/?seed=1")
  press(tab, "New garden")
  click_twice(tab, "Open water")
  expect tab.is_disabled("Undo")
  if each(true, false) {
    choose_garden(tab, "Cloud")
    expect not tab.is_visible(question) and figure(tab, "loops") == 1
  } else {
    expect count_unplanted_land(tab) == 0
  }
}

// A press leaves a lantern or a stroke, which only shows once any trial or puzzle is over.
fn was_pressed(tab: BrowserTab) -> Bool {
  for label in ["Leave", "Back"] {
    if tab.is_visible(label) { press(tab, label) }
  }

  has_order = tab.count(css("#pile")) > 0 and stones_in(tab) > 1500
  caption_in(tab).starts_with("That spot") or (tab.is_enabled("Undo") and not has_order)
}

// The buttons are read from the page, so that any new one is tried too. One that opens a menu is
// left out, since the menu would take the press.
test "no press reaches the garden just after a click beside it, on any button or menu item" {
  set_time_limit(1200s)
  steps: List<Text> = each<List<Text>>(
    [],
    ["Puzzle"],
    ["Try it"],
    ["New garden"],
    ["Puzzle", "Share"],
    ["More stones", "New garden", "Heart"],
  )

  // In a narrower window, a toast would take the press after Copy link.
  tab = open_page("/?seed=1", width: 1100)
  for label in steps { press(tab, label) }
  selectors = ["dialog button", `[role="menuitem"]`, "footer button:not([aria-haspopup])"]
  labels = selectors.map(it => tab.texts(css(it))).first_where(it => not it.is_empty())
  (label, device) =
    (each(labels else panic("there are buttons")), each(Device.mouse, Device.finger))
  clicked = top_of(tab, label)
  tap_on(tab, clicked, device: device, pause: 150ms)
  tap_on(tab, clicked.on_lake_beside(0, -20), device: device)
  expect not was_pressed(tab)
}

test "a press is ignored until it lifts, just within half a second and 30 pixels of a click" {
  set_time_limit(1200s)
  (gap, across, up, is_ignored) = each(
    (490ms, 0.0, 29.0, true),
    (0ms, 20.0, 20.0, true),
    (510ms, 0.0, 20.0, false),
    (150ms, 0.0, 31.0, false),
    (150ms, -22.0, 22.0, false),
  )
  (tab, device) = (open_page("/?seed=1"), each(Device.mouse, Device.finger))
  choose_garden(tab, "Open water")
  clicked = top_of(tab, "Paint")
  tap_on(tab, clicked, device: device, pause: 0ms)

  // A click on another button doesn't take its place.
  tap_on(tab, top_of(tab, "Undo"), device: device, pause: gap)
  put_down(tab, clicked.on_lake_beside(across, -up), device: device)
  wait(1s)
  move_to(tab, at(0, 0), device: device)
  lift(tab, device: device)
  expect was_pressed(tab) != is_ignored

  tap_on(tab, clicked.on_lake_beside(0, -20), device: device)
  expect was_pressed(tab)
}

test "a dab beside Undo paints just after the Enter key, and not just after a click" {
  set_time_limit(1200s)
  tab = open_page("/?seed=1")
  choose_garden(tab, "Open water")
  tap_on(tab, at(0, -15), tool: "Paint")
  button = top_of(tab, "Undo")
  tab.press_in("Undo", "enter")
  wait(150ms)
  expect tab.is_disabled("Undo")
  tap_on(tab, button.on_lake_beside(0, -16))
  expect tab.is_enabled("Undo")

  tap_on(tab, button, pause: 150ms)
  tap_on(tab, button.on_lake_beside(0, -16))
  expect tab.is_disabled("Undo")
}

// ## A pointer that hovers

test "a mouse that hovers adds nothing to a finger's dab, or to a pinch" {
  set_time_limit(1200s)
  (tab, is_pinch, is_undone) = (open_page("/?seed=1"), each(true, false), each(false, true))
  choose_garden(tab, "Open water")
  tap_on(tab, at(0, -15), tool: "Paint")
  put_down(tab, at(20, 9), device: :finger)
  move_to(tab, at(0.1, -15))
  if is_pinch { tap_on(tab, at(10, 9), device: :second_finger, pause: 0ms) }

  lift(tab, device: :finger)
  if is_undone { press(tab, "Undo") }
  dabs = (if is_pinch { 1 } else { 2 }) - (if is_undone { 1 } else { 0 })
  expect count_unplanted_land(tab) == 177 * dabs
}
