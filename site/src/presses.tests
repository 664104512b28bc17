// Makes stray presses and moves on the page, which mustn't spoil anyone's work.
import test_tabs { BrowserTab, css, wait }
import ./app { point_at }
import ./puzzles { tap_square }
import ./rules/grid { Square }
import ./sharing/link
import ./testing/blueprints { rested_link }
import ./testing/sheets { squares_in }
import ./testing/tabs {
  caption_in, choose_garden, copy_link, download, figure, open_page, press, question, stones_in,
  wait_for_rest,
}
import ./testing/worlds { garden_of, rested_cloud }
import ./undo { Pointing, count_land, count_unplanted_land, dab }

with test_tabs

// ## Double clicks

// Clicks the middle of a button, and then the garden at the same place.
fn click_twice(tab: BrowserTab, label: Str, pointing: Pointing = :mouse, gap: Duration = 150ms) {
  box = tab.bounding_box(label)
  if pointing == :mouse { tab.click(label) } else { tab.tap(label) }
  wait(gap)
  (x, y) = (box.x + box.width / 2.0, box.y + box.height / 2.0)
  pointing.put_down(tab, (x - 360.0) / 10.0, (y - 260.0) / 10.0)
  pointing.lift(tab)
}

fn flag_in_link(tab: BrowserTab) -> Square? { link.read(copy_link(tab)[2..])?.flag }

test "after a double click on Sheet, the sheet, the answer and the link have the same flag" {
  set_time_limit(1200s)
  tab = open_page("/?seed=1")
  wait_for_rest(tab)
  for label in ["Puzzle", "Share"] { press(tab, label) }
  click_twice(tab, "Sheet", pointing: each(Pointing.all))
  [sheet] = tab.downloads() else panic("one sheet is saved")
  (answer, flag) = (download(tab, "Answer", "answer.svg"), Square { x: -27, y: -8 })
  expect squares_in(sheet.text(), "flag") == [flag] and squares_in(answer, "flag") == [flag]
  expect answer.contains("takes 80 steps.") and flag_in_link(tab) == flag

  // A lantern that had set out would have a caption now.
  press(tab, "Back")
  expect caption_in(tab) == ""
}

test "a click that comes later after Sheet, or farther from it, moves the flag" {
  set_time_limit(1200s)

  // Without a GPU, the words that say so would move the maze.
  tab = open_page("/#{rested_link()}", has_gpu: true)
  garden = garden_of(rested_cloud(1))
  for label in ["Leave", "Share"] { press(tab, label) }
  click_twice(tab, "Sheet", gap: 700ms)
  expect caption_in(tab).contains("takes 39 steps.")
    and flag_in_link(tab) == Square { x: 10, y: 14 }

  press(tab, "Share")
  tab.click("Sheet")
  wait(150ms)
  tap_square(tab, garden.bounds(), 8, -4)
  expect caption_in(tab).contains("takes 27 steps.") and flag_in_link(tab) == Square { x: 8, y: -4 }
}

test "a double click on Keep this one paints nothing, so Undo still takes back the order" {
  set_time_limit(1200s)
  tab = open_page("/?seed=1")
  wait_for_rest(tab)
  for label in ["More stones", "Paint"] { press(tab, label) }
  choose_garden(tab, "Heart")
  click_twice(tab, "Keep this one")
  expect count_land(tab) == 2214
  press(tab, "Undo")
  expect figure(tab, "pile") == 728
}

test "a double click on Open water leaves no land, and no work to ask about" {
  set_time_limit(1200s)
  tab = open_page("/?seed=1")
  press(tab, "New garden")
  click_twice(tab, "Open water")
  expect tab.is_disabled("Undo")
  if each(true, false) {
    choose_garden(tab, "Cloud")
    expect not tab.is_visible(question) and figure(tab, "loops") == 1
  } else {
    expect count_unplanted_land(tab) == 0
  }
}

// Clicks a button near its top, and returns where, as a point for `put_down`.
fn click_top_of(tab: BrowserTab, label: Str, pointing: Pointing) -> (F64, F64) {
  box = tab.bounding_box(label)
  (x, y) = ((box.x + box.width / 2.0).round(), (box.y + 4.0).round())

  // A test can't point at a disabled button, but it can at what that stands in.
  target = css(if tab.is_visible(question) { "dialog" } else { "html" })
  frame = tab.bounding_box(target)
  if pointing == :mouse {
    tab.point_at(target, x - frame.x, y - frame.y)
    tab.pointer_down()
    tab.pointer_up()
  } else {
    tab.finger_down(target, x - frame.x, y - frame.y)
    tab.finger_up()
  }

  ((x - 360.0) / 10.0, (y - 260.0) / 10.0)
}

// A press leaves a lantern or a stroke, which only shows once any trial or puzzle is over.
fn was_pressed(tab: BrowserTab) -> Bool {
  for label in ["Leave", "Back"] {
    if tab.is_visible(label) { press(tab, label) }
  }

  has_order = tab.count(css("#pile")) > 0 and stones_in(tab) > 1500
  caption_in(tab).starts_with("That spot") or (tab.is_enabled("Undo") and not has_order)
}

// The buttons are read from the page, so that any new one is tried too. One that opens a menu is
// left out, since the menu would take the press.
test "no press reaches the garden just after a click beside it, on any button or menu item" {
  set_time_limit(1200s)
  steps: List<Text> = each<List<Text>>(
    [],
    ["Puzzle"],
    ["Try it"],
    ["New garden"],
    ["Puzzle", "Share"],
    ["More stones", "New garden", "Heart"],
  )

  // In a narrower window, a toast would take the press after Copy link.
  tab = open_page("/?seed=1", width: 1100)
  for label in steps { press(tab, label) }
  selectors = ["dialog button", `[role="menuitem"]`, "footer button:not([aria-haspopup])"]
  labels = selectors.map(it => tab.texts(css(it))).first_where(it => not it.is_empty())
  (label, pointing) = (each(labels else panic("there are buttons")), each(Pointing.all))
  (x, y) = click_top_of(tab, label, pointing)
  wait(150ms)
  pointing.put_down(tab, x, y - 2.0)
  pointing.lift(tab)
  expect not was_pressed(tab)
}

test "a press is ignored until it lifts, just within half a second and 30 pixels of a click" {
  set_time_limit(1200s)
  (gap, across, up, is_ignored) = each(
    (490ms, 0.0, 2.9, true),
    (0ms, 2.0, 2.0, true),
    (510ms, 0.0, 2.0, false),
    (150ms, 0.0, 3.1, false),
    (150ms, -2.2, 2.2, false),
  )
  (tab, pointing) = (open_page("/?seed=1"), each(Pointing.all))
  choose_garden(tab, "Open water")
  (x, y) = click_top_of(tab, "Paint", pointing)

  // A click on another button doesn't take its place.
  _ = click_top_of(tab, "Undo", pointing)
  wait(gap)
  pointing.put_down(tab, x + across, y - up)
  wait(1s)
  pointing.move(tab, 0.0, 0.0)
  pointing.lift(tab)
  expect was_pressed(tab) != is_ignored

  pointing.put_down(tab, x, y - 2.0)
  pointing.lift(tab)
  expect was_pressed(tab)
}

// ## A pointer that hovers

test "a mouse that hovers adds nothing to a finger's dab, or to a pinch" {
  set_time_limit(1200s)
  (tab, is_pinch, is_undone) = (open_page("/?seed=1"), each(true, false), each(false, true))
  choose_garden(tab, "Open water")
  dab(tab, "Paint", 0.0, -15.0)
  Pointing.finger.put_down(tab, 20.0, 9.0)
  point_at(tab, 0.1, -15.0)
  if is_pinch {
    tab.finger_down(css("canvas"), 460.0, 350.0, finger: 2)
    tab.finger_up(finger: 2)
  }

  Pointing.finger.lift(tab)
  if is_undone { press(tab, "Undo") }
  dabs = (if is_pinch { 1 } else { 2 }) - (if is_undone { 1 } else { 0 })
  expect count_unplanted_land(tab) == 177 * dabs
}
