// Checks that the words and the buttons fit small windows.
import test_tabs { BrowserTab, css, role, wait }
import ../testing/pointers { lift }
import ../testing/tabs { buttons_in, open_page }

with test_tabs

fn expect_buttons_to_fit(tab: BrowserTab, width: Int) {
  wait(200ms)
  bar = tab.bounding_box(css(".toolbar"))
  expect bar.x >= 0.0 and bar.x + bar.width <= F64(width)
  labels = buttons_in(tab)
  expect labels.size >= 4
  for label in labels {
    box = tab.bounding_box(css(".toolbar > button", text: label))
    expect box.x >= bar.x and box.x + box.width <= bar.x + bar.width
  }
}

// The style sheet changes above 319, 400, 600 and 820 pixels.
test "every button of every toolbar fits, from the smallest phone up" {
  set_time_limit(1200s)
  touch_screens = [280, 320, 360, 401, 601, 821].map(it => (it, 600, true))
  (width, height, is_touch) = each(touch_screens[..] + [(360, 700, true), (320, 568, false)])
  tab = open_page("/", width: width, height: height, has_touch_screen: is_touch)
  expect buttons_in(tab).has("New garden")
  expect_buttons_to_fit(tab, width)
  tally = tab.bounding_box(css(".tally"))
  expect tally.x >= 0.0 and tally.x + tally.width <= F64(width)
  tab.click("Try it")
  expect_buttons_to_fit(tab, width)
  tab.click("Leave")
  wait(200ms)
  for label in ["Puzzle", "Try it", "Leave", "Back"] {
    tab.click(label)
    expect_buttons_to_fit(tab, width)
  }

  tab.click("New garden")
  tab.click("Open water")
  expect_buttons_to_fit(tab, width)
}

test "the question fits a small window, and Start over isn't where the menu was" {
  set_time_limit(1200s)
  (width, height) = each((280, 500), (280, 653), (280, 701), (568, 320), (844, 390))
  tab = open_page("/", width: width, height: height, has_touch_screen: true)
  tab.click("More stones")
  tab.click("New garden")
  wait(300ms)
  menu = tab.bounding_box(role(:menu))
  tab.click("Cloud")
  wait(300ms)
  frame = tab.bounding_box(css("dialog"))
  expect frame.x >= 0.0 and frame.x + frame.width <= F64(width) and frame.y >= 0.0
  expect not tab.overflows_horizontally(css("dialog"))
  for label in ["Keep this one", "Start over"] {
    box = tab.bounding_box(label)
    expect box.x >= frame.x and box.x + box.width <= frame.x + frame.width
    expect box.y + box.height <= menu.y or box.x + box.width <= menu.x
  }
}

test "Undo fits any window, and is clear of the words, the toolbar and a toast" {
  set_time_limit(1200s)
  (width, height) = each((280, 500), (401, 600), (480, 320), (601, 600), (821, 600))
  tab = open_page("/#nonsense", width: width, height: height, has_touch_screen: true)
  tab.point_at(css("canvas"), 20.0, 130.0)
  tab.pointer_down()
  lift(tab)
  wait(500ms)
  expect tab.is_visible(css("#caption")) and tab.has_text(css(".toasts"), "That link")
  box = tab.bounding_box(css(".undo"))
  expect box.x >= 0.0 and box.x + box.width <= F64(width) and box.y + box.height <= F64(height)
  others = tab.bounding_boxes(css(".title, .tally, .caption, .toolbar, .toasts"))
  expect not others.any(it => it.overlaps(box))
}
