// Opens the page, presses its buttons and keys, and reads what it says.
import test_tabs { BrowserTab, becomes_true, css, open_blank_tab, wait }
import ../rules/grid { Heading, Pose }
import ../rules/maze { Maze }

pub const question = "Start a new garden? This one will be lost."
pub const refusal = "That link doesn't hold a sound garden."

// A GPU is slow, so a test has to ask for one, and it draws only when the test looks.
pub fn open_page(
  address: Str,
  width: Int = 720,
  height: Int = 520,
  has_gpu: Bool = false,
  has_touch_screen: Bool = false,
) -> BrowserTab {
  tab = open_blank_tab()
  if has_gpu { tab.add_gpu() }
  if has_touch_screen { tab.add_touch_screen() }
  tab.resize(width, height)
  tab.visit(address)
  tab.set_frame_rate(10)
  if has_gpu { tab.set_gpu_drawing(false) }
  wait(300ms)

  // Measuring the canvas moves a test to Chromium. The simulated browser's island is a smaller one.
  expect tab.bounding_box(css("canvas")).width == F64(width)
  tab
}

pub fn wait_for_rest(tab: BrowserTab) {
  expect becomes_true(200s, () => advice_in(tab).starts_with("The gardener"))
}

// ## What it says

pub fn advice_in(tab: BrowserTab) -> Text { tab.texts(css("#advice"))[0] }

pub fn caption_in(tab: BrowserTab) -> Text { tab.texts(css("#caption")).join("") }

pub fn figure(tab: BrowserTab, id: Str) -> Int {
  tab.texts(css("#{id}"))[0].replace(",", "").to_int() else panic("it's a number")
}

pub fn figures_in(tab: BrowserTab) -> List<Int> {
  ["paved", "pile", "loops", "traps"].map(id => figure(tab, id))
}

pub fn stones_in(tab: BrowserTab) -> Int { figure(tab, "pile") + figure(tab, "paved") }

pub fn buttons_in(tab: BrowserTab) -> List<Text> { tab.texts(css(".toolbar > button")) }

pub fn chosen_tool(tab: BrowserTab) -> List<Text> { tab.texts(css(`[aria-pressed="true"]`)) }

// ## Buttons and keys

// The page acts on its next frame, so these wait for that.
pub fn press(tab: BrowserTab, label: Str) {
  tab.click(label)
  wait(200ms)
}

pub fn press_keys(tab: BrowserTab, keys: Str) {
  tab.press(keys)
  wait(200ms)
}

pub fn choose_garden(tab: BrowserTab, shape: Str) {
  tab.click("New garden")
  tab.click(shape)
  wait(100ms)
}

// Opens the question with the keyboard, which leaves the pointer as it is.
pub fn ask_by_keys(tab: BrowserTab) {
  tab.press_in("New garden", "enter")
  tab.press("enter")
  wait(100ms)
  expect tab.is_visible(question)
}

// Makes each choice on a route, with the keys and the buttons by turns.
pub fn steer_along(tab: BrowserTab, maze: Maze, route: [Pose]) {
  choices = List
    .filled_by(route.size - 1, i => (route[i], route[i + 1]))
    .filter(it => maze.open_steps(it.0).size == 2)
  for i, (from, to) in choices {
    if i % 2 == 0 {
      tab.press(arrow_key(to.heading))
    } else {
      tab.click(if to.heading == from.heading { "Straight on" } else { "Turn right" })
    }
  }
}

pub table arrow_key(heading: Heading) -> Str {
  :north => "up"
  :east  => "right"
  :south => "down"
  :west  => "left"
}

// ## Files and links

pub fn download(tab: BrowserTab, label: Str, name: Str) -> Text {
  press(tab, "Share")
  press(tab, label)
  file = tab.downloads().last() else panic("there's a download")
  expect file.name == name
  file.text()
}

// Returns the part of the link that a test's tab can visit.
pub fn copy_link(tab: BrowserTab) -> Text {
  press(tab, "Share")
  press(tab, "Copy link")
  address = tab.copied() else panic("it was copied")
  expect tab.is_visible("Link copied.") and address.starts_with("http") and address.size < 2000
  (_, some(garden)) = address.cut_text("/#") else panic("the garden follows the page's path")
  "/#{garden}"
}

pub fn paste_address(tab: BrowserTab, address: Str) {
  tab.visit(address)
  wait(300ms)
}
