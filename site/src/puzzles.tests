// Sets puzzles on the page, and hands them out.
import test_tabs { BoundingBox, BrowserTab, css, wait }
import ./garden/garden { Garden }
import ./garden/loops { Loop }
import ./rules/grid { Pose, Square }
import ./share { Copier }
import ./sharing/link
import ./testing/blueprints { sound_blueprint, unsound_blueprints }
import ./testing/pixels { Pixel, color_of, fitted, look_after }
import ./testing/pointers { lift, put_down, tap_on }
import ./testing/sheets { squares_in }
import ./testing/tabs {
  advice_in, buttons_in, caption_in, choose_garden, chosen_tool, copy_link, download, figure,
  figures_in, open_page, paste_address, press, question, refusal, steer_along, stones_in,
  wait_for_rest,
}
import ./testing/worlds { garden_of, rested_cloud }

with test_tabs

const first_loop = Loop { left: -2, top: -2, right: 4, bottom: 4 }

// ## Setting a puzzle

test "the flag starts on the hardest square, and follows taps anywhere but to the gate" {
  set_time_limit(1200s)
  (tab, garden) = (open_page("/?seed=1"), garden_of(rested_cloud(1)))
  wait_for_rest(tab)
  press(tab, "Paint")
  press(tab, "Puzzle")
  hardest = "The shortest way takes 80 steps. No other is as short."
  expect (figure(tab, "paved"), caption_in(tab)) == (772, hardest)
  expect advice_in(tab) == "Tap to move the flag."
  expect buttons_in(tab) == ["Hardest", "Try it", "Share", "Back"]

  tap_on(tab, fitted(tab, garden.bounds(), 8, -4))
  expect caption_in(tab) == "The shortest way takes 27 steps. 2 ways are that short."
  tap_on(tab, fitted(tab, garden.bounds(), -10, -18))
  expect caption_in(tab) == "The shortest way takes 39 steps. 4 ways are that short."
  tap_on(tab, fitted(tab, garden.bounds(), -2, 0))
  nearest = "The shortest way takes 1 step. No other is as short."
  expect caption_in(tab) == nearest and not tab.is_visible("The flag can't stand at the gate.")
  tap_on(tab, fitted(tab, garden.bounds(), -2, 1))
  expect caption_in(tab) == nearest and tab.is_visible("The flag can't stand at the gate.")
  press(tab, "Hardest")
  expect caption_in(tab) == hardest
}

test "a young maze holds still for a puzzle, which is work only if the flag was tapped" {
  set_time_limit(1200s)
  tab = open_page("/?seed=1")
  press(tab, "Puzzle")
  expect caption_in(tab) == "The shortest way takes 23 steps. No other is as short."
  wait(1m)
  put_down(tab, Pixel { x: 10, y: 250 })
  wait(10s)
  lift(tab)
  expect figure(tab, "paved") == 24

  is_tapped = each(false, true)
  if is_tapped { tap_on(tab, fitted(tab, first_loop, -2, 2)) }
  press(tab, "Back")
  expect caption_in(tab).is_empty() != is_tapped and chosen_tool(tab) == ["Lantern"]
  wait(10s)
  expect figure(tab, "paved") > 24
  press(tab, "Puzzle")
  expect caption_in(tab).starts_with("The shortest way takes 23 steps.") == is_tapped
  press(tab, "Back")
  choose_garden(tab, "Heart")
  expect tab.is_visible(question) == is_tapped
}

test "there's no puzzle until there's an entrance" {
  tab = open_page("/")
  expect tab.is_enabled("Puzzle")
  choose_garden(tab, "Open water")
  expect tab.is_disabled("Puzzle")
}

// The shortest route that ends in this pose.
fn route_into(garden: Garden, end: Pose) -> List<Pose> {
  counts = garden.maze.survey.steps_out
  var route: List<Pose> = [end]
  while counts.get(route[0]) is some(steps) and steps > 0 {
    behind = route[0].before(:straight)
    route.insert(0, if counts.get(behind) == steps - 1 { behind } else { route[0].before(:right) })
  }

  route
}

test "Try it goes to the flag, and either of two shortest ways is perfect" {
  set_time_limit(1200s)
  (tab, garden) = (open_page("/?seed=1"), garden_of(rested_cloud(1)))
  wait_for_rest(tab)
  press(tab, "Puzzle")
  tap_on(tab, fitted(tab, garden.bounds(), 8, -4))
  press(tab, "Try it")
  start = caption_in(tab)
  expect start.starts_with("The lantern can be reached in 27 steps.")
  expect buttons_in(tab) == ["Straight on", "Turn right", "Again", "Leave"]
  tap_on(tab, fitted(tab, garden.bounds(), -10, -18))
  flag = Square { x: 8, y: -4 }
  for end in [Pose { square: flag, heading: :north }, Pose { square: flag, heading: :south }] {
    expect caption_in(tab) == start
    steer_along(tab, garden.maze, route_into(garden, end))
    wait(4s)
    expect caption_in(tab) == "Perfect! There's no shorter way than your 27 steps."
    press(tab, "Again")
  }

  press(tab, "Leave")
  expect caption_in(tab) == "The shortest way takes 27 steps. 2 ways are that short."
  press(tab, "Back")
  press(tab, "Try it")
  expect tab.is_visible("Another") and caption_in(tab).starts_with("The lantern can be reached in")
  expect not caption_in(tab).contains(" 27 steps")
}

fn shows_flag(tab: BrowserTab, pixel: Pixel) -> Bool {
  look_after(tab, 100ms)
  color = color_of(tab, pixel)
  color.r > 230 and color.g > 200 and color.b < 80
}

test "the flag flies over its square until Back, and follows the fit when the window turns" {
  set_time_limit(1200s)
  tab = open_page("/?seed=1", width: 420, height: 360, has_gpu: true)
  press(tab, "Puzzle")
  tab.resize(300, 480)
  wait(200ms)
  pixel = fitted(tab, first_loop, -1.6, 0.2)
  expect shows_flag(tab, pixel)

  // Neither longer words nor other buttons move the maze.
  press(tab, "Try it")
  expect fitted(tab, first_loop, -1.6, 0.2) == pixel
  press(tab, "Leave")
  press(tab, "Back")
  expect not shows_flag(tab, pixel)
}

test "a puzzle that's zoomed stays zoomed, until the next is fitted" {
  set_time_limit(1200s)
  tab = open_page("/?seed=1")
  press(tab, "Puzzle")
  for _ in 0..4 { tab.scroll_by(css("canvas"), 0.0, -100.0) }
  wait(200ms)
  thirteen = "The shortest way takes 13 steps. No other is as short."
  tap_on(tab, fitted(tab, first_loop, 4, 2))
  expect caption_in(tab) != thirteen
  press(tab, "Back")
  press(tab, "Puzzle")
  tap_on(tab, fitted(tab, first_loop, 4, 2))
  expect caption_in(tab) == thirteen
}

// ## Handing it out

test "the sheet has the puzzle that's set, whatever the lanterns, the hour or the zoom" {
  set_time_limit(1200s)
  (tab, garden) = (open_page("/?seed=5"), garden_of(rested_cloud(5)))
  wait_for_rest(tab)
  press(tab, "Puzzle")
  expect caption_in(tab) == "The shortest way takes 92 steps. No other is as short."
  sheet = download(tab, "Sheet", "puzzle.svg")
  expect Set.of(squares_in(sheet, "paths")) == garden.maze.survey.paved
  expect squares_in(sheet, "flag") == [Square { x: 16, y: 13 }]

  tap_on(tab, fitted(tab, garden.bounds(), -2, 0))
  expect squares_in(download(tab, "Sheet", "puzzle.svg"), "flag") == [Square { x: -2, y: 0 }]

  // This is half a day.
  wait(100s)
  tap_on(tab, fitted(tab, garden.bounds(), 16, 13))
  tab.scroll_by(css("canvas"), 0.0, -100.0)
  expect download(tab, "Sheet", "puzzle.svg") == sheet and tab.downloads().size == 3
}

test "the answer has the caption and the route" {
  tab = open_page("/?seed=1")
  press(tab, "Puzzle")
  answer = download(tab, "Answer", "answer.svg")
  expect answer.contains(">The shortest way takes 23 steps. No other is as short.<")
  expect squares_in(answer, "flag") == [Square { x: -2, y: 2 }] and answer.contains(`id="route"`)
}

// ## Links

test "a link opens the same puzzle on a phone, in Try it, and hands it on unchanged" {
  set_time_limit(1200s)
  (tab, garden) = (open_page("/?seed=1"), garden_of(rested_cloud(1)))
  wait_for_rest(tab)
  press(tab, "More stones")
  press(tab, "Puzzle")
  tap_on(tab, fitted(tab, garden.bounds(), -10, -18))
  (address, sheet) = (copy_link(tab), download(tab, "Sheet", "puzzle.svg"))
  tab.close()

  phone = open_page(address, width: 390, height: 844)
  expect caption_in(phone).starts_with("The lantern can be reached in 39 steps.")
  expect phone.is_visible("Again") and figures_in(phone) == [772, 1028, 101, 0]
  press(phone, "Leave")
  expect copy_link(phone) == address and download(phone, "Sheet", "puzzle.svg") == sheet

  // The flag counts as tapped, but not as work.
  press(phone, "Back")
  press(phone, "Puzzle")
  expect caption_in(phone) == "The shortest way takes 39 steps. 4 ways are that short."
  press(phone, "Back")
  choose_garden(phone, "Heart")
  expect not phone.is_visible(question) and figures_in(phone) == [24, 1476, 1, 0]
  expect phone.address() == "/"
}

test "the whole of a link's maze is drawn at once, clear of the words and the buttons" {
  set_time_limit(1200s)
  blueprint = sound_blueprint()
  tab = open_page("/#{link.write(blueprint)}", width: 390, height: 844, has_gpu: true)
  look_after(tab, 100ms)
  bounds = garden_of(rested_cloud(1)).bounds()
  words = tab.bounding_boxes(css(".title, .tally, .caption, .toolbar"))
  var seen = 0
  for corner in blueprint.loops.flat_map(it => it.corners()) {
    if bounds.left < corner.x < bounds.right and bounds.top < corner.y < bounds.bottom { continue }
    if corner.distance_to(blueprint.flag) < 4 { continue }
    pixel = fitted(tab, bounds, F64(corner.x), F64(corner.y))
    hedged = BoundingBox { x: pixel.x - 9.0, y: pixel.y - 9.0, width: 18.0, height: 18.0 }
    expect 9.0 < pixel.x < 381.0 and not words.any(it => it.overlaps(hedged))

    // Paving has more red in it than any hedge, lawn or water.
    color = color_of(tab, pixel)
    expect color.r > 120 and color.b > 110
    seen += 1
  }

  expect seen > 20
}

test "a link that's cut short, nonsense or unsound is refused, and a Cloud grows" {
  set_time_limit(1200s)
  whole = link.write(sound_blueprint())
  broken: List<Text> = [whole.first_bytes(whole.size - 1), "nonsense", "%E0%A4%A"]
  tab = open_page("/#{each(broken + unsound_blueprints().map(it => link.write(it)))}")
  expect tab.is_visible(refusal) and tab.is_visible("New garden")
  expect figures_in(tab) == [24, 1476, 1, 0]
  wait(3s)
  expect figure(tab, "paved") > 24 and advice_in(tab).starts_with("The maze grows")
}

test "a link that's pasted into an open page asks before it replaces someone's work" {
  set_time_limit(1200s)
  address = "/#{link.write(sound_blueprint())}"
  tab = open_page("/")
  press(tab, "More stones")
  press(tab, "More stones")
  paste_address(tab, "/#nonsense")
  expect tab.is_visible(refusal) and not tab.is_visible(question) and stones_in(tab) == 2100
  paste_address(tab, address)
  press(tab, "Keep this one")
  expect stones_in(tab) == 2100 and tab.address() == "/"
  paste_address(tab, address)
  press(tab, "Start over")
  expect tab.is_visible("Again") and figures_in(tab) == [772, 1028, 101, 0]

  tab.reload()
  wait(300ms)
  expect tab.is_visible("Again") and figures_in(tab) == [772, 1028, 101, 0]
  paste_address(tab, "/#nonsense")
  expect tab.is_visible(refusal) and figures_in(tab) == [772, 1028, 101, 0]
  expect tab.address() == address
}

type LockedClipboard {}

LockedClipboard is Copier {
  fn copy_text(self, _text: Str) -> Copier.copy_text { :refused }
}

test "a link that the browser won't copy is shown" with Copier = LockedClipboard {} {
  set_time_limit(1200s)
  tab = open_page("/?seed=1", width: 280, height: 500)
  press(tab, "Puzzle")
  press(tab, "Share")
  press(tab, "Copy link")
  expect tab.copied() is none and not tab.is_visible("Link copied.")
  expect tab.is_focused(css("input")) and not tab.overflows_horizontally(css("dialog"))
  expect link.read(tab.value(css("input")).cut('#').1 else "")?.flag == Square { x: -2, y: 2 }
  press(tab, "Done")
  expect tab.count(css("input")) == 0
}
