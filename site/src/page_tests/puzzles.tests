// Sets puzzles on the page.
import test_tabs { BrowserTab, css, wait }
import ../garden/garden { Bounds, Garden }
import ../rules/grid { Pose, Square }
import ../testing/pixels { Pixel, color_of, fitted, look_after }
import ../testing/pointers { lift, put_down, tap_on }
import ../testing/tabs {
  advice_in, buttons_in, caption_in, choose_garden, chosen_tool, figure, open_page, press, question,
  steer_along, wait_for_rest,
}
import ../testing/worlds { garden_of, rested_cloud }

with test_tabs

// These are the bounds of a maze that has only its first loop.
const young_maze = Bounds { left: -2, top: -2, right: 4, bottom: 4 }

test "the flag starts on the hardest square, and follows taps anywhere but to the gate" {
  set_time_limit(1200s)
  (tab, garden) = (open_page("/?seed=1"), garden_of(rested_cloud(1)))
  wait_for_rest(tab)
  press(tab, "Paint")
  press(tab, "Puzzle")
  hardest = "The shortest way takes 80 steps. No other is as short."
  expect (figure(tab, "paved"), caption_in(tab)) == (772, hardest)
  expect advice_in(tab) == "Tap to move the flag."
  expect buttons_in(tab) == ["Hardest", "Try it", "Share", "Back"]

  tap_on(tab, fitted(tab, garden.bounds(), 8, -4))
  expect caption_in(tab) == "The shortest way takes 27 steps. 2 ways are that short."
  tap_on(tab, fitted(tab, garden.bounds(), -10, -18))
  expect caption_in(tab) == "The shortest way takes 39 steps. 4 ways are that short."
  tap_on(tab, fitted(tab, garden.bounds(), -2, 0))
  nearest = "The shortest way takes 1 step. No other is as short."
  expect caption_in(tab) == nearest and not tab.is_visible("The flag can't stand at the gate.")
  tap_on(tab, fitted(tab, garden.bounds(), -2, 1))
  expect caption_in(tab) == nearest and tab.is_visible("The flag can't stand at the gate.")
  press(tab, "Hardest")
  expect caption_in(tab) == hardest
}

test "a young maze holds still for a puzzle, which is work only if the flag was tapped" {
  set_time_limit(1200s)
  tab = open_page("/?seed=1")
  press(tab, "Puzzle")
  expect caption_in(tab) == "The shortest way takes 23 steps. No other is as short."
  wait(1m)
  put_down(tab, Pixel { x: 10, y: 250 })
  wait(10s)
  lift(tab)
  expect figure(tab, "paved") == 24

  is_tapped = each(false, true)
  if is_tapped { tap_on(tab, fitted(tab, young_maze, -2, 2)) }
  press(tab, "Back")
  expect caption_in(tab).is_empty() != is_tapped and chosen_tool(tab) == ["Lantern"]
  wait(10s)
  expect figure(tab, "paved") > 24
  press(tab, "Puzzle")
  expect caption_in(tab).starts_with("The shortest way takes 23 steps.") == is_tapped
  press(tab, "Back")
  choose_garden(tab, "Heart")
  expect tab.is_visible(question) == is_tapped
}

test "there's no puzzle until there's an entrance" {
  tab = open_page("/")
  expect tab.is_enabled("Puzzle")
  choose_garden(tab, "Open water")
  expect tab.is_disabled("Puzzle")
}

// The shortest route that ends in this pose.
fn route_into(garden: Garden, end: Pose) -> List<Pose> {
  counts = garden.maze.survey.steps_out
  var route: List<Pose> = [end]
  while counts.get(route[0]) is some(steps) and steps > 0 {
    behind = route[0].before(:straight)
    route.insert(0, if counts.get(behind) == steps - 1 { behind } else { route[0].before(:right) })
  }

  route
}

test "Try it goes to the flag, and either of two shortest ways is perfect" {
  set_time_limit(1200s)
  (tab, garden) = (open_page("/?seed=1"), garden_of(rested_cloud(1)))
  wait_for_rest(tab)
  press(tab, "Puzzle")
  tap_on(tab, fitted(tab, garden.bounds(), 8, -4))
  press(tab, "Try it")
  start = caption_in(tab)
  expect start.starts_with("The lantern can be reached in 27 steps.")
  expect buttons_in(tab) == ["Straight on", "Turn right", "Again", "Leave"]
  tap_on(tab, fitted(tab, garden.bounds(), -10, -18))
  flag = Square { x: 8, y: -4 }
  for end in [Pose { square: flag, heading: :north }, Pose { square: flag, heading: :south }] {
    expect caption_in(tab) == start
    steer_along(tab, garden.maze, route_into(garden, end))
    wait(4s)
    expect caption_in(tab) == "Perfect! There's no shorter way than your 27 steps."
    press(tab, "Again")
  }

  press(tab, "Leave")
  expect caption_in(tab) == "The shortest way takes 27 steps. 2 ways are that short."
  press(tab, "Back")
  press(tab, "Try it")
  expect tab.is_visible("Another") and caption_in(tab).starts_with("The lantern can be reached in")
  expect not caption_in(tab).contains(" 27 steps")
}

fn shows_flag(tab: BrowserTab, pixel: Pixel) -> Bool {
  look_after(tab, 100ms)
  color = color_of(tab, pixel)
  color.r > 230 and color.g > 200 and color.b < 80
}

test "the flag flies over its square until Back, and follows the fit when the window turns" {
  set_time_limit(1200s)
  tab = open_page("/?seed=1", width: 420, height: 360, has_gpu: true)
  press(tab, "Puzzle")
  tab.resize(300, 480)
  wait(200ms)
  pixel = fitted(tab, young_maze, -1.6, 0.2)
  expect shows_flag(tab, pixel)

  // Neither longer words nor other buttons move the maze.
  press(tab, "Try it")
  expect fitted(tab, young_maze, -1.6, 0.2) == pixel
  press(tab, "Leave")
  press(tab, "Back")
  expect not shows_flag(tab, pixel)
}

test "a puzzle that's zoomed stays zoomed, until the next is fitted" {
  set_time_limit(1200s)
  tab = open_page("/?seed=1")
  press(tab, "Puzzle")
  for _ in 0..4 { tab.scroll_by(css("canvas"), 0.0, -100.0) }
  wait(200ms)
  thirteen = "The shortest way takes 13 steps. No other is as short."
  tap_on(tab, fitted(tab, young_maze, 4, 2))
  expect caption_in(tab) != thirteen
  press(tab, "Back")
  press(tab, "Puzzle")
  tap_on(tab, fitted(tab, young_maze, 4, 2))
  expect caption_in(tab) == thirteen
}
