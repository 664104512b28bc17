// Plays Try it on the page.
import test_tabs { BrowserTab, becomes_true, css, wait }
import ../rules/grid { Square, Step }
import ../rules/survey { Survey }
import ../testing/blueprints { rested_link }
import ../testing/islands { plant_slanting_island, restart_with_twin }
import ../testing/pixels { at, color_of, look_after }
import ../testing/tabs { arrow_key, caption_in, figure, open_page, press_keys, steer_along }
import ../testing/worlds { painted, run }
import ../walkers/walk { Walk }
import ../world/world { World }

with test_tabs

test "a person solves a trial with the keys and the buttons, and isn't allowed to turn left" {
  set_time_limit(1200s)
  tab = open_page("/?seed=6", has_gpu: true)
  var twin = restart_with_twin(tab, 6)
  run(edit twin, 5)
  wait(5s)
  twin.start_trial()
  tab.click("Try it")
  look_after(tab, 2s)
  (some(trial), some(garden)) = (twin.trial, twin.garden) else panic("a trial has begun")
  feet = (Walk { ..trial.walk, along: F32(trial.walk.steps()) }).place().to_f64()
  coat = color_of(tab, at(feet.x, feet.y - 0.3))
  expect coat.b > coat.r + 120

  tab.press(arrow_key(trial.walk.end().heading.left()))
  wait(100ms)
  expect tab.is_visible("No left turns, and no turning back.")
  expect tab.texts(css("#caption")) == [
    "The lantern can be reached in {trial.fewest_steps} steps. You've taken {trial.walk.steps()}.",
  ]

  route = garden.maze.survey.route_to(trial.goal) else panic("the goal is on a path")
  steer_along(tab, garden.maze, route)
  praise = "Perfect! There's no shorter way than your {route.size - 1} steps."
  expect becomes_true(15s, () => tab.is_visible(praise))
  tab.press("escape")
  wait(100ms)
  expect tab.is_visible("Try it")
}

// Lets that island grow, and starts a trial. Returns a twin of the page's world.
fn try_slanting_island(tab: BrowserTab, x: Int) -> World {
  plant_slanting_island(tab, x)
  wait(60s)
  tab.click("Try it")

  var twin = painted(Square { x, y: 9 })
  run(edit twin, 60)

  // A test's click runs a frame that takes no time, in which visitors still draw random numbers.
  twin.step(0, none)
  twin.start_trial()
  twin
}

fn steer_both(tab: BrowserTab, edit twin: World, steps: [Step]) {
  for step in steps {
    tab.click(if step == :straight { "Straight on" } else { "Turn right" })
    twin.steer(step)
  }
}

test "after a wrong turn beside the gate, the page goes on and the lantern can still be reached" {
  set_time_limit(1200s)
  tab = open_page("/?seed=1", has_gpu: true)
  var twin = try_slanting_island(tab, each(-14, -16))
  steer_both(tab, edit twin, [:right, :right, :straight])
  wait(100ms)
  expect figure(tab, "paved") >= 150

  (some(trial), some(garden)) = (twin.trial, twin.garden) else panic("a trial has begun")
  var paved = copy garden.maze.survey.paved
  paved.add(trial.walk.end().square)
  route = Survey(paved, trial.walk.end()).route_to(trial.goal) else panic("the puzzle is lost")
  steer_along(tab, garden.maze, route)
  taken = trial.walk.steps() + route.size - 1
  verdict = "You got there in {taken}. The shortest way takes {trial.fewest_steps} steps."
  expect becomes_true(30s, () => tab.is_visible(verdict))
}

test "each repeat of a held arrow key is a choice" {
  set_time_limit(1200s)
  tab = open_page("/#{rested_link()}")
  expect caption_in(tab) == "The lantern can be reached in 80 steps. You've taken 3."
  (repeats, taken) = each((0, 7), (7, 25))
  tab.key_down("up")
  for _ in 0..repeats { tab.key_repeat("up") }
  tab.key_up("up")
  wait(200ms)
  expect caption_in(tab) == "The lantern can be reached in 80 steps. You've taken {taken}."
}

test "Escape goes from a link's Try it to its puzzle, where neither it nor an arrow does anything" {
  set_time_limit(1200s)
  tab = open_page("/#{rested_link()}")
  press_keys(tab, "escape")
  expect tab.is_enabled("Hardest")
  expect caption_in(tab) == "The shortest way takes 80 steps. No other is as short."
  puzzle = tab.screen()
  for key in ["escape", "up"] {
    press_keys(tab, key)
    expect tab.screen() == puzzle
  }
}
