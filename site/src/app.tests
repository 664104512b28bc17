import shading
import test_tabs { BrowserTab, TestColor, becomes_true, css, open_tab, role, wait }
import ./picture/props
import ./picture/scene { Scene }
import ./rules/grid { Step }
import ./rules/survey { Survey }
import ./testing/islands { plant_one_loop }
import ./testing/pixels { at, color_of, ground_of, look_after }
import ./testing/pointers { drag, lift, move_to, put_down, slide_fingers, tap_on }
import ./testing/tabs {
  advice_in, arrow_key, ask_by_keys, choose_garden, chosen_tool, figure, open_page, question,
  steer_along, stones_in,
}
import ./testing/worlds { first_cloud, painted, run }
import ./walkers/walk { Walk }

with test_tabs

// This seed soon grows a court of every kind, which not all of them do.
const test_seed = 6

// Starts the page's garden again, and returns a twin that says where things ought to be drawn.
fn restart(tab: BrowserTab) -> World {
  tab.click("New garden")
  tab.click("Cloud")
  first_cloud(test_seed)
}

fn look_when(tab: BrowserTab, edit twin: World, is_ready: fn(World) -> Bool) {
  var frames = 0
  while not is_ready(twin) {
    twin.step(0.1, none)
    frames += 1
    expect frames < 1000
  }

  look_after(tab, 100ms * frames)
}

fn is_fiery(color: TestColor) -> Bool { color.r > 200 and color.g < 185 and color.b < 125 }

test "the first loop is paved on an island's lawn, and hedges grow beside it" {
  set_time_limit(1200s)
  tab = open_page("/?seed=6", has_gpu: true)
  look_after(tab, 100ms)
  expect ground_of(tab, at(30, -23)) == :water
  expect ground_of(tab, at(20, 0)) == :lawn
  expect ground_of(tab, at(4, 4)) == :lawn

  look_after(tab, 8s)
  expect ground_of(tab, at(1, -1.9)) == :stone
  expect ground_of(tab, at(1, -1.3)) == :hedge
}

test "the garden outlasts the loss of the GPU" {
  set_time_limit(1200s)
  tab = open_page("/?seed=6", has_gpu: true)
  wait(4s)
  tab.lose_gpu(missing_for: 1s)
  look_after(tab, 4s)
  expect ground_of(tab, at(1, -1.3)) == :hedge
}

test "a browser with no GPU is told what it needs" {
  tab = open_tab("/")
  expect tab.has_text(role(:alert), "This page needs a browser that has WebGPU.")
}

test "a person paints an island, floods part of it, and plants an entrance" {
  set_time_limit(1200s)
  tab = open_page("/?seed=6", has_gpu: true)
  choose_garden(tab, "Open water")
  expect tab.has_text(css("#advice"), "Paint an island.")
  drag(tab, at(-15, 0), at(20, 0))
  tap_on(tab, at(15, 0), tool: "Flood")
  look_after(tab, 1s)
  expect [ground_of(tab, at(0, 0)), ground_of(tab, at(15, 0)), ground_of(tab, at(0, -16))]
    == [:lawn, :water, :water]
  brush_edge = color_of(tab, at(15, 3.5))
  expect min(brush_edge.r, brush_edge.b) > 205

  tap_on(tab, at(0, -20), tool: "Entrance")
  expect tab.is_visible("An entrance needs more lawn than that.")
  tap_on(tab, at(-10, 1))
  expect ["pile", "paved", "loops"].map(id => figure(tab, id)) == [1476, 24, 1]
}

test "holding the pointer pulls the maze out over the lake" {
  set_time_limit(1200s)
  tab = open_page("/?seed=6", has_gpu: true)
  move_to(tab, at(-31, -21))
  look_after(tab, 100ms)
  expect ground_of(tab, at(-30, -20)) == :water
  put_down(tab, at(-31, -21))
  look_after(tab, 7s)
  expect ground_of(tab, at(-30, -20)) != :water
}

test "the wheel zooms in" {
  set_time_limit(1200s)
  tab = open_page("/?seed=6", has_gpu: true)
  for _ in 0..4 { tab.scroll_by(css("canvas"), 0.0, -100.0) }
  look_after(tab, 100ms)
  expect ground_of(tab, at(30, -23)) == :lawn
}

// On the first loop, these are what a tap on (1, -2) and on (4, 2) say, and no other square does.
const top_side =
  "That spot is 6 squares from the gate. The shortest way takes 6 steps and 1 right turn."

const east_side =
  "That spot is 7 squares from the gate. The shortest way takes 13 steps and 2 right turns."

test "a pinch zooms about the fingers and sends no lantern, and the next tap finds what's under it" {
  set_time_limit(1200s)
  tab = open_page("/?seed=6", has_gpu: true)
  plant_one_loop(tab)

  // This doubles each distance from (10, 0).
  slide_fingers(tab, [at(5, 0), at(15, 0)], [at(0, 0), at(20, 0)])
  expect tab.texts(css("#caption")) == []
  tap_on(tab, at(-8, -4), device: :finger)
  expect tab.texts(css("#caption")) == [top_side]
  tap_on(tab, at(-2, 4), device: :finger)
  expect tab.texts(css("#caption")) == [east_side]
}

test "two fingers pan and send no lantern, and the picture and the next tap both follow" {
  set_time_limit(1200s)
  tab = open_page("/?seed=6", has_gpu: true)
  plant_one_loop(tab)
  slide_fingers(tab, [at(-10, 0), at(10, 0)], [at(5, 6), at(25, 6)])
  look_after(tab, 2s)
  expect tab.texts(css("#caption")) == []
  expect [ground_of(tab, at(16, 4.1)), ground_of(tab, at(1, -1.9))] == [:stone, :water]
  tap_on(tab, at(16, 4), device: :finger)
  expect tab.texts(css("#caption")) == [top_side]
}

test "a pinch paints nothing, and a finger that taps after it does" {
  set_time_limit(1200s)
  tab = open_page("/?seed=6", has_gpu: true)
  choose_garden(tab, "Open water")

  // This halves each distance from (0, 0).
  slide_fingers(tab, [at(-20, 0), at(20, 0)], [at(-10, 0), at(10, 0)])
  tap_on(tab, at(10, 0), device: :finger)
  look_after(tab, 1s)
  expect [-10.0, 10.0, 15.0].map(x => ground_of(tab, at(x, 0))) == [:water, :lawn, :water]
}

test "the right button and a touch that's interrupted send no lantern, and the next tap does" {
  set_time_limit(1200s)
  tab = open_page("/?seed=6", has_gpu: true)
  plant_one_loop(tab)
  move_to(tab, at(1, -2))
  tab.right_click(css("canvas"))
  put_down(tab, at(1, -2), device: :finger)
  tab.cancel_touch()
  wait(100ms)
  expect tab.texts(css("#caption")) == []
  tap_on(tab, at(4, 2))
  expect tab.texts(css("#caption")) == [east_side]
}

test "the stones that are laid and the pile add up to what was delivered" {
  tab = open_tab("/")
  tab.set_frame_rate(10)
  wait(3s)
  expect figure(tab, "paved") > 24 and figure(tab, "pile") + figure(tab, "paved") == 1500
  tab.click("More stones")
  wait(200ms)
  expect figure(tab, "pile") + figure(tab, "paved") == 1800
}

test "a lantern goes all the way round to the spot behind the gate, and leaves a ribbon" {
  set_time_limit(1200s)
  tab = open_page("/?seed=6", has_gpu: true)
  plant_one_loop(tab)
  tap_on(tab, at(-2, 3), pause: 0ms)
  look_after(tab, 1500ms)
  expect tab.texts(css("#caption"))
    == ["That spot is 2 squares from the gate. The shortest way takes 22 steps and 4 right turns."]

  // After twelve steps it's halfway down the east side.
  flame = color_of(tab, at(3.83, 0.55))
  expect flame.r > 245 and flame.g > 235
  expect is_fiery(color_of(tab, at(1, -1.83)))
  expect not is_fiery(color_of(tab, at(1, 3.83)))
  expect is_fiery(color_of(tab, at(-2, 3.6)))
}

test "the gate stands at the entrance, with a fountain in the first loop" {
  set_time_limit(1200s)
  tab = open_page("/?seed=6", has_gpu: true)
  plant_one_loop(tab)
  look_after(tab, 2s)
  expect is_fiery(color_of(tab, at(-2.65, 0.5))) and is_fiery(color_of(tab, at(-1.4, 0.5)))
  expect ground_of(tab, at(1.7, 1.3)) == :water
}

test "trees blossom on the lawn" {
  set_time_limit(1200s)
  tab = open_page("/?seed=6", has_gpu: true)
  look_after(tab, 100ms)
  scene = Scene.of(first_cloud(0))
  cherries = scene.figures.filter(it => it.kind == :tree and it.color.b > 0.4)
  crown = (cherries.last() else panic("there's a cherry tree")).at
  color = color_of(tab, at(F64(crown.x), F64(crown.y) - 0.3))
  expect color.r > color.g + 15 and color.b > 150
}

test "stones fly from the pile on the barge" {
  set_time_limit(1200s)
  tab = open_page("/?seed=6", has_gpu: true)
  var twin = restart(tab)
  look_when(tab, edit twin, it => it.time > 0.45)
  stack = twin.works.barge.to_f64()
  expect ground_of(tab, at(stack.x - 0.33, stack.y - 0.2)) == :stone
  stone =
    Scene.of(twin).figures.filter(it => it.kind == :stone).min_by(it => it.at.x.to_int_clamped())
  flying = (stone else panic("a stone is in the air")).at.to_f64()
  expect flying.x > 8.0 and ground_of(tab, at(flying.x, flying.y)) == :stone
}

test "a loop that would make a trap is crossed out in red, and counted" {
  set_time_limit(1200s)
  tab = open_page("/?seed=6", has_gpu: true)
  var twin = restart(tab)
  look_when(tab, edit twin, it => it.works.rejection is not none)
  trap = twin.works.rejection?.trap else panic("there's a rejection")
  expect is_fiery(color_of(tab, at(F64(trap.x), F64(trap.y))))
  expect figure(tab, "traps") == 1
}

test "a visitor walks the paths" {
  set_time_limit(1200s)
  tab = open_page("/?seed=6", has_gpu: true)
  var twin = restart(tab)
  look_when(tab, edit twin, it => it.crowd.visitors.any(visitor => visitor.walk.along > 5))
  person = Scene.of(twin).figures.first_where(it => it.kind == :person) else panic("there's one")
  expect twin.garden?.maze.is_paved(square_under(person.at + shading.vec2(0, 0.4))) == true

  // Its coat is a strong color, which the paving isn't.
  coat = color_of(tab, at(F64(person.at.x), F64(person.at.y) + 0.15))
  expect (coat.r - coat.b).abs() > 70 or coat.g < min(coat.r, coat.b) - 50
}

test "the larger loops are planted with flowers and topiary" {
  set_time_limit(1200s)
  tab = open_page("/?seed=6", has_gpu: true)
  var twin = restart(tab)
  look_when(
    tab,
    edit twin,
    it => grown(it, :flower_bed) is not none and grown(it, :topiary) is not none,
  )
  (some(bed), some(topiary)) =
    (grown(twin, :flower_bed), grown(twin, :topiary)) else panic("they've grown")

  // No leaf or lawn has as much red or blue in it as a petal does.
  petals = [-0.3, -0.1, 0.1, 0.3].map(x => color_of(tab, at(F64(bed.at.x) + x, F64(bed.at.y))))
  expect petals.any(it => max(it.r, it.b) > max(it.g, 130))
  tip = (topiary.at + topiary.half_size - 0.6).to_f64()
  cone = color_of(tab, at(tip.x - 0.2, tip.y - 0.4))
  gravel = color_of(tab, at(tip.x + 0.35, tip.y - 0.55))
  expect cone.g > cone.b + 60 and gravel.g < gravel.b + 40 and gravel.b > 90
}

fn grown(twin: World, kind: props.Kind) -> props.Prop? {
  Scene.of(twin).props
    .first_where(it => it.kind == kind and (it.half_size.x % 1 - 0.6).abs() < 0.001)
}

test "night falls, and brings out fireflies and floating candles" {
  set_time_limit(1200s)
  tab = open_page("/?seed=6", has_gpu: true)
  var twin = restart(tab)
  look_when(tab, edit twin, it => it.time > 60)
  expect color_of(tab, at(-34, 24)).g < 60

  scene = Scene.of(twin)
  firefly =
    scene.glows.first_where(it => it.color.g > 1 and it.strength > 0.9 and it.from.length() < 20)
  spark = (firefly else panic("one is lit")).from.to_f64()
  expect color_of(tab, at(spark.x, spark.y)).g > 180
  candle = scene.figures.first_where(
    it => it.kind == :lantern and it.at.x.abs() < 34 and it.at.y.abs() < 25
  )
  flame = (candle else panic("one is in view")).at.to_f64()
  expect color_of(tab, at(flame.x, flame.y)).r > 230

  // The fountain is lit from within.
  expect color_of(tab, at(1.7, 1.3)).b > 160
}

test "a person solves a trial with the keys and the buttons, and isn't allowed to turn left" {
  set_time_limit(1200s)
  tab = open_page("/?seed=6", has_gpu: true)
  var twin = restart(tab)
  run(edit twin, 5)
  wait(5s)
  twin.start_trial()
  tab.click("Try it")
  look_after(tab, 2s)
  (some(trial), some(garden)) = (twin.trial, twin.garden) else panic("a trial has begun")
  feet = (Walk { ..trial.walk, along: F32(trial.walk.steps()) }).place().to_f64()
  coat = color_of(tab, at(feet.x, feet.y - 0.3))
  expect coat.b > coat.r + 120

  tab.press(arrow_key(trial.walk.end().heading.left()))
  wait(100ms)
  expect tab.is_visible("No left turns, and no turning back.")
  expect tab.texts(css("#caption")) == [
    "The lantern can be reached in {trial.fewest_steps} steps. You've taken {trial.walk.steps()}.",
  ]

  route = garden.maze.survey.route_to(trial.goal) else panic("the goal is on a path")
  steer_along(tab, garden.maze, route)
  praise = "Perfect! There's no shorter way than your {route.size - 1} steps."
  expect becomes_true(15s, () => tab.is_visible(praise))
  tab.press("escape")
  wait(100ms)
  expect tab.is_visible("Try it")
}

// Paints a slanting island, and plants its entrance at (x, 9). It takes no time, so that a twin
// can keep in step.
fn plant_slanting_island(tab: BrowserTab, x: Int) {
  tab.click("New garden")
  tab.click("Open water")
  drag(tab, at(-14, 10), at(14, -12), pause: 0ms)
  tap_on(tab, at(F64(x), 9), tool: "Entrance", pause: 0ms)
}

test "the cherry trees on the south shore leave the path behind them in view" {
  set_time_limit(1200s)
  tab = open_page("/?seed=1", has_gpu: true)
  plant_slanting_island(tab, -16)
  look_after(tab, 3s)
  for x in -16..=-10 { expect ground_of(tab, at(F64(x), 12)) == :stone }
  blossom = color_of(tab, at(-11.4, 13.8))
  expect blossom.r > blossom.g + 15 and blossom.b > 150
}

// Lets that island grow, and starts a trial. Returns a twin of the page's world.
fn try_slanting_island(tab: BrowserTab, x: Int) -> World {
  plant_slanting_island(tab, x)
  wait(60s)
  tab.click("Try it")

  var twin = painted(Square { x, y: 9 })
  run(edit twin, 60)

  // A test's click runs a frame that takes no time, in which visitors still draw random numbers.
  twin.step(0, none)
  twin.start_trial()
  twin
}

fn steer_both(tab: BrowserTab, edit twin: World, steps: [Step]) {
  for step in steps {
    tab.click(if step == :straight { "Straight on" } else { "Turn right" })
    twin.steer(step)
  }
}

test "after a wrong turn beside the gate, the page goes on and the lantern can still be reached" {
  set_time_limit(1200s)
  tab = open_page("/?seed=1", has_gpu: true)
  var twin = try_slanting_island(tab, each(-14, -16))
  steer_both(tab, edit twin, [:right, :right, :straight])
  wait(100ms)
  expect figure(tab, "paved") >= 150

  (some(trial), some(garden)) = (twin.trial, twin.garden) else panic("a trial has begun")
  var paved = copy garden.maze.survey.paved
  paved.add(trial.walk.end().square)
  route = Survey(paved, trial.walk.end()).route_to(trial.goal) else panic("the puzzle is lost")
  steer_along(tab, garden.maze, route)
  taken = trial.walk.steps() + route.size - 1
  verdict = "You got there in {taken}. The shortest way takes {trial.fewest_steps} steps."
  expect becomes_true(30s, () => tab.is_visible(verdict))
}

test "left alone, the opening garden comes to rest with 772 stones laid" {
  set_time_limit(1200s)
  tab = open_page("/?seed=1", has_gpu: true)
  wait(150s)
  expect advice_in(tab) == "The gardener is resting. Paint more lawn, or hold to pull the maze."
  expect (figure(tab, "paved"), figure(tab, "pile")) == (772, 728)
}

test "a maze that rests beside a meadow says that the gardener can't reach it" {
  set_time_limit(1200s)
  tab = open_page("/?seed=5", has_gpu: true)
  wait(150s)
  expect figure(tab, "paved") == 666
  expect advice_in(tab)
    == "The gardener can't reach the bare lawn. Hold to pull the maze, or reshape the shore."
}

test "a hold that the maze can't get any nearer to is told so, until it's let go" {
  set_time_limit(1200s)
  tab = open_page("/?seed=1", has_gpu: true)
  wait(150s)
  for _ in 0..5 { tab.click("More stones") }

  // This halves each distance from (0, 0), so the hold is on the square (62, 0).
  slide_fingers(tab, [at(-20, 0), at(20, 0)], [at(-10, 0), at(10, 0)])
  put_down(tab, at(31, 0))
  wait(20s)
  expect figure(tab, "paved") > 772
  expect advice_in(tab) == "The maze can't get any nearer. Try holding somewhere else."
  lift(tab, pause: 100ms)
  expect advice_in(tab) == "The gardener is resting. Paint more lawn, or hold to pull the maze."
}

test "the controls fit a phone, and a finger can send a lantern" {
  tab = open_page("/", width: 360, height: 700, has_touch_screen: true)
  for part in [css(".toolbar"), css(".tally")] {
    box = tab.bounding_box(part)
    expect box.x >= 0.0 and box.x + box.width <= 360.0
  }

  tab.tap(css("canvas"))
  wait(100ms)
  expect tab.has_text(css("#caption"), "The shortest way takes")
}

test "New garden fits on a phone that's 320 pixels wide" {
  tab = open_page("/", width: 320, height: 568)
  box = tab.bounding_box("New garden")
  expect box.x + box.width <= 320.0
}

fn expect_buttons_to_fit(tab: BrowserTab, width: Int) {
  wait(200ms)
  bar = tab.bounding_box(css(".toolbar"))
  expect bar.x >= 0.0 and bar.x + bar.width <= F64(width)
  labels = tab.texts(css(".toolbar > button"))
  expect labels.size >= 4
  for label in labels {
    box = tab.bounding_box(css(".toolbar > button", text: label))
    expect box.x >= bar.x and box.x + box.width <= bar.x + bar.width
  }
}

// The style sheet changes above 319, 400, 600 and 820 pixels.
test "every button of every toolbar fits, from the smallest phone up" {
  set_time_limit(1200s)
  width = each(280, 320, 360, 401, 601, 821)
  tab = open_page("/", width: width, height: 600, has_touch_screen: true)
  expect_buttons_to_fit(tab, width)
  tally = tab.bounding_box(css(".tally"))
  expect tally.x >= 0.0 and tally.x + tally.width <= F64(width)
  tab.click("Try it")
  expect_buttons_to_fit(tab, width)
  tab.click("Leave")
  wait(200ms)
  for label in ["Puzzle", "Try it", "Leave", "Back"] {
    tab.click(label)
    expect_buttons_to_fit(tab, width)
  }

  tab.click("New garden")
  tab.click("Open water")
  expect_buttons_to_fit(tab, width)
}

// ## Asking before a garden is lost

test "a garden that was only looked at and played in is replaced at once" {
  set_time_limit(1200s)
  tab = open_page("/?seed=6", has_gpu: true)
  move_to(tab, at(10, 5))
  wait(3s)
  tap_on(tab, at(4, 2))
  slide_fingers(tab, [at(5, 0), at(15, 0)], [at(0, 0), at(20, 0)])
  tab.click("Try it")
  tab.click("Leave")
  expect figure(tab, "paved") > 24
  choose_garden(tab, "Heart")
  expect not tab.is_visible(question)
  expect (figure(tab, "pile"), figure(tab, "paved")) == (1476, 24)
}

test "a garden that was worked on is kept, until Start over is pressed" {
  set_time_limit(1200s)
  tab = open_page("/?seed=6", has_gpu: true)
  wait(3s)
  tab.click("More stones")
  tab.click("Flood")
  paved = figure(tab, "paved")
  choose_garden(tab, "Open water")
  expect tab.is_visible(question) and tab.is_focused("Keep this one")
  if each(true, false) { tab.press("escape") } else { tab.click("Keep this one") }
  wait(100ms)
  expect not tab.is_visible(question) and chosen_tool(tab) == ["Flood"]
  expect figure(tab, "paved") >= paved > 24 and stones_in(tab) == 1800

  choose_garden(tab, "Open water")
  tab.click("Start over")
  wait(100ms)
  expect tab.has_text(css("#advice"), "Paint an island.") and chosen_tool(tab) == ["Paint"]
  choose_garden(tab, "Cloud")
  expect not tab.is_visible(question) and chosen_tool(tab) == ["Lantern"]
  expect (figure(tab, "pile"), figure(tab, "paved")) == (1476, 24)
}

test "flooding the lake isn't work, and one dab of paint is" {
  set_time_limit(1200s)
  tab = open_page("/?seed=6", has_gpu: true)
  choose_garden(tab, "Open water")
  tab.click("Flood")
  drag(tab, at(-15, 0), at(20, 0))
  choose_garden(tab, "Open water")
  expect not tab.is_visible(question) and chosen_tool(tab) == ["Paint"]
  tap_on(tab, at(0, 0))
  choose_garden(tab, "Cloud")
  expect tab.is_visible(question)
}

test "a hold that built a loop is work, whichever shape is chosen next" {
  set_time_limit(1200s)
  tab = open_page("/?seed=6", has_gpu: true)
  put_down(tab, at(20, 0))
  wait(2s)
  lift(tab)
  for shape in Shape.all {
    choose_garden(tab, shape.label)
    expect tab.is_visible(question)
    tab.press("escape")
  }
}

test "the garden grows behind the question" {
  set_time_limit(1200s)
  tab = open_page("/?seed=6", has_gpu: true)
  tab.click("More stones")
  choose_garden(tab, "Heart")
  paved = figure(tab, "paved")
  wait(3s)
  expect tab.is_visible(question) and figure(tab, "paved") > paved
}

test "no press paints, pulls or sends a lantern behind the question, even one that began before it" {
  set_time_limit(1200s)
  tab = open_page("/?seed=6", has_gpu: true)
  plant_one_loop(tab)
  tab.click(each("Lantern", "Paint"))
  was_down = each(false, true)
  move_to(tab, at(1, 1))
  if was_down { put_down(tab, at(1, 1)) }
  ask_by_keys(tab)
  move_to(tab, at(25, 12))
  if not was_down { put_down(tab, at(25, 12)) }
  move_to(tab, at(23, 12))
  wait(2s)
  lift(tab)
  tap_on(tab, at(-25, 12))
  expect tab.is_visible(question)
  tab.press("escape")
  look_after(tab, 1s)
  expect figure(tab, "loops") == 1 and tab.texts(css("#caption")) == []
  expect [ground_of(tab, at(23, 12)), ground_of(tab, at(-25, 12))] == [:water, :water]
}

test "keeping a garden keeps the view" {
  set_time_limit(1200s)
  tab = open_page("/?seed=6", has_gpu: true)
  plant_one_loop(tab)
  slide_fingers(tab, [at(5, 0), at(15, 0)], [at(0, 0), at(20, 0)])
  choose_garden(tab, "Cloud")
  tab.click("Keep this one")
  tap_on(tab, at(-8, -4), device: :finger)
  expect tab.texts(css("#caption")) == [top_side]
}

test "the question fits a small window, and Start over isn't where the menu was" {
  set_time_limit(1200s)
  (width, height) = each((280, 500), (280, 653), (280, 701), (568, 320), (844, 390))
  tab = open_page("/", width: width, height: height, has_touch_screen: true)
  tab.click("More stones")
  tab.click("New garden")
  wait(300ms)
  menu = tab.bounding_box(role(:menu))
  tab.click("Cloud")
  wait(300ms)
  frame = tab.bounding_box(css("dialog"))
  expect frame.x >= 0.0 and frame.x + frame.width <= F64(width) and frame.y >= 0.0
  expect not tab.overflows_horizontally(css("dialog"))
  for label in ["Keep this one", "Start over"] {
    box = tab.bounding_box(label)
    expect box.x >= frame.x and box.x + box.width <= frame.x + frame.width
    expect box.y + box.height <= menu.y or box.x + box.width <= menu.x
  }
}
