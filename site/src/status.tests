import random
import shading { vec2 }
import ./garden/brush { Brush, Line }
import ./garden/meadows
import ./places { middle_of }
import ./rules/grid { Square }
import ./testing/worlds { run, world_of }
import ./world/world { Pointer }

const resting = "The gardener is resting. Paint more lawn, or hold to pull the maze."

const shut_out =
  "The gardener can't reach the bare lawn. Hold to pull the maze, or reshape the shore."

const growing = "The maze grows toward your pointer. Tap any spot to send a lantern."
const stuck = "The maze can't get any nearer. Try holding somewhere else."
const short_of_stones = "The pile is running out. Order more stones to go on."

fn advice_for(world: World) -> Text {
  shown = Status.of(world)
  advice(shown.mode, shown.phase)
}

fn find_meadow(world: World) -> Square? { meadows.find_meadow(try world.garden, world.ground) }

fn advice_at_rest(world: World) -> Text {
  if find_meadow(world) is none { resting } else { shut_out }
}

// Waits until nothing has been built or refused for five seconds.
fn settle(edit world: World, pointer: Pointer? = none) {
  var quiet_frames = 0
  while quiet_frames < 50 {
    before = (world.garden?.loops.size, world.works.traps_refused)
    world.step(0.1, pointer)
    if before.0 != world.garden?.loops.size { expect advice_for(world) == growing }
    is_quiet = before == (world.garden?.loops.size, world.works.traps_refused)
    quiet_frames = if is_quiet { quiet_frames + 1 } else { 0 }
  }
}

type Across = Int where -30 <= it <= 30
type Down = Int where -24 <= it <= 24

test "a maze at rest tells of bare lawn just when a meadow is left, however the shore is changed" (
  seed: u8,
  strokes: [(Brush, Across, Down); 3],
) {
  set_time_limit(120s)
  var world = World(:atoll, vec2(18, 18), seed)
  for (brush, x, y) in strokes {
    from = find_meadow(world) else Square { x: 0, y: 0 }
    world.paint(Line(brush, middle_of(from), vec2(F32(x), F32(y))))
    expect advice_for(world) != shut_out or find_meadow(world) is not none
    settle(edit world)
    expect advice_for(world) == advice_at_rest(world)
  }
}

test "the advice is true after a stroke is undone" (
  seed: u8,
  strokes: [(Brush, Across, Down); 2],
  has_settled: Bool,
) {
  set_time_limit(120s)
  var world = World(:atoll, vec2(18, 18), seed)
  settle(edit world)
  for (brush, x, y) in strokes {
    from = find_meadow(world) else Square { x: 0, y: 0 }
    world.paint(Line(brush, middle_of(from), vec2(F32(x), F32(y))))
    world.end_stroke()
    if has_settled { settle(edit world) }
    world.undo()
    expect advice_for(world) != shut_out or find_meadow(world) is not none
    settle(edit world)
    expect advice_for(world) == advice_at_rest(world)
  }
}

// Some of these are beyond the part of the lake that can be painted.
type Coordinate = Int where -64 <= it <= 64

test "wherever the pointer is held, the page says why the maze has stopped" (
  seed: u8,
  has_rested: Bool,
  spots: [(Coordinate, Coordinate); 2],
) {
  set_time_limit(120s)
  var world = World(:cloud, vec2(17, 12), seed)
  if has_rested { settle(edit world) }
  for _ in 0..20 { world.order_stones() }
  for (x, y) in spots {
    spot = Square { x, y }
    settle(edit world, pointer: Pointer { at: middle_of(spot), is_pulling: true })
    is_near = world.garden?.maze.survey.paved.any(it => it.distance_to(spot) <= 4) == true
    expect advice_for(world) == if is_near { advice_at_rest(world) } else { stuck }
  }

  world.step(0, none)
  expect advice_for(world) != stuck
  settle(edit world)
  expect advice_for(world) == advice_at_rest(world)
}

fn hold_at(x: F32, y: F32) -> Pointer { Pointer { at: vec2(x, y), is_pulling: true } }

fn stuck_in_the_east(has_rested: Bool) -> World {
  var world = world_of(:cloud)
  if has_rested { settle(edit world) }
  settle(edit world, pointer: hold_at(62, 0))
  expect advice_for(world) == stuck
  world
}

test "after a stuck hold, a maze that had rested isn't said to grow until it does" {
  set_time_limit(120s)
  var world = stuck_in_the_east(true)
  loops = world.garden?.loops.size
  for _ in 0..100 {
    world.step(0.1, none)
    if world.garden?.loops.size != loops { break }
    expect advice_for(world) == advice_at_rest(world)
  }
}

test "a young maze goes on growing when a stuck hold is let go, or is moved" {
  set_time_limit(120s)
  var world = stuck_in_the_east(false)
  loops = world.garden?.loops.size
  pointer = each<Pointer?>(none, hold_at(0, 0), hold_at(-30, 0))
  world.step(0.1, pointer)
  expect advice_for(world) == growing
  run(edit world, 3, pointer: pointer)
  expect world.garden?.loops.size != loops
}

test "Try it's advice comes before that of a stuck hold" {
  set_time_limit(120s)
  var world = stuck_in_the_east(false)
  world.start_trial()
  world.step(0.1, hold_at(62, 0))
  expect advice_for(world) == "Choose a way at each junction, with the buttons or the arrow keys."
}

test "a hold that uses up the pile is told to order stones, and that goes once they've come" {
  set_time_limit(120s)
  var world = World(:cloud, vec2(42, 28), 1)
  run(edit world, 120)
  for pointer in [hold_at(48, 36), hold_at(-62, -50)] { run(edit world, 20, pointer: pointer) }

  expect advice_for(world) == short_of_stones
  for _ in 0..5 { world.order_stones() }
  settle(edit world, pointer: hold_at(-62, -50))
  expect advice_for(world) == stuck
}

fn caption_for(world: World) -> Text { Status.of(world).caption else "" }

test "the garden's own lantern goes to the ring, and a person's to that spot" {
  var world = world_of(:cloud)
  while world.fleet.lanterns.is_empty() { world.step(0.1, none) }
  expect caption_for(world).starts_with("The ring is ")
  world.send_lantern(Square { x: -2, y: -1 })
  expect caption_for(world)
    == "That spot is 2 squares from the gate. The shortest way takes 2 steps and 0 right turns."
}

test "the lantern that corrects a long way round is the garden's own" {
  var world = world_of(:cloud), rng = random.new(5)
  run(edit world, 8)
  world.start_trial()
  while world.trial?.is_solved() == false {
    world.steer(if rng.chance(0.5) { :straight } else { :right })
    world.step(1, none)
  }

  world.end_trial()
  expect caption_for(world).starts_with("The ring is ")
}
