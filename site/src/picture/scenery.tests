import ../rules/grid { Step }
import ../testing/worlds { garden_of, painted, run, world_of }
import ../world/world { Pointer, World }
import ./glows { Glow }
import ./journeys

fn trees_in(world: World) -> List<Figure> { Scene.of(world).figures.filter(it => it.kind == :tree) }

// Whether a figure's quad overlaps a square that reaches so far each way from a point.
fn overlaps(figure: Figure, at: Vec2, reach: F32) -> Bool {
  apart = (figure.at - at).abs()
  max(apart.x, apart.y) < figure.size + reach
}

fn covered_paths(world: World) -> List<Square> {
  (garden, trees) = (garden_of(world), trees_in(world))
  garden.loops
    .flat_map(it => it.path())
    .filter(square => world.tiles.at(square).paved_at <= world.time())
    .filter(square => trees.any(tree => overlaps(tree, middle_of(square), 0.5)))
}

test "a tree on the south shore doesn't hide the path behind it" {
  var world = painted(Square { x: each(-16, -14), y: 9 })
  run(edit world, 60)
  expect covered_paths(world) == []
}

// Until its walker moves, a trial draws only its arrows and the rings round its goal.
fn covered_arrows(world: World) -> List<Glow> {
  (trial, trees) = (world.trial else panic("a trial has begun"), trees_in(world))
  var scene = Scene { ..Scene.of(world), glows: [] }
  journeys.add_trial(edit scene, trial)
  barbs = scene.glows.filter(it => it.hollow == 0)
  expect barbs.size == if trial.ends_at_goal() { 0 } else { 4 }
  barbs.filter(
    it => trees.any(tree => overlaps(tree, it.from, it.width) or overlaps(tree, it.to, it.width))
  )
}

type Coordinate = Int where -60 <= it <= 60

test "no tree covers a finished path or an arrow, on any island, as the maze grows" (
  x: Coordinate,
  y: Coordinate,
  seed: u8,
  is_pulling: Bool,
  steps: [Step; 12],
) {
  set_time_limit(120s)
  at = vec2(F32(x), F32(y))
  var world = painted(Square { x: -10, y: 5 }, from: vec2(-8, 4), to: at, seed: seed)
  for frame in 0..150 {
    world.step(0.1, Pointer { at, is_pulling })
    if frame % 5 == 0 { expect covered_paths(world) == [] }
  }

  // The first trial holds the maze still, while any tree that's shrinking comes to rest.
  world.start_trial()
  world.step(0.7, none)
  world.start_trial()
  for step in steps {
    expect covered_arrows(world) == []
    world.steer(step)
  }
}

test "trees on the open lawn stay as they are" {
  var world = world_of(:cloud)
  before = trees_in(world)
  run(edit world, 20)
  (garden, after) = (garden_of(world), trees_in(world))
  in_the_open = before.filter(
    tree => not garden.maze.survey.paved.any(it => overlaps(tree, middle_of(it), 2.5))
  )
  expect in_the_open.size > 10
  expect in_the_open.all(tree => after.any(it => it.at == tree.at and it.size == tree.size))
}
