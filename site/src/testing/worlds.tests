// Worlds for the tests, and ways to move them on.
import shading { Vec2, vec2 }
import ../garden/brush { Line }
import ../garden/garden { Garden }
import ../garden/shapes { Shape }
import ../rules/grid { Square }
import ../sharing/handout { Handout }
import ../viewport { Viewport }
import ../world/world { Pointer, World }

// A new world, for a test that needs no particular size of island.
pub fn world_of(shape: Shape, seed: Int = 1) -> World { World(shape, vec2(30, 20), seed) }

// How far the page's island reaches, in a window of this size.
pub fn reach_in(width: Int, height: Int) -> Vec2 {
  Viewport(F64(width), F64(height)).island_reach()
}

// The page's first Cloud, in the window that the page tests use.
pub fn first_cloud(seed: Int) -> World { World(:cloud, reach_in(720, 520), seed) }

pub fn rested_cloud(seed: Int) -> World {
  var world = first_cloud(seed)
  run_to_rest(edit world)
  world
}

// An island that's one line of the brush, with an entrance. The brush hasn't been lifted.
pub fn painted(
  entrance: Square,
  from: Vec2 = vec2(-14, 10),
  to: Vec2 = vec2(14, -12),
  seed: Int = 1,
) -> World {
  var world = world_of(:open_water, seed: seed)
  world.paint(Line(:land, from, to))
  expect world.plant(entrance)
  world
}

// There are ten frames in a second, as in a page test.
pub fn run(edit world: World, seconds: Int, pointer: Pointer? = none) {
  for _ in 0..seconds * 10 { world.step(0.1, pointer) }
}

pub fn run_to_rest(edit world: World) {
  while world.growth.phase == :growing { run(edit world, 1) }
}

pub fn garden_of(world: World) -> Garden { world.garden else panic("it's planted") }

// Sets a puzzle, and hands it out.
pub fn handout_of(take world: World) -> Handout {
  world.start_puzzle()
  world.handout() else panic("a puzzle is set")
}
