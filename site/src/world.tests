import shading { vec2 }
import ./garden/island

fn opened(shape: Shape = :cloud) -> World { World(shape, vec2(30, 20), 1) }

fn World.run(edit self, seconds: Int) {
  for _ in 0..seconds * 30 { @step(1.0 / 30.0) }
}

fn World.paved(self) -> Set<Square> { @garden?.maze.survey.paved else Set() }

test "the maze grows by itself, and the tiles show just the squares that are paved" {
  var world = opened()
  world.run(10)
  paved = world.paved()
  expect paved.size > 100
  for index in 0..world.tiles.all.size {
    square = island.square_at(index)
    expect world.tiles.is_paved(square) == paved.has(square)
  }
}
