// Everything that's on the lake, and how it changes as time passes. None of it is kept on the GPU,
// so a garden outlasts the loss of one.
import shading { Vec2 }
import ./garden/garden { Garden }
import ./garden/gardener { Gardener }
import ./garden/island { Island }
import ./garden/loops { Loop }
import ./garden/shapes { Shape }
import ./picture/tiles { Tiles }
import ./rules/grid { Square }

const first_stones = 1200
const seconds_per_chore: F32 = 0.01
const seconds_per_sprout: F32 = 0.55

pub type World {
  pub readonly ground: Island,
  pub readonly garden: Garden? = none,
  pub readonly tiles: Tiles,
  pub readonly time: F32 = 0.0,
  gardener: Gardener,
  focus: Square = Square { x: 0, y: 0 },
  next_work_at: F32 = 0.0,
}

pub fn World.new(shape: Shape, reach: Vec2, seed: Int) -> World {
  ground = shape.island(reach)
  var world = World { tiles: Tiles(ground), ground, gardener: Gardener(seed) }
  world.plant(shape.place_for_entrance(reach))
  world
}

fn World.plant(edit self, near: Square) {
  garden = Garden.plant(@ground, near, first_stones) else return
  @gardener.start_over(garden)
  @focus = near
  @show_loops(garden.loops, garden.maze.survey.entrance.square)
  @garden = garden
}

pub fn World.step(edit self, seconds: F32) {
  @time += seconds
  @tiles.follow_shore(seconds)
  while @next_work_at <= @time {
    @next_work_at += seconds_per_chore
    @grow()
  }
}

fn World.grow(edit self) {
  edit garden = @garden else return
  if @gardener.tend(edit garden, edit @ground, @focus) is :grew(sprout) {
    @show_loops(sprout.loops, sprout.bud.square)
  }
}

// The stones of new loops land one after another, spreading from where they sprouted.
fn World.show_loops(edit self, added: [Loop], from: Square) {
  for square in added.flat_map(it => it.path()) {
    if @tiles.is_paved(square) { continue }
    @tiles.pave(square, @time + 0.6 + F32(square.distance_to(from)) * 0.04)
  }

  @next_work_at = @time + seconds_per_sprout
}
