// What the shaders know of each square. The rules change in an instant, and these times let the
// picture catch up gracefully.
import shading { mix, smoothstep }
import ../garden/garden { Garden }
import ../garden/island { Island }
import ../garden/loops { Loop }
import ../rules/grid { Square }

const not_yet: F32 = 1e9
const long_ago: F32 = -100.0

pub data Tile { inland: F32, paved_at: F32 = not_yet, hedged_at: F32 = not_yet }

// A hedge grows from 0.0 to 1.0, and is cut down again just before a stone lands in its place.
pub fn Tile.hedge(self, time: F32) -> F32 {
  smoothstep(-0.8, 1.6, time - @hedged_at) * smoothstep(0.0, 0.5, @paved_at - time)
}

// `shore` is what each tile's `inland` is on its way to. `planned_at` is when a square became a
// path, which is before its stone lands.
pub type Tiles {
  pub readonly all: List<Tile>,
  shore: List<F32>,
  cleared_at: List<F32>,
  planned_at: List<F32>,
}

pub fn Tiles.new(ground: Island) -> Tiles {
  shore = smoothed(ground.inland)
  Tiles {
    all: shore.map(inland => Tile { inland }),
    cleared_at: List.filled(shore.size, not_yet),
    planned_at: List.filled(shore.size, not_yet),
    shore,
  }
}

// The tiles of a garden whose paths are already laid, and whose hedges are grown.
pub fn Tiles.grown(ground: Island, garden: Garden) -> Tiles {
  var tiles = Tiles(ground)
  for it in garden.loops { tiles.clear(it, long_ago) }
  for square in garden.maze.survey.paved { tiles.pave(square, long_ago) }
  tiles
}

pub fn Tiles.reshape(edit self, ground: Island) { @shore = smoothed(ground.inland) }

// An island is painted in whole squares, so its shore would be a staircase without this.
fn smoothed(inland: [F32]) -> List<F32> {
  blurred(blurred(blurred(blurred(inland, 1), island.width), 1), island.width)
}

fn blurred(values: [F32], stride: Int) -> List<F32> {
  last = values.size - 1
  List.filled_by(
    values.size,
    i => (values[max(i - stride, 0)] + values[i] + values[min(i + stride, last)]) / 3,
  )
}

// Lays a stone at this time, and then raises a hedge on each side that isn't a path.
pub fn Tiles.pave(edit self, square: Square, time: F32) {
  for near in island.disc(square, 1) {
    edit tile = @all[index_of(near)]
    if near == square {
      tile.paved_at = time
    } else {
      tile.hedged_at = min(tile.hedged_at, time + 0.3)
    }
  }
}

pub fn Tiles.at(self, square: Square) -> Tile { @all[index_of(square)] }

fn index_of(square: Square) -> Int {
  island.index_of(square) else panic("nothing stands beyond the part that can be painted")
}

pub fn Tiles.is_paved(self, square: Square) -> Bool { @at(square).paved_at < not_yet }

// Fells any tree that stands in a loop, or just outside its hedge, and prunes any that would hide
// its path.
pub fn Tiles.clear(edit self, added: Loop, time: F32) {
  for square in added.plots().flat_map(plot => island.disc(plot, 3)) {
    @cleared_at[index_of(square)] = min(@clearing_time(square), time)
  }

  for square in added.path() {
    @planned_at[index_of(square)] = min(@planning_time(square), time)
  }
}

pub fn Tiles.clearing_time(self, square: Square) -> F32 { @cleared_at[index_of(square)] }

pub fn Tiles.planning_time(self, square: Square) -> F32 { @planned_at[index_of(square)] }

// Painted land wells up out of the lake.
pub fn Tiles.follow_shore(edit self, seconds: F32) {
  for index, inland in @shore {
    @all[index].inland = mix(@all[index].inland, inland, min(seconds * 9, 1.0))
  }
}
