// A loop is a rectangle of path. No other shape would do: a walker who turns right whenever it can
// goes round the block on its right, and would be stuck at any corner that bent the other way.
//
// Loops have their corners where x and y are both even, which leaves room for hedges between them.
// A square where both are odd is a plot, and is never paved.
import ../rules/grid { Pose, Square }
import ./island { Island }

// Land is raised this far round a path that's laid too near the water. A loop keeps a square
// farther than that from the lake's rim, where no land can be.
pub const bank_radius = 3
const room_for_bank = bank_radius + 1

pub data Loop { left: Int, top: Int, right: Int, bottom: Int }

// The loop that has a corner at this pose, and reaches so many plots ahead and to the right. A
// negative `aside` puts it on the left.
pub fn Loop.from_corner(corner: Pose, ahead: Int, aside: Int) -> Loop {
  near = corner.square
  far = near
    .toward(corner.heading, distance: 2 * ahead)
    .toward(corner.heading.right(), distance: 2 * aside)
  Loop {
    left: min(near.x, far.x),
    top: min(near.y, far.y),
    right: max(near.x, far.x),
    bottom: max(near.y, far.y),
  }
}

pub fn plot_ahead_right(pose: Pose) -> Square {
  pose.square.toward(pose.heading).toward(pose.heading.right())
}

// Its shorter side and its longer one, in plots.
pub fn Loop.sides(self) -> (Int, Int) {
  (across, down) = ((@right - @left) / 2, (@bottom - @top) / 2)
  (min(across, down), max(across, down))
}

// They go clockwise.
pub fn Loop.corners(self) -> [Square; 4] {
  [
    Square { x: @left, y: @top },
    Square { x: @right, y: @top },
    Square { x: @right, y: @bottom },
    Square { x: @left, y: @bottom },
  ]
}

pub spec fn Loop.passes(self, square: Square) -> Bool {
  (@left <= square.x <= @right and (square.y == @top or square.y == @bottom))
    or (@top < square.y < @bottom and (square.x == @left or square.x == @right))
}

pub fn Loop.path(self) -> List<Square> {
  claim every square: Square { result.has(square) == @passes(square) }

  var squares = List<Square>()
  for x in @left..=@right {
    squares.extend([Square { x, y: @top }, Square { x, y: @bottom }])
  }

  for y in @top + 1..@bottom {
    squares.extend([Square { x: @left, y }, Square { x: @right, y }])
  }

  squares
}

pub fn Loop.plots(self) -> List<Square> {
  var squares = List<Square>()
  for y in @top + 1..@bottom by 2 {
    for x in @left + 1..@right by 2 { squares.push(Square { x, y }) }
  }

  squares
}

// How near its path comes to the shore.
pub fn Loop.clearance(self, ground: Island) -> F32 {
  @path().map(square => ground.inland_at(square)).min() else panic("a loop has squares")
}

// Whether it's a rectangle on the lake, with even corners and a plot inside it.
pub fn Loop.is_well_formed(self) -> Bool {
  @left < @right
    and @top < @bottom
    and @corners().all(it => island.is_on_lake(it) and it.x % 2 == 0 and it.y % 2 == 0)
}

// Whether it's far enough from the edge of the lake for land to be raised beside it.
pub fn Loop.is_in_bounds(self) -> Bool {
  @corners().all(corner => island.can_be_land(corner, margin: room_for_bank))
}

// Whether a square is on its path or inside it.
pub fn Loop.covers(self, square: Square) -> Bool {
  @left <= square.x <= @right and @top <= square.y <= @bottom
}
