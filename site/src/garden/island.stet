// The garden's shape. It's an island, which is painted on a lake.
import ../rules/grid { Square }

// The part of the lake that can be painted has the square (0, 0) in its middle.
pub const half_width = 56
pub const half_height = 44
pub const width = 2 * half_width + 1
pub const height = 2 * half_height + 1

// A rim of this many squares is always water, so that the island has a shore all the way round.
const rim = 4
pub const land_half_width = half_width - rim
pub const land_half_height = half_height - rim

// The shore makes no difference to anything that's farther from it than this.
pub const far: F32 = 9.0

// This is near enough to the square root of two.
const diagonal_step: F32 = 1.4

// `inland` is how far each square is from the shore, and is negative in the water. Both lists go in
// rows from the top.
pub type Island { pub readonly is_land: List<Bool>, pub readonly inland: List<F32> }
  claim @is_land.size == width * height

pub fn index_of(square: Square) -> Int? {
  if square.x.abs() > half_width or square.y.abs() > half_height { return none }
  (square.y + half_height) * width + square.x + half_width
}

// Unlike `index_of`, this takes any square at all.
pub fn is_on_lake(square: Square) -> Bool {
  -half_width <= square.x <= half_width and -half_height <= square.y <= half_height
}

pub fn square_at(index: Int) -> Square {
  Square { x: index % width - half_width, y: index / width - half_height }
}

// Whether a square is inside the rim, with this many squares to spare.
pub fn can_be_land(square: Square, margin: Int = 0) -> Bool {
  square.x.abs() + margin <= land_half_width and square.y.abs() + margin <= land_half_height
}

pub fn Island.new(covers: fn(Square) -> Bool) -> Island {
  is_land = List.filled_by(width * height, i => can_be_land(square_at(i)) and covers(square_at(i)))
  Island { inland: measure_shore(is_land), is_land }
}

// It's none if there's land on the rim.
pub fn Island.of(is_land: [Bool]) -> Island? {
  claim if result is some(ground) { ground.is_land == is_land }

  ground = Island(square => index_of(square) is some(index) and is_land.get(index) == true)
  if ground.is_land == is_land { ground } else { none }
}

pub fn Island.inland_at(self, square: Square) -> F32 {
  if index_of(square) is some(index) { @inland[index] } else { -far }
}

pub fn Island.has_land(self, square: Square) -> Bool {
  is_on_lake(square) and index_of(square) is some(index) and @is_land[index]
}

pub fn Island.would_change(self, square: Square, is_land: Bool) -> Bool {
  can_be_land(square) and @has_land(square) != is_land
}

// Makes land or water of some squares, and returns whether that changed anything.
pub fn Island.paint(edit self, squares: [Square], is_land: Bool) -> Bool {
  claim result == any square in squares { (old self).would_change(square, is_land) }
  claim every square: Square {
    is_painted = squares.has(square) and can_be_land(square)
    @has_land(square) == if is_painted { is_land } else { (old self).has_land(square) }
  }

  changing = squares.filter(square => @would_change(square, is_land)).filter_map(index_of)
  if changing.is_empty() { return false }
  for done, index in changing {
    invariant @is_land.size == width * height and every i in 0..@is_land.size {
      @is_land[i] == if changing[..done].has(i) { is_land } else { (old @is_land)[i] }
    }

    @is_land[index] = is_land
  }

  @inland = measure_shore(@is_land)
  true
}

// The squares under a round brush.
pub fn disc(center: Square, radius: Int) -> List<Square> {
  claim every square: Square { result.has(square) == is_in_disc(square, center, radius) }

  var squares = List<Square>()
  for y in -radius..=radius {
    for x in -radius..=radius {
      invariant every square: Square {
        is_done = square.y < center.y + y or (square.y == center.y + y and square.x < center.x + x)
        squares.has(square) == (is_in_disc(square, center, radius) and is_done)
      }

      if x * x + y * y <= radius * (radius + 1) {
        squares.push(Square { x: center.x + x, y: center.y + y })
      }
    }
  }

  squares
}

pub spec fn is_in_disc(square: Square, center: Square, radius: Int) -> Bool {
  (x, y) = (square.x - center.x, square.y - center.y)
  -radius <= x <= radius and -radius <= y <= radius and x * x + y * y <= radius * (radius + 1)
}

// The shore lies half a square from the middle of the square beside it.
fn measure_shore(is_land: [Bool]) -> List<F32> {
  (to_water, to_land) = (distances_to(is_land, false), distances_to(is_land, true))
  List.filled_by(is_land.size, i => if is_land[i] { to_water[i] - 0.5 } else { 0.5 - to_land[i] })
}

// One sweep carries distances down and to the right, and a second carries them back.
fn distances_to(is_land: [Bool], wanted: Bool) -> List<F32> {
  var distances: List<F32> = is_land.map(it => if it == wanted { 0.0 } else { far + 0.5 })
  (first, end) = (width + 1, distances.size - width - 1)
  for index in first..end { carry(edit distances, index, -1) }
  for index in reverse first..end { carry(edit distances, index, 1) }
  distances
}

fn carry(edit distances: [F32], index: Int, side: Int) {
  next_row = index + side * width
  straight = min(distances[index + side], distances[next_row]) + 1.0
  diagonal = min(distances[next_row - 1], distances[next_row + 1]) + diagonal_step
  distances[index] = min(distances[index], min(straight, diagonal))
}
