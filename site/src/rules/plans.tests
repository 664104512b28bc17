// Mazes for the tests, drawn as text. A # is a square of path, ^ is the entrance, and + is a square
// that's offered as an addition.
import ./grid { Pose, Square }

pub const ring = """
  ###
  ^ #
  ###
  """

// The only way to turn left at the crossing is to go round a block.
pub const window = """
  #####
  # # #
  #####
  ^ # #
  #####
  """

// A walker who keeps going east meets a corner that only turns left.
pub const wrong_corner = """
  ..###
  ..# #
  #####
  ^ #
  ###
  """

// It would take a left turn to get into the small loop.
pub const out_of_reach = """
  ###
  ^ #
  # ###
  # # #
  #####
  """

// A walker can get into the small loop, and then has to circle it for ever.
pub const whirlpool = """
  #####
  ^ # #
  # ###
  # #
  ###
  """

// A walker who leaves the middle loop can still walk on each of its squares, though only the other
// way round.
pub const pinwheel = """
  #######
  # #   #
  # #####
  # ^ # #
  ##### #
  #   # #
  #######
  """

// A walker who enters the small loop passes under the gate for ever, and never has another choice.
pub const treadmill = """
  ..#######
  ..#.....#
  ++#.....#
  +.^.....#
  +.#.....#
  +.#.....#
  ++#######
  """

// A walker on the west side has choices, but none of them leads back to the east.
pub const one_way_wing = """
  ....#######
  ....#.....#
  ++++#.....#
  +.+.^.....#
  +.+.#.....#
  +.+.#.....#
  ++++#######
  """

// This wing lets a walker out again, along the top.
pub const two_way_wing = """
  ++#######
  +.#.....#
  +.#.....#
  +.^.....#
  +.#.....#
  +.#.....#
  ++#######
  """

pub fn squares_of(plan: Str, marks: Str = "#^") -> List<Square> {
  var squares = List<Square>()
  for y, line in plan.lines() {
    for x, mark in line.bytes {
      if marks.bytes.has(mark) { squares.push(Square { x, y }) }
    }
  }

  squares
}

pub fn entrance_of(plan: Str) -> Pose {
  Pose { square: squares_of(plan, marks: "^")[0], heading: :north }
}
