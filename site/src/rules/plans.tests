// Mazes for the tests, drawn as text. A # is a square of path, and ^ is the entrance.
import ./grid { Pose, Square }

pub const ring = """
  ###
  ^ #
  ###
  """

// The only way to turn left at the crossing is to go round a block.
pub const window = """
  #####
  # # #
  #####
  ^ # #
  #####
  """

// A walker who keeps going east meets a corner that only turns left.
pub const wrong_corner = """
  ..###
  ..# #
  #####
  ^ #
  ###
  """

// It would take a left turn to get into the small loop.
pub const out_of_reach = """
  ###
  ^ #
  # ###
  # # #
  #####
  """

// A walker can get into the small loop, and then has to circle it for ever.
pub const whirlpool = """
  #####
  ^ # #
  # ###
  # #
  ###
  """

pub fn squares_of(plan: Str, marks: Str = "#^") -> List<Square> {
  var squares = List<Square>()
  for y, line in plan.lines() {
    for x, mark in line.bytes {
      if marks.bytes.has(mark) { squares.push(Square { x, y }) }
    }
  }

  squares
}

pub fn entrance_of(plan: Str) -> Pose {
  Pose { square: squares_of(plan, marks: "^")[0], heading: :north }
}
