// Mazes for the tests, drawn as text. A # is a square of path, ^ is the entrance, and + is a square
// that's offered as an addition.
import ../rules/grid { Pose, Square }
import ../rules/maze { Maze }
import ../rules/survey { Survey }

pub const ring = """
  ###
  ^ #
  ###
  """

// The only way to turn left at the crossing is to go round a block.
pub const window = """
  #####
  # # #
  #####
  ^ # #
  #####
  """

// A walker who keeps going east meets a corner that only turns left.
pub const wrong_corner = """
  ..###
  ..# #
  #####
  ^ #
  ###
  """

// It would take a left turn to get into the small loop.
pub const out_of_reach = """
  ###
  ^ #
  # ###
  # # #
  #####
  """

// A walker can get into the small loop, and then has to circle it for ever.
pub const whirlpool = """
  #####
  ^ # #
  # ###
  # #
  ###
  """

// A walker who leaves the middle loop can still walk on each of its squares, though only the other
// way round.
pub const pinwheel = """
  #######
  # #   #
  # #####
  # ^ # #
  ##### #
  #   # #
  #######
  """

// A walker who enters the small loop passes under the gate for ever, and never has another choice.
pub const treadmill = """
  ..#######
  ..#.....#
  ++#.....#
  +.^.....#
  +.#.....#
  +.#.....#
  ++#######
  """

// A walker on the west side has choices, but none of them leads back to the east.
pub const one_way_wing = """
  ....#######
  ....#.....#
  ++++#.....#
  +.+.^.....#
  +.+.#.....#
  +.+.#.....#
  ++++#######
  """

// This wing lets a walker out again, along the top.
pub const two_way_wing = """
  ++#######
  +.#.....#
  +.#.....#
  +.^.....#
  +.#.....#
  +.#.....#
  ++#######
  """

pub fn squares_of(plan: Str, marks: Str = "#^") -> List<Square> {
  var squares = List<Square>()
  for y, line in plan.lines() {
    for x, mark in line.bytes {
      if marks.bytes.has(mark) { squares.push(Square { x, y }) }
    }
  }

  squares
}

pub fn entrance_of(plan: Str) -> Pose {
  Pose { square: squares_of(plan, marks: "^")[0], heading: :north }
}

// It fails with the maze's refusal, if the plan breaks a rule.
pub fn maze_of(plan: Str, stones: Int = 100) -> Maze {
  var maze = Maze(entrance_of(plan), stones)
  maze.pave(squares_of(plan))
  maze
}

// Unlike a maze, a survey can have traps.
pub fn survey_of(plan: Str) -> Survey { survey_squares(squares_of(plan), entrance_of(plan)) }

// The entrance is paved, even if it isn't one of the squares.
pub fn survey_squares(squares: [Square], entrance: Pose) -> Survey {
  var paved = Set.of(squares)
  paved.add(entrance.square)
  Survey(paved, entrance)
}
