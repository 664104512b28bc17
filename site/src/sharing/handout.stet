// All that's handed out with a puzzle.
import ../garden/garden { Garden }
import ../garden/island { Island }
import ../garden/stones { first_stones, stones_per_delivery }
import ../rules/grid { Square }
import ../rules/puzzle { Puzzle }
import ./link { Blueprint }

// Nobody could order this many, and a pile near the end of Int would overflow at the next order.
const largest_pile = 1_000_000_000_000_000

pub type Handout {
  pub readonly ground: Island,
  pub readonly garden: Garden,
  pub readonly puzzle: Puzzle,
}
  claim @puzzle.is_in(@garden.maze.survey)

pub fn Handout.new(take ground: Island, take garden: Garden, take puzzle: Puzzle) -> Handout {
  proved require puzzle.is_in(garden.maze.survey)

  Handout { ground, garden, puzzle }
}

pub fn Handout.blueprint(self) -> Blueprint {
  Blueprint {
    gate: @garden.maze.survey.entrance.square,
    flag: @puzzle.flag,
    pile: @garden.maze.pile,
    loops: @garden.loops,
    land: @ground.is_land,
  }
}

pub fn Handout.to_link(self) -> Text { link.write(@blueprint()) }

// It's none unless the link holds a sound garden. A Maze can't have a trap, however it's made.
pub fn Handout.from_link(text: Str) -> Handout? {
  claim if result is some(opened) {
    opened.stones_add_up() and link.read(text) == opened.blueprint()
  }

  blueprint = try link.read(text)
  if blueprint.pile > largest_pile { return none }
  ground = try Island.of(blueprint.land)
  garden = try Garden.rebuild(ground, blueprint.gate, blueprint.loops, blueprint.pile)
  ordered = garden.maze.delivered - first_stones
  if ordered < 0 or ordered % stones_per_delivery != 0 { return none }
  puzzle = try Puzzle.at(garden.maze, blueprint.flag)
  Handout { ground, garden, puzzle }
}

// The paths and the pile come to the first 1,500 stones and 300 for each order.
pub spec fn Handout.stones_add_up(self) -> Bool {
  stones = @garden.maze.survey.paved.size + @garden.maze.pile
  @garden.maze.pile >= 0 and stones >= 1500 and stones % 300 == 0
}

// A blueprint leaves out nothing, so two puzzles that have the same one are the same puzzle.
pub proof fn blueprint_is_enough(mine: Handout, theirs: Handout) {
  require mine.blueprint() == theirs.blueprint()
  claim every square: Square {
    mine.garden.maze.is_paved(square) == theirs.garden.maze.is_paved(square)
  }

  claim mine.garden.maze.survey.entrance.square == theirs.garden.maze.survey.entrance.square
  claim mine.puzzle.flag == theirs.puzzle.flag and mine.garden.maze.pile == theirs.garden.maze.pile
}
