// All that's handed out with a puzzle.
import ../garden/garden { Garden }
import ../garden/island { Island }
import ../rules/puzzle { Puzzle }

pub type Handout { pub readonly ground: Island, pub readonly garden: Garden, pub readonly puzzle: Puzzle }
  claim @puzzle.is_in(@garden.maze.survey)

pub fn Handout.new(take ground: Island, take garden: Garden, take puzzle: Puzzle) -> Handout {
  proved require puzzle.is_in(garden.maze.survey)

  Handout { ground, garden, puzzle }
}
