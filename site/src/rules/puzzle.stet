// A flag that stands in a maze, and how far it is from the gate.
import ./grid { Square }
import ./maze { Maze }
import ./survey { Survey }
import ./ways { Distance, count_routes, distance_to, has_no_rivals, one_way_is_the_only_way }

pub type Puzzle { pub readonly flag: Square, pub readonly distance: Distance }

// A puzzle doesn't hold its maze, so whoever does has to prove that this stays true.
pub spec fn Puzzle.is_in(self, paths: Survey) -> Bool {
  can_have_flag(paths, @flag) and @distance.is_to(paths, @flag)
}

spec fn can_have_flag(paths: Survey, square: Square) -> Bool {
  paths.paved.has(square) and square != paths.entrance.square
}

pub fn Puzzle.at(maze: Maze, flag: Square) -> Puzzle? {
  claim (result is not none) == can_have_flag(maze.survey, flag)
  claim if result is some(puzzle) { puzzle.flag == flag and puzzle.is_in(maze.survey) }

  if not maze.is_paved(flag) or flag == maze.survey.entrance.square { return none }
  Puzzle { flag, distance: distance_to(maze.survey, count_routes(maze.survey), flag) }
}

// Of the squares that have only one shortest route, this picks the farthest. Ties go to the
// northmost, and then the westmost.
pub spec fn Puzzle.is_hardest(self, paths: Survey) -> Bool {
  has_no_rivals(paths, @flag, @distance.steps) and every square in paths.paved {
    if has_one_way(paths, square) { @is_no_easier_than(paths, square) }
  }
}

spec fn has_one_way(paths: Survey, square: Square) -> Bool {
  paths.first_arrival(square) is some((_, steps)) and has_no_rivals(paths, square, steps)
}

spec fn Puzzle.is_no_easier_than(self, paths: Survey, square: Square) -> Bool {
  if paths.first_arrival(square) is some((_, steps)) {
    steps <= @distance.steps
      and if steps == @distance.steps {
        @flag.y < square.y or (@flag.y == square.y and @flag.x <= square.x)
      }
  }
}

// The maze has to be more than its gate. A square that's one step away then has only one way.
pub fn Puzzle.hardest(maze: Maze) -> Puzzle {
  claim result.is_in(maze.survey) and result.is_hardest(maze.survey)

  (paths, counts) = (maze.survey, count_routes(maze.survey))
  gate = paths.entrance.square
  var hardest: Puzzle? = none
  for flag in paths.paved {
    invariant if hardest is some(best) {
      best.is_in(paths) and has_no_rivals(paths, best.flag, best.distance.steps)
    }

    invariant every square in paths.paved {
      if not _rest.has(square) and square != gate and has_one_way(paths, square) {
        hardest is some(best) and best.is_no_easier_than(paths, square)
      }
    }

    puzzle = Puzzle { flag, distance: distance_to(paths, counts, flag) }
    proof one_way_is_the_only_way(puzzle.distance, paths, flag)
    if flag == gate or not puzzle.distance.has_one_way() { continue }
    if hardest is some(best) and best.goes_before(puzzle) { continue }
    hardest = puzzle
  }

  hardest else panic("a maze has a first step")
}

fn Puzzle.goes_before(self, other: Puzzle) -> Bool {
  (other.distance.steps, @flag.y, @flag.x) < (@distance.steps, other.flag.y, other.flag.x)
}
