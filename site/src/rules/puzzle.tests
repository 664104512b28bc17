import ../testing/plans { maze_of }

test "the hardest square of a ring is behind the gate" {
  puzzle = Puzzle.hardest(maze_of(plans.ring))
  expect (puzzle.flag, puzzle.distance.steps) == (Square { x: 0, y: 2 }, 7)
}

test "a flag stands on any path but the gate, and on no hedge" {
  maze = maze_of(plans.ring)
  expect Puzzle.at(maze, Square { x: 0, y: 0 })?.distance.steps == 1
  expect Puzzle.at(maze, Square { x: 0, y: 1 }) is none
  expect Puzzle.at(maze, Square { x: 1, y: 1 }) is none
}
