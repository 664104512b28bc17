import ../testing/plans { maze_of }

test "a walker stops at each choice, and a wrong one costs steps but never the puzzle" {
  maze = maze_of(plans.window)
  var trial = Trial(maze, Square { x: 2, y: 1 })
  expect trial.fewest_steps == 6 and trial.walk.end().square == Square { x: 0, y: 2 }
  expect Heading.all.map(it => trial.step_toward(it)) == [Step.straight, Step.right, none, none]

  for step in [Step.right, :right, :straight, :right, :right] { trial.steer(maze, step) }
  expect trial.walk.steps() == 14 and not trial.is_solved()
  trial.step(2)
  expect trial.is_solved()
}

test "a trial with no choice to make is over at once, even if its goal is the gate" {
  maze = maze_of(plans.ring)
  (y, steps) = each((1, 0), (2, 7))
  var trial = Trial(maze, Square { x: 0, y })
  trial.steer(maze, :right)
  trial.step(1)
  expect trial.is_solved() and (trial.walk.steps(), trial.fewest_steps) == (steps, steps)
}
