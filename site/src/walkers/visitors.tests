import ../testing/plans { maze_of }

test "a visitor never turns left or back, and only leaves by the gate" (seed: u8) {
  maze = maze_of(plans.window)
  var crowd = Crowd(), rng = random.new(seed)
  while crowd.visitors.is_empty() { crowd.step(maze, 0.1, edit rng) }
  var last_seen = crowd.visitors[0].walk
  while crowd.visitors.first() is some(visitor) {
    if visitor.walk.steps() != last_seen.steps() { last_seen = copy visitor.walk }
    crowd.step(maze, 0.1, edit rng)
  }

  expect last_seen.steps() >= 60 and last_seen.end().square == maze.survey.entrance.square
  for i in 0..last_seen.steps() {
    (from, to) = (last_seen.route[i], last_seen.route[i + 1])
    expect maze.is_paved(to.square) and (to == from.after(:straight) or to == from.after(:right))
  }
}
