import ../testing/worlds { first_cloud, run, world_of }

test "a tap on a hedge or on the lake sends a lantern to the nearest path" {
  var world = world_of(:cloud)
  world.send_lantern(Square { x: 1, y: 3 })
  world.send_lantern(Square { x: 500, y: -500 })
  expect world.fleet.lanterns.map(it => it.out.end().square)
    == [Square { x: 1, y: 4 }, Square { x: 4, y: -2 }]
  run(edit world, 6)
  expect world.fleet.lanterns.is_empty()
  run(edit world, 2)
  expect world.fleet.lanterns.size == 1
}

test "a thirteenth lantern puts out the oldest" {
  var world = first_cloud(1)
  squares = List.filled_by(7, i => Square { x: i - 2, y: -2 })
    + List.filled_by(6, i => Square { x: 4, y: i - 1 })
  for square in squares { world.send_lantern(square) }
  goals = world.fleet.lanterns.map(it => it.out.end().square)
  expect goals.size == 12 and goals[0] == Square { x: -1, y: -2 } and goals == squares[1..]
}

test "the maze holds still for a trial, and a lantern corrects a long way round" {
  var world = world_of(:cloud), rng = random.new(5)
  run(edit world, 8)
  world.start_trial()
  before = world.paved()
  while world.trial?.is_solved() == false {
    world.steer(Step.all[rng.below(2)])
    run(edit world, 1)
  }

  expect world.paved() == before
  expect world.fleet.lanterns.size == 1
    and world.fleet.lanterns[0].out.steps() == world.trial?.fewest_steps
  world.end_trial()
  run(edit world, 3)
  expect world.paved().size > before.size
}
