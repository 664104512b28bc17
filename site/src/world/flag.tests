import ../rules/ways { walks_to }
import ../testing/worlds { first_cloud, rested_cloud, run, run_to_rest, world_of }

// The flag's x and y, its steps and its ways.
fn World.figures(self) -> (Int, Int, Int, Text) {
  puzzle = @puzzle else panic("a puzzle is set")
  (puzzle.flag.x, puzzle.flag.y, puzzle.distance.steps, "{puzzle.distance.ways}")
}

fn World.figures_at(edit self, x: Int, y: Int) -> (Int, Int, Int, Text) {
  expect @move_flag(Square { x, y })
  @figures()
}

test "the hardest square has only one way, and a tie goes to the north and then the west" {
  set_time_limit(120s)
  (seed, hardest, passed_over) = each(
    (1, (-27, -8, 80, "1"), (-10, -18, 39, "4")),
    (16, (-21, 8, 92, "1"), (13, 16, 102, "2")),
    (16, (-21, 8, 92, "1"), (17, 12, 92, "1")),
    (40, (3, 16, 80, "1"), (15, 16, 80, "1")),
  )
  var world = rested_cloud(seed)
  world.start_puzzle()
  expect world.figures() == hardest
  expect world.figures_at(passed_over.0, passed_over.1) == passed_over
  world.choose_hardest()
  expect world.figures() == hardest
}

test "a puzzle puts out the lanterns, and then nothing grows, paints, floods or sets out" {
  var world = world_of(:cloud)
  world.send_lantern(Square { x: 4, y: 2 })
  world.start_puzzle()
  expect world.figures() == (-2, 2, 23, "1")
  ground = copy world.ground
  world.paint(Line(:land, vec2(40, 0), vec2(40, 0)))
  world.paint(Line(:water, vec2(20, 0), vec2(20, 0)))
  for second in 0..70 {
    expect world.fleet.lanterns.is_empty()
    run(edit world, 1, pointer: Pointer { at: vec2(-33, 20), is_pulling: second >= 60 })
  }

  expect world.paved().size == 24 and world.ground == ground and not world.is_worked_on
  world.end_puzzle()
  run(edit world, 3)
  expect world.puzzle is none and world.paved().size > 24 and not world.is_worked_on
}

test "a tap whose lantern would stay at the gate changes nothing" {
  var world = world_of(:cloud)
  world.start_puzzle()
  expect not world.move_flag(Square { x: each(-2, -9), y: 1 })
  expect world.figures() == (-2, 2, 23, "1")
  expect world.fleet.lanterns.is_empty() and not world.is_worked_on and world.tapped_flag is none
}

test "the flag returns to where it was tapped, with fresh figures, unless Hardest came after" {
  set_time_limit(120s)
  var world = first_cloud(1)
  run(edit world, 20)
  (gate, young, grown) = (Square { x: -2, y: 1 }, world.paved(), rested_cloud(1).paved())
  spot = young
      .map(it => it)
      .first_where(it => walks_to(young, gate, it) != walks_to(grown, gate, it))
    else panic("a short cut opens")
  world.start_puzzle()
  expect world.move_flag(spot) and world.is_worked_on
  is_hardest = each(false, true)
  if is_hardest { world.choose_hardest() }
  world.end_puzzle()
  run_to_rest(edit world)
  world.start_puzzle()
  (steps, ways) = walks_to(grown, gate, spot)
  expect world.figures()
    == if is_hardest { (-27, -8, 80, "1") } else { (spot.x, spot.y, steps, "{ways}") }
}

test "a painted garden that's been pulled across the water opens as it was, and grows on" {
  set_time_limit(120s)
  var world = world_of(:open_water)
  world.paint(Line(:land, vec2(-24, -6), vec2(-24, 8)))
  world.paint(Line(:land, vec2(14, -6), vec2(20, 8)))
  world.paint(Line(:water, vec2(18, 4), vec2(18, 4)))
  expect world.plant(Square { x: -26, y: 1 })
  while not world.paved().any(it => it.x > 8) {
    expect world.time() < 20
    world.step(0.1, Pointer { at: vec2(14, -6), is_pulling: true })
  }

  world.start_puzzle()

  var theirs = world.by_link()
  expect theirs.ground == world.ground and theirs.ground.inland_at(Square { x: 18, y: 4 }) < 0
  expect theirs.paved() == world.paved() and theirs.figures() == world.figures()
  expect theirs.trial?.goal == world.puzzle?.flag and theirs.tapped_flag == world.puzzle?.flag
  expect not theirs.is_worked_on and theirs.works.traps_refused == 0
  for index, tile in theirs.tiles.all {
    expect (tile.paved_at < theirs.time()) == world.paved().has(island.square_at(index))
  }

  theirs.end_trial()
  theirs.end_puzzle()
  theirs.paint(Line(:land, vec2(-24, 8), vec2(-24, 26)))
  run(edit theirs, 10, pointer: Pointer { at: vec2(-24, 26), is_pulling: true })
  expect theirs.paved().any(it => it.y > 20)
  expect theirs.garden?.maze.pile == 1500 - theirs.paved().size
}
