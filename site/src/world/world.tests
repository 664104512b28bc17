import ../garden/meadows
import ../testing/lawns
import ../testing/worlds { garden_of, painted, reach_in, run, run_to_rest, world_of }

fn World.paved(self) -> Set<Square> { @garden?.maze.survey.paved else Set() }

fn World.pile(self) -> Int { garden_of(self).maze.pile }

fn World.land(self) -> Int { @ground.is_land.count(it => it) }

// The world that a link to this one's puzzle opens.
fn World.by_link(self) -> World {
  link = (@handout() else panic("a puzzle is set")).to_link()
  World.open(Handout.from_link(link) else panic("it's sound"), 2)
}

test "the maze grows by itself, and the tiles show just the squares that are paved" {
  var world = world_of(:cloud)
  run(edit world, 10)
  paved = world.paved()
  expect paved.size > 100
  for index in 0..world.tiles.all.size {
    square = island.square_at(index)
    expect world.tiles.is_paved(square) == paved.has(square)
  }
}

test "these untouched Atolls fill at least half of their lawn" {
  set_time_limit(120s)
  (reach, seed) = each((reach_in(390, 844), 42), (reach_in(720, 520), 43), (reach_in(320, 568), 51))
  var world = World(:atoll, reach, seed)
  lawn = lawns.lawn_of(world.ground)
  run_to_rest(edit world)
  expect lawns.percent_filled(lawn, garden_of(world)) >= 50
}

// A maze only gains plots, so it needn't be watched past the half.
fn fills_half(take world: World) -> Bool {
  lawn = lawns.lawn_of(world.ground)
  while lawns.percent_filled(lawn, garden_of(world)) < 50 {
    if world.growth.phase != :growing { return false }
    for _ in 0..20 { world.grow(false) }
  }

  true
}

test "each ready-made island fills half of its lawn, for all but one of 200 seeds" {
  set_time_limit(1200s)
  shape = each(Shape.cloud, Shape.heart, Shape.atoll)
  reach = each(reach_in(390, 844), reach_in(320, 568), reach_in(720, 520))
  var misses = List<Int>()
  for seed in 1..=200 {
    if not fills_half(World(shape, reach, seed)) { misses.push(seed) }
  }

  expect misses.size <= 1
}

test "an entrance needs land, and there's only ever one" {
  var world = world_of(:open_water)
  spot = Square { x: 10, y: 5 }
  expect not world.plant(spot) and world.growth.phase == :unplanted
  world.paint(Line(:land, vec2(-20, 5), vec2(20, 5)))
  expect world.plant(spot) and world.growth.phase == :growing
  expect not world.plant(Square { x: -10, y: 5 })
}

test "a hold is work only if a loop is built meanwhile, and pointing never is" {
  (has_rested, is_pulling) = (each(true, false), each(true, false))
  var world = World(:cloud, vec2(17, 12), 1)
  while has_rested and world.growth.phase == :growing { run(edit world, 1) }
  run(edit world, 3, pointer: Pointer { at: vec2(0, 0), is_pulling })
  expect world.is_worked_on == (is_pulling and not has_rested)
}

test "holding the pointer over the lake brings the maze there, and hovering doesn't" {
  (at, is_pulling) = (vec2(-38, -24), each(true, false))
  var world = world_of(:cloud)
  run(edit world, 8, pointer: Pointer { at, is_pulling })
  expect world.paved().any(it => it.distance_to(square_under(at)) <= 4) == is_pulling
}

test "holding the pointer pulls the maze from a long side that has no junction" {
  set_time_limit(120s)
  (at, reach) = (vec2(44, 0), vec2(30, 20))
  var world = World { ..World(:open_water, reach, 3), ground: Shape.atoll.island(reach) }
  expect world.plant(Square { x: -21, y: 1 })
  run_to_rest(edit world)
  run(edit world, 8, pointer: Pointer { at, is_pulling: true })
  expect world.paved().any(it => it.distance_to(square_under(at)) <= 4)
}

test "a large island uses up the pile, and a delivery starts it growing again" {
  set_time_limit(120s)
  var world = World(:cloud, vec2(48, 36), 1)
  run(edit world, 150)
  expect world.growth.phase == :out_of_stones and 1490 < world.paved().size <= 1500
  world.order_stones()
  run(edit world, 3)
  expect world.growth.phase == :growing and world.paved().size > 1500
}

test "a pile that runs out while the pointer is held is reported before it's let go" {
  set_time_limit(120s)
  var world = World(:cloud, vec2(42, 28), 1)
  run(edit world, 120)
  expect world.growth.phase == :growing
  run(edit world, 20, pointer: Pointer { at: vec2(48, 36), is_pulling: true })
  run(edit world, 20, pointer: Pointer { at: vec2(-48, -36), is_pulling: true })
  expect world.paved().size > 1490 and world.growth.phase == :out_of_stones
}

type FewStones = Int where 24 <= it <= 200
type Across = Int where -46 <= it <= 46
type Down = Int where -34 <= it <= 34

test "a maze that has stopped short of the pointer for want of stones says so" (
  stones: FewStones,
  x: Across,
  y: Down,
  is_pulling: Bool,
) {
  set_time_limit(120s)
  (start, at) = (world_of(:cloud), vec2(F32(x), F32(y)))
  var world = World { ..start, garden: Garden.plant(start.ground, Square { x: -2, y: 1 }, stones) }
  expect world.growth.phase == :growing
  while world.growth.phase != :out_of_stones {
    if world.paved().any(it => it.distance_to(Square { x, y }) <= 8) { break }
    expect world.time() < 45
    run(edit world, 1, pointer: Pointer { at, is_pulling })
  }
}

type Coordinate = Int where -60 <= it <= 60
type Deed = paint(Brush) | pull | order

test "whatever a person does, every path stays, on dry land" (
  deeds: [(Deed, Coordinate, Coordinate); 3],
) {
  set_time_limit(120s)
  var world = world_of(:cloud)
  for (deed, x, y) in deeds {
    (at, before) = (vec2(F32(x), F32(y)), world.paved())
    match deed {
      :paint(brush) => world.paint(Line(brush, at, at * -0.5))
      :order => world.order_stones()
      :pull => {}
    }

    run(edit world, 1, pointer: Pointer { at, is_pulling: deed == :pull })
    after = world.paved()
    expect before.all(square => after.has(square))
    expect after.all(square => world.ground.inland_at(square) >= 2.2)
  }
}

test "a loop that would cut a walker off is shown and counted as a trap" {
  var world = painted(Square { x: -16, y: 9 })
  gate = world.garden?.maze.survey.entrance.square
  while world.works.rejection?.trap != gate {
    expect world.time() < 60
    (before, counted) = (world.garden?.maze.pile, world.works.traps_refused)
    world.step(0.005, none)
    if world.works.rejection?.trap == gate {
      expect world.garden?.maze.pile == before and world.works.traps_refused == counted + 1
    }
  }
}

test "a slanting island fills with maze, even if its first loops all stand in one row" {
  set_time_limit(120s)
  entrance = Square { x: each(-18, -16, -14), y: each(5, 7, 9) }
  var world = painted(entrance, to: vec2(14, each<F32>(-10, -12)), seed: each(1, 2))
  run_to_rest(edit world)
  garden = garden_of(world)
  expect world.paved().size >= 150 and meadows.find_meadow(garden, world.ground) is none
  expect world.paved().all(square => world.ground.inland_at(square) >= 2.2)
}

test "a garden that has been on a 144 Hz screen for two days still grows" {
  set_time_limit(120s)
  var world = world_of(:cloud)
  world.step(2 * 24 * 3600, none)
  for _ in 0..5 * 144 { world.step(1.0 / 144.0, none) }
  expect world.paved().size > 24
}

type Days = Int where 0 <= it <= 60
type FrameRate = Int where 10 <= it <= 360

test "a garden of any age keeps time at any frame rate" (days: Days, rate: FrameRate) {
  set_time_limit(120s)
  var world = world_of(:open_water)
  world.step(F32(days * 24 * 3600), none)
  before = world.time()
  for _ in 0..rate { world.step(1 / F32(rate), none) }
  expect 0.9 < world.time() - before < 1.1
}
