import shading { vec2 }
import ../garden/island
import ../testing/lawns
import ../garden/meadows
import ../places { middle_of }
import ../rules/ways { walks_to }
import ../testing/worlds {
  first_cloud, garden_of, painted, reach_in, rested_cloud, run, run_to_rest, world_of,
}
import ../garden/loops

fn World.paved(self) -> Set<Square> { @garden?.maze.survey.paved else Set() }

fn World.pile(self) -> Int { garden_of(self).maze.pile }

fn World.land(self) -> Int { @ground.is_land.count(it => it) }

// The world that a link to this one's puzzle opens.
fn World.by_link(self) -> World {
  link = (@handout() else panic("a puzzle is set")).to_link()
  World.open(Handout.from_link(link) else panic("it's sound"), 2)
}

test "the maze grows by itself, and the tiles show just the squares that are paved" {
  var world = world_of(:cloud)
  run(edit world, 10)
  paved = world.paved()
  expect paved.size > 100
  for index in 0..world.tiles.all.size {
    square = island.square_at(index)
    expect world.tiles.is_paved(square) == paved.has(square)
  }
}

test "these untouched Atolls fill at least half of their lawn" {
  set_time_limit(120s)
  (reach, seed) = each((reach_in(390, 844), 42), (reach_in(720, 520), 43), (reach_in(320, 568), 51))
  var world = World(:atoll, reach, seed)
  lawn = lawns.lawn_of(world.ground)
  run_to_rest(edit world)
  expect lawns.percent_filled(lawn, garden_of(world)) >= 50
}

// A maze only gains plots, so it needn't be watched past the half.
fn fills_half(take world: World) -> Bool {
  lawn = lawns.lawn_of(world.ground)
  while lawns.percent_filled(lawn, garden_of(world)) < 50 {
    if world.growth.phase != :growing { return false }
    for _ in 0..20 { world.grow(false) }
  }

  true
}

test "each ready-made island fills half of its lawn, for all but one of 200 seeds" {
  set_time_limit(1200s)
  shape = each(Shape.cloud, Shape.heart, Shape.atoll)
  reach = each(reach_in(390, 844), reach_in(320, 568), reach_in(720, 520))
  var misses = List<Int>()
  for seed in 1..=200 {
    if not fills_half(World(shape, reach, seed)) { misses.push(seed) }
  }

  expect misses.size <= 1
}

test "an entrance needs land, and there's only ever one" {
  var world = world_of(:open_water)
  spot = Square { x: 10, y: 5 }
  expect not world.plant(spot) and world.growth.phase == :unplanted
  world.paint(:land, vec2(-20, 5), vec2(20, 5))
  expect world.plant(spot) and world.growth.phase == :growing
  expect not world.plant(Square { x: -10, y: 5 })
}

test "a stroke is work only if it changes a square" {
  (brush, x, is_work) = each(
    (Brush.land, 0, false),
    (Brush.land, 30, true),
    (Brush.water, 45, false),
    (Brush.water, 15, true),
    (Brush.water, -2, true),
  )
  var world = world_of(:cloud)
  world.paint(brush, vec2(F32(x), 0), vec2(F32(x), 0))
  expect world.is_worked_on == is_work
}

test "a hold is work only if a loop is built meanwhile, and pointing never is" {
  (has_rested, is_pulling) = (each(true, false), each(true, false))
  var world = World(:cloud, vec2(17, 12), 1)
  while has_rested and world.growth.phase == :growing { run(edit world, 1) }
  run(edit world, 3, pointer: Pointer { at: vec2(0, 0), is_pulling })
  expect world.is_worked_on == (is_pulling and not has_rested)
}

test "a stroke begins with the whole brush, where the finger came down" {
  var world = world_of(:open_water)
  world.paint(:land, vec2(0, 0), vec2(1.9, 0))
  expect [-8, -7, 9, 10].map(x => world.ground.inland_at(Square { x, y: 0 }) > 0)
    == [false, true, true, false]
}

test "holding the pointer over the lake brings the maze there, and hovering doesn't" {
  (at, is_pulling) = (vec2(-38, -24), each(true, false))
  var world = world_of(:cloud)
  run(edit world, 8, pointer: Pointer { at, is_pulling })
  expect world.paved().any(it => it.distance_to(square_under(at)) <= 4) == is_pulling
}

test "holding the pointer pulls the maze from a long side that has no junction" {
  set_time_limit(120s)
  (at, reach) = (vec2(44, 0), vec2(30, 20))
  var world = World { ..World(:open_water, reach, 3), ground: Shape.atoll.island(reach) }
  expect world.plant(Square { x: -21, y: 1 })
  run_to_rest(edit world)
  run(edit world, 8, pointer: Pointer { at, is_pulling: true })
  expect world.paved().any(it => it.distance_to(square_under(at)) <= 4)
}

test "a large island uses up the pile, and a delivery starts it growing again" {
  set_time_limit(120s)
  var world = World(:cloud, vec2(48, 36), 1)
  run(edit world, 150)
  expect world.growth.phase == :out_of_stones and 1490 < world.paved().size <= 1500
  world.order_stones()
  run(edit world, 3)
  expect world.growth.phase == :growing and world.paved().size > 1500
}

test "a pile that runs out while the pointer is held is reported before it's let go" {
  set_time_limit(120s)
  var world = World(:cloud, vec2(42, 28), 1)
  run(edit world, 120)
  expect world.growth.phase == :growing
  run(edit world, 20, pointer: Pointer { at: vec2(48, 36), is_pulling: true })
  run(edit world, 20, pointer: Pointer { at: vec2(-48, -36), is_pulling: true })
  expect world.paved().size > 1490 and world.growth.phase == :out_of_stones
}

type FewStones = Int where 24 <= it <= 200
type Across = Int where -46 <= it <= 46
type Down = Int where -34 <= it <= 34

test "a maze that has stopped short of the pointer for want of stones says so" (
  stones: FewStones,
  x: Across,
  y: Down,
  is_pulling: Bool,
) {
  set_time_limit(120s)
  (start, at) = (world_of(:cloud), vec2(F32(x), F32(y)))
  var world = World { ..start, garden: Garden.plant(start.ground, Square { x: -2, y: 1 }, stones) }
  expect world.growth.phase == :growing
  while world.growth.phase != :out_of_stones {
    if world.paved().any(it => it.distance_to(Square { x, y }) <= 8) { break }
    expect world.time() < 45
    run(edit world, 1, pointer: Pointer { at, is_pulling })
  }
}

test "a stroke covers all that the brush stood on, at both of its ends" (
  brush: Brush,
  ends: [(Across, Down); 2],
) {
  var world = world_of(if brush == :land { :open_water } else { :cloud })
  spots = ends.map(((x, y)) => Square { x, y })
  world.paint(brush, middle_of(spots[0]), middle_of(spots[1]))
  for square in spots.flat_map(it => island.disc(it, brush.radius)) {
    if not island.can_be_land(square) or world.garden?.stands_on(square) == true { continue }
    expect (world.ground.inland_at(square) > 0) == (brush == :land)
  }
}

type Coordinate = Int where -60 <= it <= 60
type Deed = paint(Brush) | pull | order

test "whatever a person does, every path stays, on dry land" (
  deeds: [(Deed, Coordinate, Coordinate); 3],
) {
  set_time_limit(120s)
  var world = world_of(:cloud)
  for (deed, x, y) in deeds {
    (at, before) = (vec2(F32(x), F32(y)), world.paved())
    match deed {
      :paint(brush) => world.paint(brush, at, at * -0.5)
      :order => world.order_stones()
      :pull => {}
    }

    run(edit world, 1, pointer: Pointer { at, is_pulling: deed == :pull })
    after = world.paved()
    expect before.all(square => after.has(square))
    expect after.all(square => world.ground.inland_at(square) >= 2.2)
  }
}

test "a loop that would cut a walker off is shown and counted as a trap" {
  var world = painted(Square { x: -16, y: 9 })
  gate = world.garden?.maze.survey.entrance.square
  while world.works.rejection?.trap != gate {
    expect world.time() < 60
    (before, counted) = (world.garden?.maze.pile, world.works.traps_refused)
    world.step(0.005, none)
    if world.works.rejection?.trap == gate {
      expect world.garden?.maze.pile == before and world.works.traps_refused == counted + 1
    }
  }
}

test "a slanting island fills with maze, even if its first loops all stand in one row" {
  set_time_limit(120s)
  entrance = Square { x: each(-18, -16, -14), y: each(5, 7, 9) }
  var world = painted(entrance, to: vec2(14, each<F32>(-10, -12)), seed: each(1, 2))
  run_to_rest(edit world)
  garden = garden_of(world)
  expect world.paved().size >= 150 and meadows.find_meadow(garden, world.ground) is none
  expect world.paved().all(square => world.ground.inland_at(square) >= 2.2)
}

test "a tap on a hedge or on the lake sends a lantern to the nearest path" {
  var world = world_of(:cloud)
  world.send_lantern(Square { x: 1, y: 3 })
  world.send_lantern(Square { x: 500, y: -500 })
  expect world.fleet.lanterns.map(it => it.out.end().square)
    == [Square { x: 1, y: 4 }, Square { x: 4, y: -2 }]
  run(edit world, 6)
  expect world.fleet.lanterns.is_empty()
  run(edit world, 2)
  expect world.fleet.lanterns.size == 1
}

test "a thirteenth lantern puts out the oldest" {
  var world = first_cloud(1)
  squares = List.filled_by(7, i => Square { x: i - 2, y: -2 })
    + List.filled_by(6, i => Square { x: 4, y: i - 1 })
  for square in squares { world.send_lantern(square) }
  goals = world.fleet.lanterns.map(it => it.out.end().square)
  expect goals.size == 12 and goals[0] == Square { x: -1, y: -2 } and goals == squares[1..]
}

test "the maze holds still for a trial, and a lantern corrects a long way round" {
  var world = world_of(:cloud), rng = random.new(5)
  run(edit world, 8)
  world.start_trial()
  before = world.paved()
  while world.trial?.is_solved() == false {
    world.steer(Step.all[rng.below(2)])
    run(edit world, 1)
  }

  expect world.paved() == before
  expect world.fleet.lanterns.size == 1
    and world.fleet.lanterns[0].out.steps() == world.trial?.fewest_steps
  world.end_trial()
  run(edit world, 3)
  expect world.paved().size > before.size
}

test "a garden that has been on a 144 Hz screen for two days still grows" {
  set_time_limit(120s)
  var world = world_of(:cloud)
  world.step(2 * 24 * 3600, none)
  for _ in 0..5 * 144 { world.step(1.0 / 144.0, none) }
  expect world.paved().size > 24
}

type Days = Int where 0 <= it <= 60
type FrameRate = Int where 10 <= it <= 360

test "a garden of any age keeps time at any frame rate" (days: Days, rate: FrameRate) {
  set_time_limit(120s)
  var world = world_of(:open_water)
  world.step(F32(days * 24 * 3600), none)
  before = world.time()
  for _ in 0..rate { world.step(1 / F32(rate), none) }
  expect 0.9 < world.time() - before < 1.1
}

// ## The puzzle

// The flag's x and y, its steps and its ways.
fn World.figures(self) -> (Int, Int, Int, Text) {
  puzzle = @puzzle else panic("a puzzle is set")
  (puzzle.flag.x, puzzle.flag.y, puzzle.distance.steps, "{puzzle.distance.ways}")
}

fn World.figures_at(edit self, x: Int, y: Int) -> (Int, Int, Int, Text) {
  expect @move_flag(Square { x, y })
  @figures()
}

test "the hardest square has only one way, and a tie goes to the north and then the west" {
  set_time_limit(120s)
  (seed, hardest, passed_over) = each(
    (1, (-27, -8, 80, "1"), (-10, -18, 39, "4")),
    (16, (-21, 8, 92, "1"), (13, 16, 102, "2")),
    (16, (-21, 8, 92, "1"), (17, 12, 92, "1")),
    (40, (3, 16, 80, "1"), (15, 16, 80, "1")),
  )
  var world = rested_cloud(seed)
  world.start_puzzle()
  expect world.figures() == hardest
  expect world.figures_at(passed_over.0, passed_over.1) == passed_over
  world.choose_hardest()
  expect world.figures() == hardest
}

test "a puzzle puts out the lanterns, and then nothing grows, paints, floods or sets out" {
  var world = world_of(:cloud)
  world.send_lantern(Square { x: 4, y: 2 })
  world.start_puzzle()
  expect world.figures() == (-2, 2, 23, "1")
  ground = copy world.ground
  world.paint(:land, vec2(40, 0), vec2(40, 0))
  world.paint(:water, vec2(20, 0), vec2(20, 0))
  for second in 0..70 {
    expect world.fleet.lanterns.is_empty()
    run(edit world, 1, pointer: Pointer { at: vec2(-33, 20), is_pulling: second >= 60 })
  }

  expect world.paved().size == 24 and world.ground == ground and not world.is_worked_on
  world.end_puzzle()
  run(edit world, 3)
  expect world.puzzle is none and world.paved().size > 24 and not world.is_worked_on
}

test "a tap whose lantern would stay at the gate changes nothing" {
  var world = world_of(:cloud)
  world.start_puzzle()
  expect not world.move_flag(Square { x: each(-2, -9), y: 1 })
  expect world.figures() == (-2, 2, 23, "1")
  expect world.fleet.lanterns.is_empty() and not world.is_worked_on and world.tapped_flag is none
}

test "the flag returns to where it was tapped, with fresh figures, unless Hardest came after" {
  set_time_limit(120s)
  var world = first_cloud(1)
  run(edit world, 20)
  (gate, young, grown) = (Square { x: -2, y: 1 }, world.paved(), rested_cloud(1).paved())
  spot = young
      .map(it => it)
      .first_where(it => walks_to(young, gate, it) != walks_to(grown, gate, it))
    else panic("a short cut opens")
  world.start_puzzle()
  expect world.move_flag(spot) and world.is_worked_on
  is_hardest = each(false, true)
  if is_hardest { world.choose_hardest() }
  world.end_puzzle()
  run_to_rest(edit world)
  world.start_puzzle()
  (steps, ways) = walks_to(grown, gate, spot)
  expect world.figures()
    == if is_hardest { (-27, -8, 80, "1") } else { (spot.x, spot.y, steps, "{ways}") }
}

test "a painted garden that's been pulled across the water opens as it was, and grows on" {
  set_time_limit(120s)
  var world = world_of(:open_water)
  world.paint(:land, vec2(-24, -6), vec2(-24, 8))
  world.paint(:land, vec2(14, -6), vec2(20, 8))
  world.paint(:water, vec2(18, 4), vec2(18, 4))
  expect world.plant(Square { x: -26, y: 1 })
  while not world.paved().any(it => it.x > 8) {
    expect world.time() < 20
    world.step(0.1, Pointer { at: vec2(14, -6), is_pulling: true })
  }

  world.start_puzzle()

  var theirs = world.by_link()
  expect theirs.ground == world.ground and theirs.ground.inland_at(Square { x: 18, y: 4 }) < 0
  expect theirs.paved() == world.paved() and theirs.figures() == world.figures()
  expect theirs.trial?.goal == world.puzzle?.flag and theirs.tapped_flag == world.puzzle?.flag
  expect not theirs.is_worked_on and theirs.works.traps_refused == 0
  for index, tile in theirs.tiles.all {
    expect (tile.paved_at < theirs.time()) == world.paved().has(island.square_at(index))
  }

  theirs.end_trial()
  theirs.end_puzzle()
  theirs.paint(:land, vec2(-24, 8), vec2(-24, 26))
  run(edit theirs, 10, pointer: Pointer { at: vec2(-24, 26), is_pulling: true })
  expect theirs.paved().any(it => it.y > 20)
  expect theirs.garden?.maze.pile == 1500 - theirs.paved().size
}

// ## Undo

test "Undo takes back one order, and leaves the lanterns and the mark of work" {
  var world = world_of(:cloud)
  expect not world.can_undo()
  for _ in 0..2 { world.order_stones() }
  world.send_lantern(Square { x: 4, y: 2 })
  for _ in 0..2 {
    world.undo()
    expect world.pile() == 1776 and not world.can_undo()
  }

  expect world.fleet.lanterns.size == 1 and world.is_worked_on
}

test "an order can go back while the pile has 300 stones, and not with 299" {
  (start, is_spent) = (world_of(:cloud), each(false, true))
  stones = if is_spent { 32 } else { 33 }
  var garden = Garden.plant(start.ground, Square { x: -2, y: 1 }, stones) else panic("there's room")
  garden.deliver(300)
  garden.add([loops.Loop { left: -4, top: -2, right: -2, bottom: 4 }]) catch _ {
    panic("it's fair")
  }

  var world = World { ..start, garden, last_change: :order }
  expect world.can_undo() != is_spent
  world.undo()
  expect world.pile() == if is_spent { 299 } else { 0 }
}

test "a maze that was out of stones is so again after Undo, unless it has laid some of them" {
  set_time_limit(120s)
  var world = World(:cloud, vec2(48, 36), 1)
  run(edit world, 150)
  pile = world.pile()
  world.order_stones()
  world.undo()
  run(edit world, 10)
  expect world.growth.phase == :out_of_stones and world.pile() == pile

  world.order_stones()
  run(edit world, 3)
  expect not world.can_undo()
  world.undo()
  expect world.pile() + world.paved().size == 1800
}

test "Undo waits for the end of a trial or a puzzle" {
  var world = world_of(:cloud)
  world.order_stones()
  if each(true, false) { world.start_trial() } else { world.start_puzzle() }
  world.undo()
  expect world.pile() == 1776 and not world.can_undo()
  world.end_trial()
  world.end_puzzle()
  world.undo()
  expect world.pile() == 1476
}

fn World.dab(edit self, brush: Brush, x: F32, y: F32) {
  @paint(brush, vec2(x, y), vec2(x, y))
  @end_stroke()
}

test "Undo takes back one dab, and leaves what the dab before it covered too" {
  var world = world_of(:open_water)
  expect not world.can_undo()
  world.dab(:land, 0, 0)
  first = copy world.ground
  expect world.land() == 177
  world.dab(:land, 6, 0)
  expect world.land() == 265
  for _ in 0..2 {
    world.undo()
    expect world.ground == first and not world.can_undo() and world.is_worked_on
  }
}

test "Undo passes over a dab that changed nothing, and makes no lawn of what was water" {
  var world = world_of(:open_water)
  world.dab(:land, 0, 0)
  first = copy world.ground
  world.dab(:water, 7, 0)
  world.dab(:water, 20, 0)
  expect world.land() == 157
  world.undo()
  expect world.ground == first
}

test "Undo does nothing in the middle of a stroke, and then takes back all of it" {
  var world = world_of(:open_water)
  world.dab(:land, 0, -5)
  first = copy world.ground
  world.start_stroke()
  expect not world.can_undo()
  world.paint(:land, vec2(-20, 0), vec2(0, -10))
  land = world.land()
  run(edit world, 2)
  world.undo()
  expect world.land() == land > 177
  world.paint(each(Brush.land, Brush.water), vec2(-10, -5), vec2(20, 0))
  world.end_stroke()
  world.undo()
  expect world.ground == first
}

test "Undo takes back the later of a dab and an order, however long ago" {
  set_time_limit(120s)
  var world = rested_cloud(1)
  expect (world.land(), world.pile()) == (2214, 728) and not world.can_undo()
  is_dab_last = each(true, false)
  if is_dab_last { world.order_stones() }
  world.dab(:land, -34, 22)
  if not is_dab_last { world.order_stones() }
  run(edit world, 60)
  for _ in 0..2 {
    world.undo()
    expect (world.land(), world.pile()) == if is_dab_last { (2214, 1028) } else { (2391, 728) }
  }
}

test "Undo takes back the whole of a stroke that had an order in the middle of it" {
  var world = world_of(:cloud)
  ground = copy world.ground
  world.paint(:land, vec2(-34, 22), vec2(-34, 22))
  world.order_stones()
  world.dab(:land, 34, 22)
  world.undo()
  expect world.ground == ground and world.pile() == 1776
}

test "an entrance that's planted in the middle of a stroke leaves none of it to undo" {
  var world = painted(Square { x: -16, y: 9 })
  world.end_stroke()
  expect not world.can_undo()
}

test "Undo leaves the lawn that the maze has grown onto, so its link is still sound" {
  var world = world_of(:open_water)
  world.dab(:land, -13, 9)
  islet = copy world.ground.is_land
  expect world.plant(Square { x: -16, y: 9 })
  world.paint(:land, vec2(-14, 10), vec2(14, -12))
  world.end_stroke()
  painted = List.filled_by(islet.size, index => world.ground.is_land[index] and not islet[index])
  run(edit world, each(0, 5))

  // The gardener may have widened the shore meanwhile, which was no part of the stroke.
  (paved, land, widened) = (world.paved(), world.land(), copy world.ground.is_land)
  world.undo()
  garden = garden_of(world)
  expect world.paved() == paved and world.land() < land
  for index, is_land in world.ground.is_land {
    expect is_land
      == if painted[index] { garden.stands_on(island.square_at(index)) } else { widened[index] }
  }

  run(edit world, 5)
  expect world.growth.phase == :grown
  world.start_puzzle()
  expect world.by_link().ground == world.ground and not world.by_link().can_undo()
}

test "Undo is disabled once the maze stands on all that was painted, and reaches no farther back" {
  var world = world_of(:cloud)
  world.dab(:water, 8, 0)
  world.order_stones()
  world.dab(:land, 8, 0)
  expect world.can_undo()
  while world.can_undo() {
    expect world.time() < 20
    world.step(0.1, Pointer { at: vec2(8, 0) })
  }

  ground = copy world.ground
  world.undo()
  expect world.ground == ground and world.pile() + world.paved().size == 1800
}

test "Undo leaves the land that the gardener raised for a hold" {
  var world = world_of(:cloud)
  world.dab(:land, 34, 22)
  (painted, at) = (world.land(), vec2(-38, -24))
  run(edit world, 8, pointer: Pointer { at, is_pulling: true })
  raised = world.land() - painted
  world.undo()
  expect raised > 0 and world.land() == world_of(:cloud).land() + raised
}

test "after Undo, a maze that had rested grows onto the lawn that comes back" {
  set_time_limit(120s)
  var world = world_of(:cloud)
  for y in -20..=20 by 4 { world.paint(:water, vec2(12, F32(y)), vec2(32, F32(y))) }
  world.end_stroke()
  run_to_rest(edit world)
  expect not world.paved().any(it => it.x > 14)
  world.undo()
  run(edit world, 10)
  expect world.paved().any(it => it.x > 14)
}

test "a stroke that fills the lake goes back, from round a maze that has used its whole pile" {
  set_time_limit(120s)
  var world = world_of(:open_water)
  world.dab(:land, -45, -33)
  islet = copy world.ground.is_land
  expect world.plant(Square { x: -48, y: -35 })
  for y in -44..=44 by 4 { world.paint(:land, vec2(-60, F32(y)), vec2(60, F32(y))) }
  world.end_stroke()
  expect world.land() == 105 * 81
  run_to_rest(edit world)
  expect world.growth.phase == :out_of_stones
  world.undo()
  garden = garden_of(world)
  for index, is_land in world.ground.is_land {
    expect is_land == (islet[index] or garden.stands_on(island.square_at(index)))
  }
}
