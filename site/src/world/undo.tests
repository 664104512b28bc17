import ../garden/loops { Loop }
import ../places { middle_of }
import ../testing/worlds { garden_of, painted, rested_cloud, run, run_to_rest, world_of }

// ## Strokes

test "a stroke is work only if it changes a square" {
  (brush, x, is_work) = each(
    (Brush.land, 0, false),
    (Brush.land, 30, true),
    (Brush.water, 45, false),
    (Brush.water, 15, true),
    (Brush.water, -2, true),
  )
  var world = world_of(:cloud)
  world.paint(Line(brush, vec2(F32(x), 0), vec2(F32(x), 0)))
  expect world.is_worked_on == is_work
}

test "a stroke begins with the whole brush, where the finger came down" {
  var world = world_of(:open_water)
  world.paint(Line(:land, vec2(0, 0), vec2(1.9, 0)))
  expect [-8, -7, 9, 10].map(x => world.ground.inland_at(Square { x, y: 0 }) > 0)
    == [false, true, true, false]
}

test "a stroke covers all that the brush stood on, at both of its ends" (
  brush: Brush,
  ends: [(Across, Down); 2],
) {
  var world = world_of(if brush == :land { :open_water } else { :cloud })
  spots = ends.map(((x, y)) => Square { x, y })
  world.paint(Line(brush, middle_of(spots[0]), middle_of(spots[1])))
  for square in spots.flat_map(it => island.disc(it, brush.radius)) {
    if not island.can_be_land(square) or world.garden?.stands_on(square) == true { continue }
    expect (world.ground.inland_at(square) > 0) == (brush == :land)
  }
}

// ## Undo

test "Undo takes back one order, and leaves the lanterns and the mark of work" {
  var world = world_of(:cloud)
  expect not world.can_undo()
  for _ in 0..2 { world.order_stones() }
  world.send_lantern(Square { x: 4, y: 2 })
  for _ in 0..2 {
    world.undo()
    expect world.pile() == 1776 and not world.can_undo()
  }

  expect world.fleet.lanterns.size == 1 and world.is_worked_on
}

test "an order can go back while the pile has 300 stones, and not with 299" {
  (start, is_spent) = (world_of(:cloud), each(false, true))
  stones = if is_spent { 32 } else { 33 }
  var garden = Garden.plant(start.ground, Square { x: -2, y: 1 }, stones) else panic("there's room")
  garden.deliver(300)
  garden.add([Loop { left: -4, top: -2, right: -2, bottom: 4 }]) catch _ { panic("it's fair") }

  var world = World { ..start, garden, history: History { last_change: :order } }
  expect world.can_undo() != is_spent
  world.undo()
  expect world.pile() == if is_spent { 299 } else { 0 }
}

test "a maze that was out of stones is so again after Undo, unless it has laid some of them" {
  set_time_limit(120s)
  var world = World(:cloud, vec2(48, 36), 1)
  run(edit world, 150)
  pile = world.pile()
  world.order_stones()
  world.undo()
  run(edit world, 10)
  expect world.growth.phase == :out_of_stones and world.pile() == pile

  world.order_stones()
  run(edit world, 3)
  expect not world.can_undo()
  world.undo()
  expect world.pile() + world.paved().size == 1800
}

test "Undo waits for the end of a trial or a puzzle" {
  var world = world_of(:cloud)
  world.order_stones()
  if each(true, false) { world.start_trial() } else { world.start_puzzle() }
  world.undo()
  expect world.pile() == 1776 and not world.can_undo()
  world.end_trial()
  world.end_puzzle()
  world.undo()
  expect world.pile() == 1476
}

fn World.dab(edit self, brush: Brush, x: F32, y: F32) {
  @paint(Line(brush, vec2(x, y), vec2(x, y)))
  @end_stroke()
}

test "Undo takes back one dab, and leaves what the dab before it covered too" {
  var world = world_of(:open_water)
  expect not world.can_undo()
  world.dab(:land, 0, 0)
  first = copy world.ground
  expect world.land() == 177
  world.dab(:land, 6, 0)
  expect world.land() == 265
  for _ in 0..2 {
    world.undo()
    expect world.ground == first and not world.can_undo() and world.is_worked_on
  }
}

test "Undo passes over a dab that changed nothing, and makes no lawn of what was water" {
  var world = world_of(:open_water)
  world.dab(:land, 0, 0)
  first = copy world.ground
  world.dab(:water, 7, 0)
  world.dab(:water, 20, 0)
  expect world.land() == 157
  world.undo()
  expect world.ground == first
}

test "Undo does nothing in the middle of a stroke, and then takes back all of it" {
  var world = world_of(:open_water)
  world.dab(:land, 0, -5)
  first = copy world.ground
  world.paint(none)
  expect not world.can_undo()
  world.paint(Line(:land, vec2(-20, 0), vec2(0, -10)))
  land = world.land()
  run(edit world, 2)
  world.undo()
  expect world.land() == land > 177
  world.paint(Line(each(Brush.land, Brush.water), vec2(-10, -5), vec2(20, 0)))
  world.end_stroke()
  world.undo()
  expect world.ground == first
}

test "Undo takes back the later of a dab and an order, however long ago" {
  set_time_limit(120s)
  var world = rested_cloud(1)
  expect (world.land(), world.pile()) == (2214, 728) and not world.can_undo()
  is_dab_last = each(true, false)
  if is_dab_last { world.order_stones() }
  world.dab(:land, -34, 22)
  if not is_dab_last { world.order_stones() }
  run(edit world, 60)
  for _ in 0..2 {
    world.undo()
    expect (world.land(), world.pile()) == if is_dab_last { (2214, 1028) } else { (2391, 728) }
  }
}

test "Undo takes back the whole of a stroke that had an order in the middle of it" {
  var world = world_of(:cloud)
  ground = copy world.ground
  world.paint(Line(:land, vec2(-34, 22), vec2(-34, 22)))
  world.order_stones()
  world.dab(:land, 34, 22)
  world.undo()
  expect world.ground == ground and world.pile() == 1776
}

test "an entrance that's planted in the middle of a stroke leaves none of it to undo" {
  var world = painted(Square { x: -16, y: 9 })
  world.end_stroke()
  expect not world.can_undo()
}

test "Undo leaves the lawn that the maze has grown onto, so its link is still sound" {
  var world = world_of(:open_water)
  world.dab(:land, -13, 9)
  islet = copy world.ground.is_land
  expect world.plant(Square { x: -16, y: 9 })
  world.paint(Line(:land, vec2(-14, 10), vec2(14, -12)))
  world.end_stroke()
  painted = List.filled_by(islet.size, index => world.ground.is_land[index] and not islet[index])
  run(edit world, each(0, 5))

  // The gardener may have widened the shore meanwhile, which was no part of the stroke.
  (paved, land, widened) = (world.paved(), world.land(), copy world.ground.is_land)
  world.undo()
  garden = garden_of(world)
  expect world.paved() == paved and world.land() < land
  for index, is_land in world.ground.is_land {
    expect is_land
      == if painted[index] { garden.stands_on(island.square_at(index)) } else { widened[index] }
  }

  run(edit world, 5)
  expect world.growth.phase == :grown
  world.start_puzzle()
  expect world.by_link().ground == world.ground and not world.by_link().can_undo()
}

test "Undo is disabled once the maze stands on all that was painted, and reaches no farther back" {
  var world = world_of(:cloud)
  world.dab(:water, 8, 0)
  world.order_stones()
  world.dab(:land, 8, 0)
  expect world.can_undo()
  while world.can_undo() {
    expect world.time() < 20
    world.step(0.1, Pointer { at: vec2(8, 0) })
  }

  ground = copy world.ground
  world.undo()
  expect world.ground == ground and world.pile() + world.paved().size == 1800
}

test "Undo leaves the land that the gardener raised for a hold" {
  var world = world_of(:cloud)
  world.dab(:land, 34, 22)
  (painted, at) = (world.land(), vec2(-38, -24))
  run(edit world, 8, pointer: Pointer { at, is_pulling: true })
  raised = world.land() - painted
  world.undo()
  expect raised > 0 and world.land() == world_of(:cloud).land() + raised
}

test "after Undo, a maze that had rested grows onto the lawn that comes back" {
  set_time_limit(120s)
  var world = world_of(:cloud)
  for y in -20..=20 by 4 {
    world.paint(Line(:water, vec2(12, F32(y)), vec2(32, F32(y))))
  }

  world.end_stroke()
  run_to_rest(edit world)
  expect not world.paved().any(it => it.x > 14)
  world.undo()
  run(edit world, 10)
  expect world.paved().any(it => it.x > 14)
}

test "a stroke that fills the lake goes back, from round a maze that has used its whole pile" {
  set_time_limit(120s)
  var world = world_of(:open_water)
  world.dab(:land, -45, -33)
  islet = copy world.ground.is_land
  expect world.plant(Square { x: -48, y: -35 })
  for y in -44..=44 by 4 {
    world.paint(Line(:land, vec2(-60, F32(y)), vec2(60, F32(y))))
  }

  world.end_stroke()
  expect world.land() == 105 * 81
  run_to_rest(edit world)
  expect world.growth.phase == :out_of_stones
  world.undo()
  garden = garden_of(world)
  for index, is_land in world.ground.is_land {
    expect is_land == (islet[index] or garden.stands_on(island.square_at(index)))
  }
}
