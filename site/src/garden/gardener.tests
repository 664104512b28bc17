import shading { vec2 }
import ../rules/grid { Heading }
import ../testing/lawns
import ./shapes { Shape }

data Site { ground: Island, garden: Garden, gardener: Gardener }

fn Site.new(shape: Shape, seed: Int, stones: Int = 5000) -> Site {
  reach = vec2(32, 22)
  Site.on(shape.island(reach), shape.place_for_entrance(reach), seed, stones)
}

fn Site.on(take ground: Island, entrance: Square, seed: Int, stones: Int) -> Site {
  garden = Garden.plant(ground, entrance, stones) else panic("there's room")
  var gardener = Gardener(seed)
  gardener.start_over(garden)
  Site { ground, garden, gardener }
}

// One wavy stroke of the brush.
fn winding(seed: Int) -> Site {
  var ground = Island(_ => false)
  for x in -30..=30 {
    y = ((F64(x) / 8.0).sin() * 13.0).to_int_clamped()
    _ = ground.paint(island.disc(Square { x, y }, 7), true)
  }

  Site.on(ground, Square { x: -2, y: 1 }, seed, 5000)
}

fn Site.land(self) -> Int { @ground.inland.count(it => it > 0) }

fn Site.finish(edit self, focus: Square = Square { x: 0, y: 0 }) {
  while @gardener.tend(edit @garden, edit @ground, focus) is not :gave_up(_) {}
}

fn Site.percent_filled(self) -> Int { lawns.percent_filled(lawns.lawn_of(@ground), @garden) }

// Some lawn is always left over, where a corner of the maze has met the shore.
test "the maze fills most of an island, and leaves its shape alone" {
  set_time_limit(120s)
  var site = Site(each(Shape.cloud, Shape.heart, Shape.atoll), each(1, 2))
  painted = copy site.ground.inland
  site.finish()
  expect site.percent_filled() >= 60
  expect site.ground.inland == painted
  expect site.garden.loops.all(it => it.clearance(site.ground) >= 2.2)

  plots = site.garden.loops.flat_map(it => it.plots())
  expect Set.of(plots).size == plots.size
}

test "it grows toward the focus first" {
  side = each(-1, 1)
  var site = Site(:cloud, 3)
  while site.garden.loops.size < 16 {
    _ = site.gardener.tend(edit site.garden, edit site.ground, Square { x: 25 * side, y: 0 })
  }

  expect site.garden.loops.sum(it => it.left + it.right) * side > 16 * 8
}

test "it stops when the stones run out, and goes on when more come" {
  var site = Site(:cloud, 1, stones: 120)
  site.finish()
  expect site.gardener.wants_stones and site.garden.maze.survey.paved.size > 100

  site.garden.deliver(100)
  site.gardener.start_over(site.garden)
  expect not site.gardener.wants_stones
  site.finish()
  expect site.garden.maze.survey.paved.size > 200
}

test "a finished maze can reach out over the water, and raises land as it goes" {
  set_time_limit(120s)
  (x, y) = each((44, 3), (-3, -32), (-40, 28), (21, 31))
  goal = Square { x, y }
  var site = Site(:cloud, 1)
  site.finish()
  while site.garden.nearest_path(goal).distance_to(goal) > 4 {
    expect site.gardener.tend(edit site.garden, edit site.ground, goal, is_reaching: true)
      is not :gave_up(_)
  }

  expect site.garden.loops.all(it => it.clearance(site.ground) >= 2.2)
}

test "it gets round the bends of a winding island, by widening it here and there" {
  var site = winding(each(0..4))
  painted = site.land()
  site.finish()
  expect meadows.find_meadow(site.garden, site.ground) is none
  expect site.percent_filled() >= 60 and site.land() < painted * 140 / 100
}

type Across = Int where -50 <= it <= 50
type Down = Int where -38 <= it <= 38
type Nudge = Int where -5 <= it <= 5

// Two strokes of the brush that meet at a bend, with the entrance somewhere near the way along
// them.
data Drawing { corners: [(Across, Down); 3], entrance_along: u8, nudge: (Nudge, Nudge) }

fn Drawing.site(self, seed: Int) -> Site {
  var dabs = List<Square>()
  for leg in 0..2 {
    ((x, y), (to_x, to_y)) = (@corners[leg], @corners[leg + 1])
    for i in 0..64 {
      dabs.push(Square { x: x + (to_x - x) * i / 63, y: y + (to_y - y) * i / 63 })
    }
  }

  // A short stroke may have no room for an entrance, so the lawn is made a little wider there.
  along = dabs[Int(@entrance_along) % dabs.size]
  spot = Square { x: along.x.clamp(-43, 43), y: along.y.clamp(-31, 31) }
  var ground = Island(_ => false)
  _ = ground.paint(dabs.flat_map(it => island.disc(it, 7)) + island.disc(spot, 9), true)
  Site.on(ground, Square { x: spot.x + @nudge.0, y: spot.y + @nudge.1 }, seed, 1500)
}

test "wherever the entrance is, on any island, the maze grows on dry land and comes to rest" (
  drawing: Drawing,
  seed: u8,
) {
  set_time_limit(120s)
  var site = drawing.site(seed), chores = 0
  gate = site.garden.maze.survey.entrance.square
  has_a_meadow = meadows.find_meadow(site.garden, site.ground) is not none
  while site.gardener.tend(edit site.garden, edit site.ground, gate) is not :gave_up(_) {
    chores += 1
    expect chores < 30_000
  }

  expect site.garden.loops.size > 1 or not has_a_meadow
  paths = site.garden.loops.flat_map(it => it.path())
  expect Set.of(paths) == site.garden.maze.survey.paved
  expect paths.all(square => site.ground.inland_at(square) >= 2.2)
  plots = site.garden.loops.flat_map(it => it.plots())
  expect Set.of(plots).size == plots.size
}

fn Site.farthest_path(self, side: Heading) -> Square {
  corners = @garden.loops.flat_map(it => it.corners())
  corners.max_by(it => it.x * side.dx + it.y * side.dy) else panic("there's a loop")
}

// Holds the pointer straight out from one side of a copy of the maze, unless that's off the lake.
// The maze may send out a wing that passes beside the pointer, but it mustn't stop short.
fn Site.expect_to_reach_out(self, side: Heading) {
  goal = @farthest_path(side).toward(side, distance: 12)
  if not island.can_be_land(goal, margin: 4) { return }

  var site = copy self
  while site.garden.nearest_path(goal).distance_to(goal) > 4 {
    work = site.gardener.tend(edit site.garden, edit site.ground, goal, is_reaching: true)
    if work is :gave_up(_) { break }
  }

  front = site.farthest_path(side)
  expect (goal.x - front.x) * side.dx + (goal.y - front.y) * side.dy <= 4
  expect site.garden.loops.all(it => it.clearance(site.ground) >= 2.2)
}

test "any maze, as it grows, comes out to a pointer that's held beyond any side" (
  drawing: Drawing,
  seed: u8,
) {
  set_time_limit(120s)
  var site = drawing.site(seed), work = Work.planning
  gate = site.garden.maze.survey.entrance.square
  site.garden.deliver(3500)
  while work is not :gave_up(_) {
    work = site.gardener.tend(edit site.garden, edit site.ground, gate)
    if work is :gave_up(_) or (work is :grew(_) and site.garden.loops.size % 8 == 0) {
      for side in Heading.all { site.expect_to_reach_out(side) }
    }
  }
}

test "the maze fills most of a broad island from an entrance in any part of it" {
  set_time_limit(120s)
  ground = each(Shape.cloud, Shape.heart, Shape.atoll).island(vec2(32, 22))
  (x, y) = each((-24, -3), (-16, -13), (14, -13), (20, -1), (6, 11), (-12, 9))
  var site = Site.on(ground, Square { x, y }, 1, 5000)
  site.finish(focus: Square { x, y })
  expect site.percent_filled() >= 60
}

// These were the worst of some 3,500 entrances and seeds. Each leaves lawn in a pocket between two
// wings of the maze, where the gardener finds no loop that's safe.
test "an unlucky maze still fills a third of a broad island" {
  set_time_limit(120s)
  (shape, x, y, seed) =
    each((Shape.atoll, -10, -12, 110), (Shape.heart, -18, 12, 181), (Shape.heart, 12, 1, 201))
  var site = Site.on(shape.island(vec2(32, 22)), Square { x, y }, seed, 5000)
  site.finish(focus: Square { x, y })
  expect site.percent_filled() >= 33
}

test "a maze that's planted in a corner of the lake grows out of it" {
  spot = Square { x: each(-50, 44), y: each(-35, 35) }
  var site = Site.on(Island(_ => true), spot, 0, 200)
  site.finish(focus: spot)
  expect site.garden.maze.survey.paved.size > 150
}
