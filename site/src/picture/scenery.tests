import ../world { World }

// An island that's one stroke of the brush.
fn painted(from: Vec2, to: Vec2, entrance: Square, seed: Int) -> World {
  var world = World(:open_water, vec2(30, 20), seed)
  world.paint(:land, from, from)
  world.paint(:land, from, to)
  expect world.plant(entrance)
  world
}

fn trees_in(world: World) -> List<Figure> { Scene.of(world).figures.filter(it => it.kind == :tree) }

// Whether a figure's quad overlaps a square that reaches so far each way from a point.
fn overlaps(figure: Figure, at: Vec2, reach: F32) -> Bool {
  apart = (figure.at - at).abs()
  max(apart.x, apart.y) < figure.size + reach
}

fn covered_paths(world: World) -> List<Square> {
  (garden, trees) = (world.garden else panic("it's planted"), trees_in(world))
  garden.loops
    .flat_map(it => it.path())
    .filter(square => world.tiles.at(square).paved_at <= world.time)
    .filter(square => trees.any(tree => overlaps(tree, middle_of(square), 0.5)))
}

test "a tree on the south shore doesn't hide the path behind it" {
  var world = painted(vec2(-14, 10), vec2(14, -12), Square { x: each(-16, -14), y: 9 }, 1)
  for _ in 0..600 { world.step(0.1, none) }
  expect covered_paths(world) == []
}
