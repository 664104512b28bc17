const top_right = Pose { square: Square { x: 6, y: 0 }, heading: :east }

// Its one loop runs from (0, 0) to (6, 6).
fn planted(ground: Island) -> Garden {
  Garden.plant(ground, Square { x: 0, y: 3 }, 100) else panic("there's room")
}

test "a lone loop has a bud at each corner" {
  buds = find_buds(planted(Island(_ => true)))
  expect buds.size == 4 and buds.has(top_right)
}

test "sprouts keep clear of the shore" {
  ground = Island(square => square.x < 13)
  var rng = random.new(1)
  found = propose(planted(ground), ground, top_right, 2.2, edit rng)
  expect Set.of(found.flat_map(sprout => sprout.loops).map(it => it.right)) == Set.of([8, 10])
}

test "a bump in the middle of a side leaks, and one that starts at the corner doesn't" {
  garden = planted(Island(_ => true))
  expect leaks(garden, [Loop { left: 6, top: 2, right: 8, bottom: 6 }])
  expect not leaks(garden, [Loop { left: 6, top: 0, right: 8, bottom: 6 }])
}
