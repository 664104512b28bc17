const middle = Square { x: 0, y: 0 }

test "distance from the shore is positive on land and negative in the water" {
  island = Island(square => square.x < 10)
  expect [4, 9, 10, 12].map(x => island.inland_at(Square { x, y: 3 })) == [5.5, 0.5, -0.5, -2.5]
  expect island.inland_at(Square { x: -1000, y: 0 }) == -far
}

test "a brush raises a round island, and floods it again" {
  var island = Island(_ => false)
  expect island.paint(disc(middle, 5), true)
  expect not island.paint(disc(middle, 4), true)
  expect island.inland_at(Square { x: 5, y: 0 }) > 0 and island.inland_at(Square { x: 5, y: 5 }) < 0
  expect island.paint(disc(middle, 5), false)
  expect island.inland.all(distance => distance == -far)
}

test "the edge of the lake can't be painted" {
  var island = Island(_ => false)
  expect not island.paint(disc(Square { x: half_width, y: 0 }, 3), true)
}
