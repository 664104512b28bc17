fn western_land() -> Island { Island(square => square.x < 10) }

fn planted(x: Int, y: Int) -> Garden {
  Garden.plant(western_land(), Square { x, y }, 100) else panic("there's room")
}

test "an entrance comes with a loop of 24 stones" {
  garden = planted(-4, 3)
  expect garden.maze.survey.entrance == Pose { square: Square { x: -4, y: 3 }, heading: :north }
  expect garden.maze.pile == 76
  expect garden.encloses(Square { x: -3, y: 3 }) and not garden.encloses(Square { x: -5, y: 3 })
}

test "an entrance moves in from the shore, and can't be planted out on the lake" {
  expect planted(6, 3).maze.survey.entrance.square == Square { x: 0, y: 3 }
  expect Garden.plant(western_land(), Square { x: 20, y: 3 }, 100) is none
}

expect planted(0, 3).nearest_path(Square { x: 30, y: 2 }) == Square { x: 6, y: 2 }
expect planted(0, 3).stands_on(Square { x: 8, y: 2 })
expect not planted(0, 3).stands_on(Square { x: 9, y: 2 })

test "a garden's bounds take in each loop that's added" {
  var garden = planted(-4, 3)
  expect garden.bounds() == Bounds { left: -4, top: 0, right: 2, bottom: 6 }
  garden.add([Loop { left: -8, top: 0, right: -4, bottom: 6 }])
  expect garden.bounds() == Bounds { left: -8, top: 0, right: 2, bottom: 6 }
}
