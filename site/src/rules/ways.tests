import ../testing/plans { survey_of, survey_squares }

fn distance_in(paths: Survey, x: Int, y: Int) -> (Int, Text) {
  goal = Square { x, y }
  if paths.first_arrival(goal) is none { panic("it can be reached") }
  found = distance_to(paths, count_routes(paths), goal)
  (found.steps, "{found.ways}")
}

test "there's one way round a ring" { expect distance_in(survey_of(plans.ring), 0, 2) == (7, "1") }

// The slow model lists every walk, a step at a time, until some are at the goal. A walk is its
// place and its last step, and two that have come together are still two.
pub fn walks_to(paved: Set<Square>, gate: Square, goal: Square) -> (Int, Int) {
  var walks: List<(Int, Int, Int, Int)> = [(gate.x, gate.y, 0, -1)], steps = 0
  var passed = Set<(Int, Int, Int, Int)>()
  loop {
    arrived = walks.count(it => (it.0, it.1) == (goal.x, goal.y))
    if arrived > 0 or walks.is_empty() { return (steps, arrived) }
    for walk in walks { passed.add(walk) }
    var longer = List<(Int, Int, Int, Int)>()
    for (x, y, dx, dy) in walks {
      for next in [(x + dx, y + dy, dx, dy), (x - dy, y + dx, -dy, dx)] {
        if paved.has(Square { x: next.0, y: next.1 }) and not passed.has(next) { longer.push(next) }
      }
    }

    (walks, steps) = (longer, steps + 1)
  }
}

type Place = Int where -3 <= it <= 3

test "the count agrees with a list of every walk, on a square with holes in it" (
  holes: [(Place, Place); 8],
) {
  squares = List
    .filled_by(49, i => Square { x: i % 7 - 3, y: i / 7 - 3 })
    .filter(it => not holes.has((it.x, it.y)))
  gate = Square { x: 0, y: 0 }
  paths = survey_squares(squares, Pose { square: gate, heading: :north })
  for goal in paths.paved {
    (steps, ways) = walks_to(paths.paved, gate, goal)
    if ways > 0 {
      expect distance_in(paths, goal.x, goal.y) == (steps, "{ways}")
    }
  }
}

// A walker who comes in at the bottom left can go round either block, and leaves at the top.
const fork = """
  ..#..
  #####
  #.#.#
  #.###
  #.#..
  #####
  #.#.#
  #.###
  """

test "each fork doubles the count, even past the largest Int" {
  (forks, ways) = each((1, "2"), (3, "8"), (70, "1180591620717411303424"))
  var squares = List<Square>()
  for i in 0..forks {
    squares.extend(plans.squares_of(fork).map(it => Square { x: it.x + 2 * i, y: it.y - 8 * i }))
  }

  paths = survey_squares(squares, Pose { square: Square { x: 0, y: 7 }, heading: :north })
  expect distance_in(paths, 2 * forks, 8 - 8 * forks) == (18 * forks - 1, ways)
}
