import ../testing/sheets { outline_in, squares_in }
import ../testing/worlds { garden_of, rested_cloud }
import ../walkers/lanterns { Lantern }

test "a sheet has each square of path once, the gate, the flag and the instructions" {
  set_time_limit(120s)
  garden = garden_of(rested_cloud(5))
  svg = sheet(garden, Square { x: 16, y: 13 })
  for id in ["paths", "walls"] {
    expect squares_in(svg, id).size == 666
      and Set.of(squares_in(svg, id)) == garden.maze.survey.paved
  }

  expect squares_in(svg, "arrow") == [Square { x: -2, y: 1 }]
  for id in ["flag", "ring"] { expect squares_in(svg, id) == [Square { x: 16, y: 13 }] }
  expect svg.contains(
    ">Start at the arrow and reach the flag. Never turn left or turn back. A bend counts as a turn.<"
  )
}

test "moving the flag changes nothing else on a sheet, so it has no trace of a route" {
  set_time_limit(120s)
  garden = garden_of(rested_cloud(5))
  (far, near) = (sheet(garden, Square { x: 16, y: 13 }), sheet(garden, Square { x: -2, y: 0 }))
  moved = far
    .replace(outline_in(far, "flag"), outline_in(near, "flag"))
    .replace(outline_in(far, "ring"), outline_in(near, "ring"))
  expect moved == near
}

test placement {
  Bounds { left: -2, top: -2, right: 4, bottom: 4 }     => "translate(105 136) scale(12.000) translate(-1 -1)"
  Bounds { left: -48, top: -36, right: 48, bottom: 36 } => "translate(105 136) scale(1.829) translate(0 0)"
  Bounds { left: 10, top: -36, right: 16, bottom: 30 }  => "translate(105 136) scale(3.450) translate(-13 3)"
}

// ## The answer

data Point { x: F64, y: F64 }

fn Point.square(self) -> Square {
  Square { x: @x.round().to_int_clamped(), y: @y.round().to_int_clamped() }
}

fn lines_in(svg: Str, id: Str) -> List<List<Point>> {
  outline_in(svg, id).replace("z", "").split('M').list()[1..].map(line => {
    line.split('L').list().map(point => {
      [x, y] = point.words().list().filter_map(it => it.to_float()) else panic("it's a point")
      Point { x, y }
    })
  })
}

// Each arrowhead on a square, as the side of the square that it's on and the way that it points.
fn arrowheads_on(svg: Str, x: Int, y: Int) -> List<(Str, Str)> {
  lines_in(svg, "arrowheads").filter(it => it[0].square() == Square { x, y }).map(it => {
    (if it[0].x > F64(x) { "east" } else { "west" }, if it[0].y < it[1].y { "up" } else { "down" })
  })
}

test "an answer is the sheet and more, and shows both passes of a path that's walked both ways" {
  set_time_limit(120s)
  (garden, flag) = (garden_of(rested_cloud(5)), Square { x: 16, y: 13 })
  svg = answer(garden, flag, "A caption.")
  expect sheet(garden, flag).lines().all(line => line.is_empty() or svg.lines().has(line))
  expect svg.contains(">A caption.<")
  for y in [-3, -1] {
    expect arrowheads_on(svg, -2, y) == [("east", "up"), ("west", "down")]
  }

  expect arrowheads_on(svg, -2, 1) == [("west", "down")]
}

// Whether two steps of a line, which each go across or down, have a point in common.
fn touch(a: [Point], b: [Point]) -> Bool {
  overlap =
    max(min(a[0].x, a[1].x), min(b[0].x, b[1].x)) <= min(max(a[0].x, a[1].x), max(b[0].x, b[1].x))
  overlap
    and max(min(a[0].y, a[1].y), min(b[0].y, b[1].y))
      <= min(max(a[0].y, a[1].y), max(b[0].y, b[1].y))
}

test "an answer's line follows the lantern, and only touches itself to cross by a bridge" {
  set_time_limit(120s)
  garden = garden_of(rested_cloud(each(1, 5)))
  var crossings = 0
  for i, flag in garden.maze.survey.paved.map(it => it) {
    if i % 7 != 1 { continue }
    svg = answer(garden, flag, "")
    ([line], bridges) =
      (lines_in(svg, "route"), lines_in(svg, "bridges")) else panic("it's one line")
    route = Lantern.send(garden.maze, flag, 0, :person).out.route
    last = route.size - 1
    expect line.map(it => it.square()) == route.map(it => it.square)
    expect lines_in(svg, "arrowheads").last()?.first()?.square() == flag
    for later in 2..last {
      for earlier in 0..later - 1 {
        (a, b) = (line[earlier..earlier + 2], line[later..later + 2])
        if not touch(a, b) { continue }
        crossings += 1
        expect (a[0].x == a[1].x) != (b[0].x == b[1].x)
        expect bridges.any(it => touch(it, a) and touch(it, b))
      }
    }
  }

  expect crossings > 0
}
