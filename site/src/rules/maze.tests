import ../testing/plans { maze_of }

expect maze_of(plans.ring).pile == 92
expect maze_of(plans.window).pile == 79
expect maze_of(plans.pinwheel).pile == 64
expect maze_of(plans.ring, stones: 8).pile == 0
expect maze_of(plans.ring, stones: 7) fails Refusal.too_few_stones
expect maze_of("#\n^") fails Refusal.trap(Pose { square: Square { x: 0, y: 0 }, heading: :north })

expect maze_of(plans.wrong_corner) fails Refusal.trap(Pose {
  square: Square { x: 4, y: 2 },
  heading: :east,
})

expect maze_of(plans.whirlpool) fails Refusal.trap(_)
expect maze_of(plans.out_of_reach) fails Refusal.out_of_reach(_)

test "a square that's paved twice takes one stone" {
  var maze = maze_of(plans.ring)
  maze.pave(plans.squares_of(plans.ring) + plans.squares_of(plans.ring))
  maze.deliver(10)
  expect (maze.pile, maze.delivered) == (102, 110)
}

test "an addition is a trap if it lets a walker get home, but not back to the rest" {
  plan = each(plans.treadmill, plans.one_way_wing)
  var maze = maze_of(plan)
  expect maze.pave(plans.squares_of(plan, marks: "+")) fails Refusal.trap(_)
  expect (maze.survey.paved.size, maze.pile) == (24, 76)
}

test "a loop beside the gate is accepted if a walker can leave it again" {
  var maze = maze_of(plans.two_way_wing)
  maze.pave(plans.squares_of(plans.two_way_wing, marks: "+"))
  expect (maze.survey.paved.size, maze.pile) == (33, 67)
}

// A slow model of the rules. A walker is its place and its last step, as (x, y, dx, dy).
fn wander(paved: [Square], start: (Int, Int, Int, Int)) -> List<(Int, Int, Int, Int)> {
  var seen: List<(Int, Int, Int, Int)> = [start], done = 0
  while done < seen.size {
    (x, y, dx, dy) = seen[done]
    for next in [(x + dx, y + dy, dx, dy), (x - dy, y + dx, -dy, dx)] {
      if paved.has(Square { x: next.0, y: next.1 }) and not seen.has(next) { seen.push(next) }
    }

    done += 1
  }

  seen
}

// Every walker can get to every square of path, and the gate is one of those.
fn is_fair(paved: [Square], gate: Square) -> Bool {
  wander(paved, (gate.x, gate.y, 0, -1)).all(walker => {
    Set.of(wander(paved, walker).map(end => Square { x: end.0, y: end.1 })) == Set.of(paved)
  })
}

fn expect_model_agrees(plan: Str, additions: [List<Square>]) {
  var maze = maze_of(plan), paved = plans.squares_of(plan)
  for squares in additions {
    var is_accepted = true
    maze.pave(squares) catch _ { is_accepted = false }
    expect is_accepted == is_fair(paved + squares, plans.entrance_of(plan).square)
    if is_accepted { paved.extend(squares) }
    expect maze.survey.paved == Set.of(paved)
  }
}

type Small = Int where 0 <= it <= 2
data Frame { left: Small, top: Small, width: Small, height: Small }

fn Frame.squares(self) -> List<Square> {
  outline(@left, @top, @left + @width + 2, @top + @height + 2)
}

fn outline(left: Int, top: Int, right: Int, bottom: Int) -> List<Square> {
  var squares = List<Square>()
  for x in left..=right {
    squares.extend([Square { x, y: top }, Square { x, y: bottom }])
  }

  for y in top..=bottom {
    squares.extend([Square { x: left, y }, Square { x: right, y }])
  }

  squares
}

test "an addition is accepted just when a slow model finds it fair" (
  additions: [(Frame, Frame?); 4],
) {
  expect_model_agrees(
    plans.ring,
    additions.map(((first, second)) => first.squares() + (second else first).squares()),
  )
}

// Only a loop on the west of the gate brings a walker home facing south.
test "the slow model agrees about every pair of wings on the west of the gate" {
  inner = outline(0, each(0, 2, 3), 2, each(3, 4, 6))
  outer = outline(each(-2, 0), each(-2, 0, 2), each(0, 2), each(2, 4, 6))
  expect_model_agrees(plans.treadmill, [inner, outer, inner + outer])
}
