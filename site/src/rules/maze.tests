import ./plans

fn maze_of(plan: Str, stones: Int = 100) -> Maze {
  var maze = Maze(plans.entrance_of(plan), stones)
  maze.pave(plans.squares_of(plan))
  maze
}

expect maze_of(plans.ring).pile == 92
expect maze_of(plans.window).pile == 79
expect maze_of(plans.ring, stones: 8).pile == 0
expect maze_of(plans.ring, stones: 7) fails Refusal.too_few_stones
expect maze_of("#\n^") fails Refusal.trap(Pose { square: Square { x: 0, y: 0 }, heading: :north })

expect maze_of(plans.wrong_corner) fails Refusal.trap(Pose {
  square: Square { x: 4, y: 2 },
  heading: :east,
})

expect maze_of(plans.whirlpool) fails Refusal.trap(_)
expect maze_of(plans.out_of_reach) fails Refusal.out_of_reach(_)

test "a square that's paved twice takes one stone" {
  var maze = maze_of(plans.ring)
  maze.pave(plans.squares_of(plans.ring) + plans.squares_of(plans.ring))
  maze.deliver(10)
  expect (maze.pile, maze.delivered) == (102, 110)
}

test "an addition is a trap if it lets a walker get home, but not back to the rest" {
  plan = each(plans.treadmill, plans.one_way_wing)
  var maze = maze_of(plan)
  expect maze.pave(plans.squares_of(plan, marks: "+")) fails Refusal.trap(_)
  expect (maze.survey.paved.size, maze.pile) == (24, 76)
}

test "a loop beside the gate is accepted if a walker can leave it again" {
  var maze = maze_of(plans.two_way_wing)
  maze.pave(plans.squares_of(plans.two_way_wing, marks: "+"))
  expect (maze.survey.paved.size, maze.pile) == (33, 67)
}

// A slow model of the rules. A walker is its place and its last step, as (x, y, dx, dy).
fn wander(paved: [Square], start: (Int, Int, Int, Int)) -> List<(Int, Int, Int, Int)> {
  var seen: List<(Int, Int, Int, Int)> = [start], done = 0
  while done < seen.size {
    (x, y, dx, dy) = seen[done]
    for next in [(x + dx, y + dy, dx, dy), (x - dy, y + dx, -dy, dx)] {
      if paved.has(Square { x: next.0, y: next.1 }) and not seen.has(next) { seen.push(next) }
    }

    done += 1
  }

  seen
}

fn is_fair(paved: [Square]) -> Bool {
  walkers = wander(paved, (0, 1, 0, -1))
  paved.all(square => walkers.any(walker => walker.0 == square.x and walker.1 == square.y))
    and walkers.all(walker => wander(paved, walker).any(end => end.0 == 0 and end.1 == 1))
}

type Small = Int where 0 <= it <= 2
data Frame { left: Small, top: Small, width: Small, height: Small }

fn Frame.squares(self) -> List<Square> {
  (right, bottom) = (@left + @width + 2, @top + @height + 2)
  var squares = List<Square>()
  for x in @left..=right {
    squares.extend([Square { x, y: @top }, Square { x, y: bottom }])
  }

  for y in @top..=bottom {
    squares.extend([Square { x: @left, y }, Square { x: right, y }])
  }

  squares
}

test "an addition is accepted just when a slow model finds it fair" (
  additions: [(Frame, Frame?); 4],
) {
  var maze = maze_of(plans.ring), paved = plans.squares_of(plans.ring)
  for (first, second) in additions {
    squares = first.squares() + (second else first).squares()
    var is_accepted = true
    maze.pave(squares) catch _ { is_accepted = false }
    expect is_accepted == is_fair(paved + squares)
    if is_accepted { paved.extend(squares) }
    expect maze.survey.paved == Set.of(paved)
  }
}
