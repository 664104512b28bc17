import ../testing/plans { maze_of }

test "a lantern goes the long way round to the square behind the gate, waits, and comes home" {
  maze = maze_of(plans.ring)
  var rng = random.new(1)
  behind = Square { x: 0, y: 2 }
  expect find_detour(maze, edit rng) == behind

  var lantern = Lantern.send(maze, behind, 0, :person)
  expect (lantern.out.steps(), lantern.out.turns(), lantern.back.steps()) == (7, 3, 1)
  for _ in 0..20 { lantern.step(0.1) }
  expect lantern.out.is_done() and not lantern.is_returning()
  for _ in 0..12 { lantern.step(0.1) }
  expect lantern.is_home()
}
