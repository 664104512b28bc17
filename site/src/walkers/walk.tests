import ../rules/grid { Square }

fn round_a_corner() -> Walk {
  start = Pose { square: Square { x: 0, y: 1 }, heading: :north }
  Walk { route: [start, start.after(:straight), start.after(:straight).after(:right)] }
}

test "a walker keeps to the right, and stops at the end" {
  var walk = round_a_corner()
  expect (walk.steps(), walk.turns()) == (2, 1)
  expect walk.place() == vec2(lane, 1) and not walk.is_done()
  walk.advance(5)
  expect walk.place() == vec2(1, lane) and walk.is_done()
}

test "the curve has no jumps" {
  (walk, along) = (round_a_corner(), F32(each(0..40)) * 0.05)
  expect (walk.place_at(along + 0.05) - walk.place_at(along)).length() < 0.06
}
