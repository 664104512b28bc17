const start = Pose { square: Square { x: 3, y: 5 }, heading: :north }

expect start.after(:straight) == Pose { square: Square { x: 3, y: 4 }, heading: :north }
expect start.after(:right) == Pose { square: Square { x: 4, y: 5 }, heading: :east }
expect start.square.distance_to(Square { x: 1, y: 9 }) == 6

test "four right turns come back to the start" {
  pose = Pose { ..start, heading: each(Heading.all) }
  expect pose.after(:right).after(:right).after(:right).after(:right) == pose
}

test "before undoes after" (heading: Heading, step: Step) {
  pose = Pose { ..start, heading }
  expect pose.after(step).before(step) == pose
}
