import ../testing/plans { survey_of }

fn counts_in(plan: Str, direction: Direction) -> Map<Pose, Int> {
  paths = survey_of(plan)
  count_steps(paths.paved, direction, [paths.entrance])
}

test "a ring can only be walked clockwise" {
  counts = counts_in(plans.ring, :forward)
  expect counts.size == 8
  expect counts.get(Pose { square: Square { x: 1, y: 0 }, heading: :east }) == 2
  expect counts.get(Pose { square: Square { x: 0, y: 2 }, heading: :west }) == 7
}

test "a backward search counts the steps that are still to go" {
  counts = counts_in(plans.ring, :backward)
  expect counts.get(Pose { square: Square { x: 1, y: 0 }, heading: :east }) == 6
  expect counts.get(Pose { square: Square { x: 1, y: 0 }, heading: :west }) is none
}
