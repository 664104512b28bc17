import ../testing/plans { survey_of }

// The way that each step of a route goes, by its first letter.
fn compass(route: List<Pose>?) -> Text {
  poses = route else return "no route"
  poses[1..].map(pose => Text(pose.heading.name.first_bytes(1))).join("")
}

test "the square behind the entrance is the farthest one on a ring" {
  expect compass(survey_of(plans.ring).route_to(Square { x: 0, y: 2 })) == "neessww"
}

test "the entrance is no steps away, and a hedge has no route" {
  survey = survey_of(plans.ring)
  expect survey.route_to(survey.entrance.square) == [survey.entrance]
  expect survey.route_home(survey.entrance) == [survey.entrance]
  expect survey.route_to(Square { x: 1, y: 1 }) is none
}

test "the way home depends on which way the walker faces" {
  (survey, square) = (survey_of(plans.window), Square { x: 2, y: 2 })
  expect compass(survey.route_home(Pose { square, heading: :south })) == "sswwn"
  expect compass(survey.route_home(Pose { square, heading: :west })) == "wwnneesssswwn"
}

test "there's no way home from inside a whirlpool" {
  inside = Pose { square: Square { x: 4, y: 1 }, heading: :south }
  expect compass(survey_of(plans.whirlpool).route_to(inside.square)) == "neeees"
  expect survey_of(plans.whirlpool).route_home(inside) is none
}
