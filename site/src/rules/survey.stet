// A survey of some paths: where a walker can get to from the entrance, where it can get home from,
// and the shortest ways to do both. Home is the entrance's square, whichever way the walker faces.
import ./grid { Heading, Pose, Square, Step, is_legal_step, is_walk }
import ./search { count_steps, is_complete }

pub type Survey {
  pub readonly paved: Set<Square>,
  pub readonly entrance: Pose,
  pub readonly steps_out: Map<Pose, Int>,
  pub readonly steps_home: Map<Pose, Int>,
}
  claim @paved.has(@entrance.square)
  claim is_complete(@paved, @steps_out, :forward, [@entrance])
  claim is_complete(@paved, @steps_home, :backward, poses_on(@entrance.square))

pub fn poses_on(square: Square) -> [Pose; 4] {
  [
    Pose { square, heading: :north },
    Pose { square, heading: :east },
    Pose { square, heading: :south },
    Pose { square, heading: :west },
  ]
}

pub fn Survey.new(take paved: Set<Square>, entrance: Pose) -> Survey {
  proved require paved.has(entrance.square)
  claim identical(result.paved, paved) and result.entrance == entrance

  steps_out = count_steps(paved, :forward, [entrance])
  steps_home = count_steps(paved, :backward, poses_on(entrance.square))
  Survey { paved, entrance, steps_out, steps_home }
}

// The pose in which a walker gets to a square soonest, and how many steps that takes.
pub fn Survey.first_arrival(self, square: Square) -> (Pose, Int)? {
  claim if result is some((pose, steps)) { pose.square == square and @steps_out.get(pose) == steps }
  claim every pose, steps in @steps_out {
    if pose.square == square { result is some((_, fewest)) and fewest <= steps }
  }

  var first: (Pose, Int)? = none
  for pose in poses_on(square) {
    steps = @steps_out.get(pose) else continue
    if first is some((_, fewest)) and fewest <= steps { continue }
    first = (pose, steps)
  }

  first
}

pub fn Survey.route_to(self, square: Square) -> List<Pose>? {
  claim (result is none) == (@first_arrival(square) is none)
  claim if result is some(route) { is_walk(@paved, route, @entrance, square) }
  claim if @first_arrival(square) is some((_, count)) { result?.size == count + 1 }

  // If any walk gets there, then this finds one that's no longer.
  claim every walk: List<Pose> {
    if is_walk(@paved, walk, @entrance, square) {
      result is some(route) and route.size <= walk.size
    }
  }

  prove every walk: List<Pose> {
    if is_walk(@paved, walk, @entrance, square) {
      @steps_out.get(walk[walk.size - 1]) is some(count) and count < walk.size
    }
  } by {
    counts_bound_walks_out(self, walk, square, walk.size - 1)
  }

  (end, steps) = try @first_arrival(square)
  var route = List.filled(steps + 1, end)
  for i in reverse 0..steps {
    invariant route.size == steps + 1 and route[steps] == end
    invariant @steps_out.get(route[i]) == i
    invariant every k in i + 1..route.size { is_legal_step(@paved, route[k - 1], route[k]) }

    route[i] = @pose_before(route[i + 1], i + 1)
  }

  route
}

fn Survey.pose_before(self, pose: Pose, steps: Int) -> Pose {
  proved require steps > 0 and @steps_out.get(pose) == steps
  claim is_legal_step(@paved, result, pose) and @steps_out.get(result) == steps - 1

  behind = pose.before(:straight)
  if @steps_out.get(behind) == steps - 1 { behind } else { pose.before(:right) }
}

pub fn Survey.route_home(self, start: Pose) -> List<Pose>? {
  claim (result is not none) == @steps_home.has(start)
  claim if result is some(route) { is_walk(@paved, route, start, @entrance.square) }

  // If any walk gets home from this square of path, then this finds one that's no longer.
  claim every walk: List<Pose> {
    if @paved.has(start.square) and is_walk(@paved, walk, start, @entrance.square) {
      result is some(route) and route.size <= walk.size
    }
  }

  prove every walk: List<Pose> {
    if @paved.has(start.square) and is_walk(@paved, walk, start, @entrance.square) {
      @steps_home.get(start) is some(count) and count < walk.size
    }
  } by {
    counts_bound_walks_home(self, walk, start, 0)
  }

  steps = try @steps_home.get(start)
  var route: List<Pose> = [start]
  for i in 0..steps {
    invariant route.size == i + 1 and route[0] == start
    invariant @steps_home.get(route[i]) == steps - i
    invariant every k in 1..route.size { is_legal_step(@paved, route[k - 1], route[k]) }

    route.push(@pose_after(route[i], steps - i))
  }

  route
}

fn Survey.pose_after(self, pose: Pose, steps: Int) -> Pose {
  proved require steps > 0 and @steps_home.get(pose) == steps
  claim is_legal_step(@paved, pose, result) and @steps_home.get(result) == steps - 1

  ahead = pose.after(:straight)
  if @steps_home.get(ahead) == steps - 1 { ahead } else { pose.after(:right) }
}

// Wherever a walk from the entrance has got to, the survey got there in no more steps.
pub proof fn counts_bound_walks_out(survey: Survey, walk: [Pose], end: Square, i: Int) {
  require is_walk(survey.paved, walk, survey.entrance, end) and 0 <= i < walk.size
  claim survey.steps_out.get(walk[i]) is some(count) and count <= i

  if i > 0 {
    counts_bound_walks_out(survey, walk, end, i - 1)
    grid.steps_match_the_law(survey.paved, walk[i - 1], walk[i])
  }
}

// From anywhere on a walk home, the survey gets home in no more steps than that walk has left.
proof fn counts_bound_walks_home(survey: Survey, walk: [Pose], start: Pose, i: Int) {
  require survey.paved.has(start.square) and 0 <= i < walk.size
  require is_walk(survey.paved, walk, start, survey.entrance.square)
  claim survey.steps_home.get(walk[i]) is some(count) and count < walk.size - i
  decreases walk.size - i

  if i + 1 < walk.size {
    counts_bound_walks_home(survey, walk, start, i + 1)
    prove walk[i] == walk[i + 1].before(:straight) or walk[i] == walk[i + 1].before(:right)
  }
}
