// Whether a walker can still get to a square, and a check that it can get to them all.
import ./grid { Pose, Square, is_legal_step }
import ./search { count_steps, is_complete }
import ./survey { Survey, poses_on }

pub spec fn can_reach(paved: Set<Square>, from: Pose, goal: Square) -> Bool {
  is_within(paved, from, goal, most_steps())
}

// Any limit would do that's enough for one route home and another out. Having one gives a proof
// that a walk ends something to count down from.
pub spec fn most_steps() -> Int { 2 * Int.max_value() }

// Whether a walker can get to the goal by legal steps, and no more than this many of them.
pub spec fn is_within(paved: Set<Square>, from: Pose, goal: Square, steps: Int) -> Bool {
  if from.square == goal { return true }
  if steps <= 0 { return false }
  (ahead, right) = (from.after(:straight), from.after(:right))
  (is_legal_step(paved, from, ahead) and is_within(paved, ahead, goal, steps - 1))
    or (is_legal_step(paved, from, right) and is_within(paved, right, goal, steps - 1))
}

// Of the poses in which a walker can come home, this finds one that's cut off from some path.
pub fn find_cut_off(paths: Survey) -> Pose? {
  claim if result is none { is_all_in_reach_of_home(paths) }
  claim if result is some(found) {
    paths.steps_out.has(found) and is_cut_off(paths.paved, found)
  }

  for pose in poses_on(paths.entrance.square) {
    if paths.steps_out.has(pose) and not reaches_every_path(paths, pose) { return pose }
  }

  none
}

pub spec fn is_cut_off(paved: Set<Square>, from: Pose) -> Bool {
  any goal in paved { not can_reach(paved, from, goal) }
}

pub spec fn is_all_in_reach_of_home(paths: Survey) -> Bool {
  every pose in poses_on(paths.entrance.square) {
    if paths.steps_out.has(pose) {
      every goal in paths.paved { is_within(paths.paved, pose, goal, Int.max_value()) }
    }
  }
}

fn reaches_every_path(paths: Survey, from: Pose) -> Bool {
  proved require paths.paved.has(from.square)
  claim if result {
    every goal in paths.paved { is_within(paths.paved, from, goal, Int.max_value()) }
  } else {
    is_cut_off(paths.paved, from)
  }

  if from == paths.entrance { return covers(paths.paved, paths.steps_out, from) }
  covers(paths.paved, count_steps(paths.paved, :forward, [from]), from)
}

fn covers(paved: Set<Square>, counts: Map<Pose, Int>, start: Pose) -> Bool {
  proved require is_complete(paved, counts, :forward, [start])
  claim if result {
    every goal in paved { is_within(paved, start, goal, Int.max_value()) }
  } else {
    is_cut_off(paved, start)
  }

  prove every goal in paved {
    if can_reach(paved, start, goal) { is_found(counts, goal) }
  } by {
    search_misses_nothing(paved, counts, start, start, goal, most_steps())
  }

  prove every pose, count in counts { is_within(paved, start, pose.square, Int.max_value()) } by {
    search_leads_there(paved, counts, start, pose, count, pose.square, Int.max_value())
  }

  paved.all(square => poses_on(square).any(pose => counts.has(pose)))
}

spec fn is_found(counts: Map<Pose, Int>, square: Square) -> Bool {
  any pose in poses_on(square) { counts.has(pose) }
}

// Wherever a walker can go from a pose that a search found, the search went too.
proof fn search_misses_nothing(
  paved: Set<Square>,
  counts: Map<Pose, Int>,
  start: Pose,
  pose: Pose,
  goal: Square,
  steps: Int,
) {
  require is_complete(paved, counts, :forward, [start])
  claim if counts.has(pose) and is_within(paved, pose, goal, steps) { is_found(counts, goal) }
  decreases steps

  if steps > 0 {
    search_misses_nothing(paved, counts, start, pose.after(:straight), goal, steps - 1)
    search_misses_nothing(paved, counts, start, pose.after(:right), goal, steps - 1)
  }
}

// From where a search started, a walker can go to any pose that it found, and on from there.
proof fn search_leads_there(
  paved: Set<Square>,
  counts: Map<Pose, Int>,
  start: Pose,
  pose: Pose,
  count: Int,
  goal: Square,
  steps: Int,
) {
  require is_complete(paved, counts, :forward, [start]) and counts.get(pose) == count
  require is_within(paved, pose, goal, steps - count) and count <= steps
  claim is_within(paved, start, goal, steps)
  decreases count

  if count > 0 {
    behind = pose.before(:straight)
    parent = if counts.get(behind) == count - 1 { behind } else { pose.before(:right) }
    search_leads_there(paved, counts, start, parent, count - 1, goal, steps)
  }
}

// A walker can go home first, and from there to the goal.
pub proof fn home_leads_there(paths: Survey, from: Pose, count: Int, goal: Square, steps: Int) {
  require is_all_in_reach_of_home(paths) and paths.paved.has(goal)
  require paths.steps_out.has(from) and paths.steps_home.get(from) == count
  require steps >= count + Int.max_value()
  claim is_within(paths.paved, from, goal, steps)
  decreases count

  if count > 0 {
    ahead = from.after(:straight)
    next = if paths.steps_home.get(ahead) == count - 1 { ahead } else { from.after(:right) }
    home_leads_there(paths, next, count - 1, goal, steps - 1)
  } else {
    more_steps_do(paths.paved, from, goal, Int.max_value(), steps)
  }
}

proof fn more_steps_do(paved: Set<Square>, from: Pose, goal: Square, steps: Int, more: Int) {
  require steps <= more
  claim if is_within(paved, from, goal, steps) { is_within(paved, from, goal, more) }
  decreases steps

  if steps > 0 {
    more_steps_do(paved, from.after(:straight), goal, steps - 1, more - 1)
    more_steps_do(paved, from.after(:right), goal, steps - 1, more - 1)
  }
}
