// Counts the shortest routes from the entrance. Each fork that closes again can double them, so a
// large maze may have more than an Int could hold.
import big { Nat }
import ./grid { Pose, Square, Step, is_walk }
import ./survey { Survey, poses_on }

// A route of any length, which a List in a claim isn't.
pub spec data Route { poses: List<Pose> }

pub spec fn is_way(paths: Survey, route: [Pose], goal: Square, steps: Int) -> Bool {
  is_walk(paths.paved, route, paths.entrance, goal) and route.size == steps + 1
}

// No two different walks get to the goal in so many steps.
pub spec fn has_no_rivals(paths: Survey, goal: Square, steps: Int) -> Bool {
  every one: Route {
    every other: Route {
      if is_way(paths, one.poses, goal, steps) and is_way(paths, other.poses, goal, steps) {
        one.poses == other.poses
      }
    }
  }
}

// How many shortest routes end in a pose after so many steps.
pub spec fn routes_to(paths: Survey, pose: Pose, steps: Int) -> Int {
  claim result >= 0 and (result > 0) == (paths.steps_out.get(pose) == steps)
  decreases steps

  if paths.steps_out.get(pose) != steps { return 0 }
  if steps <= 0 { return 1 }
  routes_to(paths, pose.before(:straight), steps - 1)
    + routes_to(paths, pose.before(:right), steps - 1)
}

pub spec fn is_counted(paths: Survey, counts: Map<Pose, Nat>) -> Bool {
  every pose, count in counts {
    paths.steps_out.get(pose) is some(steps) and count.value() == routes_to(paths, pose, steps)
  }
}

pub fn count_routes(paths: Survey) -> Map<Pose, Nat> {
  claim is_counted(paths, result)

  // A survey lists the nearest poses first, so each comes after those that lead to it.
  var counts = Map<Pose, Nat>()
  for pose, steps in paths.steps_out {
    invariant is_counted(paths, counts)

    counts[pose] = if steps == 0 {
      Nat.from_u64(1)
    } else {
      arriving(paths, counts, pose.before(:straight), steps - 1)
        .add(arriving(paths, counts, pose.before(:right), steps - 1))
    }
  }

  counts
}

fn arriving(paths: Survey, counts: Map<Pose, Nat>, pose: Pose, steps: Int) -> Nat {
  proved require is_counted(paths, counts)
  claim result.value() == routes_to(paths, pose, steps)

  if paths.steps_out.get(pose) != steps { return Nat.zero() }
  counts.get(pose) else panic("it has been counted")
}

// How many steps the shortest way to a square takes, and how many ways are that short.
pub data Distance { steps: Int, ways: Nat }

pub fn Distance.has_one_way(self) -> Bool {
  claim result == (@ways.value() == 1)

  @ways.to_u64() == 1
}

pub spec fn Distance.is_to(self, paths: Survey, goal: Square) -> Bool {
  paths.first_arrival(goal) is some((_, steps))
    and @steps == steps
    and @ways.value() == ways_to(paths, goal, steps)
}

pub spec fn ways_to(paths: Survey, square: Square, steps: Int) -> Int {
  routes_to(paths, Pose { square, heading: :north }, steps)
    + routes_to(paths, Pose { square, heading: :east }, steps)
    + routes_to(paths, Pose { square, heading: :south }, steps)
    + routes_to(paths, Pose { square, heading: :west }, steps)
}

pub fn distance_to(paths: Survey, counts: Map<Pose, Nat>, goal: Square) -> Distance {
  proved require is_counted(paths, counts) and paths.first_arrival(goal) is not none
  claim result.is_to(paths, goal)

  (_, steps) = paths.first_arrival(goal) else panic("it can be reached")
  var ways = Nat.zero()
  for pose in poses_on(goal) { ways = ways.add(arriving(paths, counts, pose, steps)) }
  Distance { steps, ways }
}

// The count is one just when no other way is as short.
pub proof fn one_way_is_the_only_way(distance: Distance, paths: Survey, goal: Square) {
  require distance.is_to(paths, goal)
  claim distance.ways.value() >= 1
  claim (distance.ways.value() == 1) == has_no_rivals(paths, goal, distance.steps)

  if distance.ways.value() == 1 {
    prove every one: Route {
      every other: Route {
        if is_way(paths, one.poses, goal, distance.steps)
            and is_way(paths, other.poses, goal, distance.steps) {
          one.poses == other.poses
        }
      }
    } by {
      ways_are_the_same(paths, one.poses, other.poses, goal, distance.steps)
    }
  } else {
    there_are_rivals(paths, goal, distance.steps)
  }
}

proof fn ways_are_the_same(paths: Survey, one: [Pose], other: [Pose], goal: Square, steps: Int) {
  require is_way(paths, one, goal, steps) and is_way(paths, other, goal, steps)
  require paths.first_arrival(goal) is some((_, fewest)) and fewest == steps
  require ways_to(paths, goal, steps) == 1
  claim one == other

  survey.counts_bound_walks_out(paths, one, goal, steps)
  survey.counts_bound_walks_out(paths, other, goal, steps)
  walks_agree(paths, one, other, goal, steps)
}

// Two walks that meet in a pose that has one route have come the same way.
proof fn walks_agree(paths: Survey, one: [Pose], other: [Pose], goal: Square, i: Int) {
  require is_walk(paths.paved, one, paths.entrance, goal) and 0 <= i < one.size
  require is_walk(paths.paved, other, paths.entrance, goal) and i < other.size
  require one[i] == other[i] and routes_to(paths, one[i], i) == 1
  claim every k in 0..=i { one[k] == other[k] }
  decreases i

  if i > 0 {
    came_by_a_shortest_route(paths, one, goal, i)
    came_by_a_shortest_route(paths, other, goal, i)
    walks_agree(paths, one, other, goal, i - 1)
  }
}

proof fn came_by_a_shortest_route(paths: Survey, walk: [Pose], goal: Square, i: Int) {
  require is_walk(paths.paved, walk, paths.entrance, goal) and 0 < i < walk.size
  require paths.steps_out.get(walk[i]) == i
  claim walk[i - 1] == walk[i].before(:straight) or walk[i - 1] == walk[i].before(:right)
  claim routes_to(paths, walk[i - 1], i - 1) >= 1

  survey.counts_bound_walks_out(paths, walk, goal, i - 1)
  grid.steps_match_the_law(paths.paved, walk[i - 1], walk[i])
}

// A shortest route to a pose, traced backward. Wherever there's a choice, it came by this step.
spec fn traced(paths: Survey, pose: Pose, steps: Int, favorite: Step) -> [Pose] {
  decreases steps

  if steps <= 0 { return [pose] }
  traced(paths, parent(paths, pose, steps, favorite), steps - 1, favorite) + [pose]
}

spec fn parent(paths: Survey, pose: Pose, steps: Int, favorite: Step) -> Pose {
  if paths.steps_out.get(pose.before(favorite)) == steps - 1 { return pose.before(favorite) }
  pose.before(if favorite == :right { :straight } else { :right })
}

proof fn tracing_finds_a_way(paths: Survey, pose: Pose, steps: Int, favorite: Step) {
  require paths.steps_out.get(pose) == steps

  spec route = traced(paths, pose, steps, favorite)
  claim is_way(paths, route, pose.square, steps) and route[steps] == pose

  decreases steps

  if steps > 0 {
    from = parent(paths, pose, steps, favorite)
    tracing_finds_a_way(paths, from, steps - 1, favorite)
  }
}

proof fn tracings_differ(paths: Survey, pose: Pose, steps: Int) {
  require routes_to(paths, pose, steps) > 1
  claim traced(paths, pose, steps, :straight) != traced(paths, pose, steps, :right)
  decreases steps

  (one, other) = (parent(paths, pose, steps, :straight), parent(paths, pose, steps, :right))
  if one == other { tracings_differ(paths, one, steps - 1) }
}

// Two ways either arrive facing differently, or have come together before the end.
proof fn there_are_rivals(paths: Survey, goal: Square, steps: Int) {
  require ways_to(paths, goal, steps) > 1
  claim not has_no_rivals(paths, goal, steps)

  poses = poses_on(goal)
  first = poses.first_where(it => paths.steps_out.get(it) == steps) else poses[0]
  last = poses.last_where(it => paths.steps_out.get(it) == steps) else poses[0]
  tracing_finds_a_way(paths, first, steps, :straight)
  tracing_finds_a_way(paths, last, steps, :right)
  if first == last { tracings_differ(paths, first, steps) }
}
