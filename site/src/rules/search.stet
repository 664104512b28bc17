// A breadth-first search over poses, which counts the steps between each one and a goal.
import ./grid { Pose, Square, Step }

// A search follows walkers away from where they start, or traces them back from where they end.
pub type Direction = forward | backward

pub fn Direction.follow(self, pose: Pose, step: Step) -> Pose {
  if self == :forward { pose.after(step) } else { pose.before(step) }
}

pub fn Direction.retrace(self, pose: Pose, step: Step) -> Pose {
  if self == :forward { pose.before(step) } else { pose.after(step) }
}

// The search has followed this step, if it lands on a path, and missed no short cut along it.
pub spec fn is_followed(
  paved: Set<Square>,
  counts: Map<Pose, Int>,
  next: Pose,
  count: Int,
) -> Bool {
  if paved.has(next.square) { counts.get(next) is some(found) and found <= count + 1 }
}

pub spec fn is_explored(
  paved: Set<Square>,
  counts: Map<Pose, Int>,
  direction: Direction,
  pose: Pose,
  count: Int,
) -> Bool {
  is_followed(paved, counts, direction.follow(pose, :straight), count)
    and is_followed(paved, counts, direction.follow(pose, :right), count)
}

// The search came here from a pose whose count is one less.
pub spec fn has_parent(
  counts: Map<Pose, Int>,
  direction: Direction,
  pose: Pose,
  count: Int,
) -> Bool {
  counts.get(direction.retrace(pose, :straight)) == count - 1
    or counts.get(direction.retrace(pose, :right)) == count - 1
}

// Together these say that `counts` has exactly the poses that the search can get to, and the fewest
// steps to each.
pub spec fn is_complete(
  paved: Set<Square>,
  counts: Map<Pose, Int>,
  direction: Direction,
  starts: [Pose],
) -> Bool {
  (every start in starts { counts.get(start) == 0 }) and every pose, count in counts {
    count >= 0
      and paved.has(pose.square)
      and is_explored(paved, counts, direction, pose, count)
      and if count == 0 { starts.has(pose) } else { has_parent(counts, direction, pose, count) }
  }
}

pub fn count_steps(paved: Set<Square>, direction: Direction, starts: [Pose]) -> Map<Pose, Int> {
  proved require every start in starts { paved.has(start.square) }
  claim is_complete(paved, result, direction, starts)

  var counts = Map<Pose, Int>(), frontier: List<Pose> = starts, depth = 0
  for at, start in starts {
    invariant every pose in starts[..at] { counts.get(pose) == 0 }
    invariant every pose, count in counts { count == 0 and starts.has(pose) }

    counts[start] = 0
  }

  while not frontier.is_empty() {
    invariant depth >= 0
    invariant every start in starts { counts.get(start) == 0 }
    invariant every pose in frontier { counts.get(pose) == depth }
    invariant every pose, count in counts { 0 <= count <= depth and paved.has(pose.square) }
    invariant every pose, count in counts {
      if count == depth {
        frontier.has(pose)
      } else {
        is_explored(paved, counts, direction, pose, count)
      }
    }

    invariant every pose, count in counts {
      if count == 0 { starts.has(pose) } else { has_parent(counts, direction, pose, count) }
    }

    frontier = widen(paved, edit counts, direction, frontier, depth + 1)
    depth += 1
  }

  counts
}

// Gives the count `depth` to each new pose that's one step from the frontier, and returns them.
fn widen(
  paved: Set<Square>,
  edit counts: Map<Pose, Int>,
  direction: Direction,
  frontier: [Pose],
  depth: Int,
) -> List<Pose> {
  proved require every pose in frontier { counts.get(pose) == depth - 1 }
  proved require every _, count in counts { count <= depth }
  claim every pose, count in old counts { counts.get(pose) == count }
  claim every pose in result { counts.get(pose) == depth }
  claim every pose in frontier { is_explored(paved, counts, direction, pose, depth - 1) }
  claim every pose, count in counts {
    (old counts).get(pose) == count
      or (count == depth
        and result.has(pose)
        and paved.has(pose.square)
        and has_parent(counts, direction, pose, count))
  }

  var found = List<Pose>()
  for at, from in frontier {
    invariant every pose, count in old counts { counts.get(pose) == count }
    invariant every pose in found { counts.get(pose) == depth }
    invariant every pose in frontier[..at] {
      is_explored(paved, counts, direction, pose, depth - 1)
    }

    invariant every pose, count in counts {
      (old counts).get(pose) == count
        or (count == depth
          and found.has(pose)
          and paved.has(pose.square)
          and has_parent(counts, direction, pose, count))
    }

    visit(paved, edit counts, edit found, direction.follow(from, :straight), depth)
    visit(paved, edit counts, edit found, direction.follow(from, :right), depth)
  }

  found
}

fn visit(
  paved: Set<Square>,
  edit counts: Map<Pose, Int>,
  edit found: List<Pose>,
  pose: Pose,
  depth: Int,
) {
  if paved.has(pose.square) and not counts.has(pose) {
    counts[pose] = depth
    found.push(pose)
  }
}
