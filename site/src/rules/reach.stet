// What it means that a walker can still get to a square.
import ./grid { Pose, Square, is_legal_step }

pub spec fn can_reach(paved: Set<Square>, from: Pose, goal: Square) -> Bool {
  is_within(paved, from, goal, most_steps())
}

// Any limit would do that's enough for one route home and another out. Having one gives a proof that
// a walk ends something to count down from.
pub spec fn most_steps() -> Int { 2 * Int.max_value() }

// Whether a walker can get to the goal by legal steps, and no more than this many of them.
pub spec fn is_within(paved: Set<Square>, from: Pose, goal: Square, steps: Int) -> Bool {
  if from.square == goal { return true }
  if steps <= 0 { return false }
  (ahead, right) = (from.after(:straight), from.after(:right))
  (is_legal_step(paved, from, ahead) and is_within(paved, ahead, goal, steps - 1))
    or (is_legal_step(paved, from, right) and is_within(paved, right, goal, steps - 1))
}
