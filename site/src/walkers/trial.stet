// The puzzle maker tries her own maze. She steers from the gate to a goal, in as few steps as she
// can.
import ../rules/grid { Heading, Pose, Square, Step, is_legal_step, is_walk }
import ../rules/maze { Maze, every_walker_can_reach_every_path }
import ../rules/reach { is_within, most_steps }
import ../rules/survey { Survey }
import ./walk { Walk }

const steps_per_second: F32 = 9.0

pub type Trial {
  pub readonly walk: Walk,
  pub readonly goal: Square,
  pub readonly fewest_steps: Int,
}
  claim @walk.route.size > 0
  claim every method { @goal == old @goal and @fewest_steps == old @fewest_steps }

// A trial doesn't hold its maze, so whoever does has to prove that this stays true. The walk is
// legal, and ends at the goal or at a junction where both ways are open.
pub spec fn Trial.is_in(self, paths: Survey) -> Bool {
  end = @walk.route[@walk.route.size - 1]
  is_walk(paths.paved, @walk.route, paths.entrance, end.square)
    and (end.square == @goal or is_junction(paths.paved, end))
    and paths.first_arrival(@goal) is some((_, steps))
    and steps == @fewest_steps
}

spec fn is_junction(paved: Set<Square>, pose: Pose) -> Bool {
  is_legal_step(paved, pose, pose.after(:straight))
    and is_legal_step(paved, pose, pose.after(:right))
}

// From its pose at `first` on, a route passes neither the goal nor a choice.
spec fn skips_nothing(paved: Set<Square>, route: [Pose], first: Size, goal: Square) -> Bool {
  every i in first..route.size - 1 { route[i].square != goal and not is_junction(paved, route[i]) }
}

pub spec fn Trial.has_made_no_choice(self, paths: Survey) -> Bool {
  skips_nothing(paths.paved, @walk.route, 0, @goal)
}

pub fn Trial.new(maze: Maze, goal: Square) -> Trial {
  proved require maze.is_paved(goal)
  claim result.is_in(maze.survey) and result.goal == goal
  claim result.has_made_no_choice(maze.survey)
  claim never panics
  claim terminates

  (_, fewest_steps) = maze.survey.first_arrival(goal) else panic("the goal is on a path")
  var trial = Trial { walk: Walk { route: [maze.survey.entrance] }, goal, fewest_steps }
  trial.go_to_next_choice(maze)
  trial
}

pub fn Trial.steer(edit self, maze: Maze, step: Step) {
  proved require @is_in(maze.survey)
  claim @is_in(maze.survey) and @follows_choice(old self, step, maze.survey)
  claim never panics
  claim terminates

  if @ends_at_goal() { return }
  @walk.route.push(@walk.end().after(step))
  @go_to_next_choice(maze)
}

// The walk has gone on by the step that was chosen, unless it was over already.
pub spec fn Trial.follows_choice(self, earlier: Trial, step: Step, paths: Survey) -> Bool {
  if earlier.ends_at_goal() { return identical(self, earlier) }
  before = earlier.walk.route
  @goal == earlier.goal
    and @walk.route.starts_with(before + [before[before.size - 1].after(step)])
    and skips_nothing(paths.paved, @walk.route, before.size, @goal)
}

// The step that leaves the junction this way. It's none for a left turn or a U-turn.
pub fn Trial.step_toward(self, heading: Heading) -> Step? {
  spec facing = @walk.end().heading
  claim (result == :straight) == (heading == facing)
  claim (result == :right) == (heading.dx == -facing.dy and heading.dy == facing.dx)

  Step.all.first_where(step => @walk.end().after(step).heading == heading)
}

fn Trial.go_to_next_choice(edit self, maze: Maze) {
  proved require is_walk(maze.survey.paved, @walk.route, maze.survey.entrance, @walk.end().square)
  proved require maze.is_paved(@goal)
  claim is_walk(maze.survey.paved, @walk.route, maze.survey.entrance, @walk.end().square)
  claim @ends_at_goal() or is_junction(maze.survey.paved, @walk.end())
  claim @walk.route.starts_with(old @walk.route)
  claim skips_nothing(maze.survey.paved, @walk.route, old @walk.route.size - 1, @goal)
  claim never panics
  claim terminates

  proof every_walker_can_reach_every_path(maze, @walk.route, @walk.end().square)
  spec var steps_left = most_steps()
  while not @ends_at_goal() and maze.open_steps(@walk.end()) is [only] {
    invariant is_walk(maze.survey.paved, @walk.route, maze.survey.entrance, @walk.end().square)
    invariant @walk.route.starts_with(old @walk.route)
    invariant skips_nothing(maze.survey.paved, @walk.route, old @walk.route.size - 1, @goal)

    // The goal is always in reach, so a step that's the only one must bring it nearer.
    invariant is_within(maze.survey.paved, @walk.end(), @goal, steps_left)
    decreases steps_left

    @walk.route.push(@walk.end().after(only))
    spec steps_left -= 1
  }
}

pub fn Trial.step(edit self, seconds: F32) {
  claim @walk.route == old @walk.route

  @walk.advance(seconds * steps_per_second)
}

pub fn Trial.ends_at_goal(self) -> Bool { @walk.end().square == @goal }

pub fn Trial.is_solved(self) -> Bool { @ends_at_goal() and @walk.is_done() }

// No walk gets to the goal in under `fewest_steps`, and a lantern's takes just that many.
pub proof fn fewest_steps_is_right(trial: Trial, maze: Maze) {
  require trial.is_in(maze.survey)
  claim every walk: List<Pose> {
    if is_walk(maze.survey.paved, walk, maze.survey.entrance, trial.goal) {
      walk.size - 1 >= trial.fewest_steps
    }
  } by {
    survey.counts_bound_walks_out(maze.survey, walk, trial.goal, walk.size - 1)
  }

  claim if maze.way_to(trial.goal) returns route { route.size - 1 == trial.fewest_steps }
}
