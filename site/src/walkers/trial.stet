// The puzzle maker tries her own maze. She steers from the gate to a goal, in as few steps as she
// can.
import ../rules/grid { Heading, Square, Step }
import ../rules/maze { Maze }
import ../rules/reach { is_within, most_steps }
import ./walk { Walk }

const steps_per_second: F32 = 9.0

// The walk's route always ends at the goal, or at a junction where there's a choice to make.
pub type Trial {
  pub readonly walk: Walk,
  pub readonly goal: Square,
  pub readonly fewest_steps: Int,
}

pub fn Trial.new(maze: Maze, goal: Square) -> Trial {
  claim terminates

  (_, fewest_steps) = maze.survey.first_arrival(goal) else panic("the goal is on a path")
  var trial = Trial { walk: Walk { route: [maze.survey.entrance] }, goal, fewest_steps }
  trial.go_to_next_choice(maze)
  trial
}

pub fn Trial.steer(edit self, maze: Maze, step: Step) {
  claim terminates

  if @ends_at_goal() { return }
  @walk.route.push(@walk.end().after(step))
  @go_to_next_choice(maze)
}

// The step that leaves the junction this way. It's none for a left turn or a U-turn.
pub fn Trial.step_toward(self, heading: Heading) -> Step? {
  Step.all.first_where(step => @walk.end().after(step).heading == heading)
}

fn Trial.go_to_next_choice(edit self, maze: Maze) {
  require maze.survey.steps_out.has(@walk.end()) and maze.is_paved(@goal)
  claim terminates

  spec var steps_left = most_steps()
  while not @ends_at_goal() and maze.open_steps(@walk.end()) is [only] {
    // The goal is always in reach, so a step that's the only one must bring it nearer.
    invariant is_within(maze.survey.paved, @walk.end(), @goal, steps_left)
    decreases steps_left

    @walk.route.push(@walk.end().after(only))
    spec steps_left -= 1
  }
}

pub fn Trial.step(edit self, seconds: F32) { @walk.advance(seconds * steps_per_second) }

pub fn Trial.ends_at_goal(self) -> Bool { @walk.end().square == @goal }

pub fn Trial.is_solved(self) -> Bool { @ends_at_goal() and @walk.is_done() }
