// Visitors wander wherever the rules let them, with no plan. When they're tired they ask the way
// home, and there always is one.
import random { Rng }
import ../rules/grid { Step, is_walk }
import ../rules/maze { Maze, is_more_than_a_gate, no_dead_ends }
import ../rules/survey { Survey }
import ./walk { Walk }

const squares_per_visitor = 18
const most_visitors = 80
const seconds_between_arrivals: F32 = 1.1

// `looks` runs from 0.0 to 1.0. `stamina` is how many steps a visitor takes before turning for
// home.
pub data Visitor { walk: Walk, pace: F32, looks: F32, stamina: Int }

// Its route is legal, and once it's tired, that route ends at the gate.
pub spec fn Visitor.is_in(self, paths: Survey) -> Bool {
  is_more_than_a_gate(paths)
    and @walk.route.last() is some(end)
    and is_walk(paths.paved, @walk.route, paths.entrance, end.square)
    and if @walk.route.size > @stamina { end.square == paths.entrance.square }
}

// Half of them make for some spot before they start to wander, or the far corners would be empty.
fn Visitor.new(maze: Maze, edit rng: Rng) -> Visitor {
  proved require is_more_than_a_gate(maze.survey)
  claim result.is_in(maze.survey)

  (pace, looks) = rng.float32_pair()
  var walk = Walk { route: [maze.survey.entrance] }
  if rng.chance(0.5) and rng.choice(maze.survey.steps_out.keys()) is some(sight) {
    walk.route = maze.way_to(sight.square)
  }

  Visitor { pace: 1.7 + pace * 1.2, looks, stamina: walk.steps() + 60 + rng.below(300), walk }
}

pub type Crowd { pub readonly visitors: List<Visitor> = [], until_arrival: F32 = 2.0 }

pub fn Crowd.new() -> Crowd { Crowd {} }

pub spec fn Crowd.is_in(self, paths: Survey) -> Bool {
  every visitor in @visitors { visitor.is_in(paths) }
}

pub fn Crowd.step(edit self, maze: Maze, seconds: F32, edit rng: Rng) {
  proved require @is_in(maze.survey)
  claim @is_in(maze.survey)

  @until_arrival -= seconds
  room = min(maze.survey.paved.size / squares_per_visitor, most_visitors)
  if @until_arrival <= 0 and @visitors.size < room {
    @until_arrival = seconds_between_arrivals
    @visitors.push(Visitor(maze, edit rng))
  }

  for edit visitor in @visitors {
    visitor.look_ahead(maze, edit rng)
    visitor.walk.advance(visitor.pace * seconds)
  }

  @visitors.retain(visitor => not visitor.walk.is_done())
}

// A visitor decides a little in advance, so that it can lean into a corner.
fn Visitor.look_ahead(edit self, maze: Maze, edit rng: Rng) {
  proved require @is_in(maze.survey)
  claim @is_in(maze.survey)

  while @walk.steps() < @stamina and @walk.steps_left() < 2 {
    invariant @is_in(maze.survey)

    proof no_dead_ends(maze, @walk.route, @walk.end().square)
    next = @walk.end().after(choose_step(maze.open_steps(@walk.end()), edit rng))
    @walk.route.push(next)
    if @walk.steps() == @stamina { @walk.route.extend(maze.way_home(next)[1..]) }
  }
}

// Mostly going straight on spreads the crowd out. With even odds, it would circle near the gate.
fn choose_step(open: [Step], edit rng: Rng) -> Step {
  if open.size == 1 { open[0] } else if rng.chance(0.7) { :straight } else { :right }
}
