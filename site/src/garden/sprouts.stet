// What might grow next. A bud is a pose at the edge of the maze where a walker can't yet go
// straight on, and a sprout is a way to let it: a loop to its right, and sometimes a twin on its
// left.
//
// These are only guesses, and it's the maze that decides whether one is safe.
import random { Rng }
import ../rules/grid { Pose, Square }
import ../rules/survey { poses_on }
import ./garden { Garden }
import ./island { Island }
import ./loops { Loop, plot_ahead_right }

// No side of a loop is longer than this many plots, unless it runs along a whole side of the maze.
pub const longest_side = 4

pub type Breadth = modest | whole_side

pub data Sprout { bud: Pose, loops: List<Loop> }

pub fn find_buds(garden: Garden) -> List<Pose> {
  garden.maze.survey.steps_out.keys().filter(pose => is_bud(garden, pose))
}

fn is_bud(garden: Garden, pose: Pose) -> Bool {
  pose.square.x % 2 == 0
    and pose.square.y % 2 == 0
    and not garden.encloses(plot_ahead_right(pose))
    and not garden.maze.is_paved(pose.after(:straight).square)
}

// Everything that fits at a bud and keeps this far from the shore. The order is random, but the
// handsomer ones tend to come first.
pub fn propose(
  garden: Garden,
  ground: Island,
  bud: Pose,
  clearance: F32,
  edit rng: Rng,
  breadth: Breadth = :modest,
) -> List<Sprout> {
  twins = loops_beside(garden, ground, bud, clearance, breadth, -1)
  var raffle = List<(F64, Sprout)>()
  for first in loops_beside(garden, ground, bud, clearance, breadth, 1) {
    var choices: List<List<Loop>> = [[first]]
    for twin in twins { choices.push([first, twin]) }
    for choice in choices {
      if leaks(garden, choice) { continue }
      ticket = -(1.0 - rng.float()).ln() / appeal(choice)
      raffle.push((ticket, Sprout { bud, loops: choice }))
    }
  }

  raffle.sort_with((a, b) => a.0 < b.0)
  raffle.map(entry => entry.1)
}

// `side` is 1 for the bud's right, and -1 for its left.
fn loops_beside(
  garden: Garden,
  ground: Island,
  bud: Pose,
  clearance: F32,
  breadth: Breadth,
  side: Int,
) -> List<Loop> {
  (narrowest, widest) = match breadth {
    :modest => (1, longest_side)
    :whole_side => {
      plots = plots_along_path(garden, bud, side)
      (max(plots, 1), plots)
    }
  }

  var found = List<Loop>()
  for ahead in 1..=longest_side {
    for aside in narrowest..=widest {
      candidate = Loop.from_corner(bud, ahead, aside * side)
      if candidate.plots().any(plot => garden.encloses(plot)) { break }
      if candidate.clearance(ground) < clearance { break }
      if not candidate.is_in_bounds() { break }
      found.push(candidate)
    }
  }

  found
}

// How far the path runs to one side of a bud.
fn plots_along_path(garden: Garden, bud: Pose, side: Int) -> Int {
  right = bud.heading.right()
  var squares = 0
  while garden.maze.is_paved(bud.square.toward(right, distance: (squares + 1) * side)) {
    squares += 1
  }

  squares / 2
}

// Long thin hedges make it look like a maze, and a few courts make it look like a garden.
fn appeal(choice: [Loop]) -> F64 {
  var product = 1.0
  for it in choice {
    product *= match it.sides() {
      (1, 1) => 0.03
      (1, long) => F64(long) / 3.0
      (3, 3) => 0.5
      (2, _) => 0.12
      else => 0.06
    }
  }

  product
}

// The commonest trap can be seen at a glance, which saves a survey. It's a junction where a walker
// could carry straight on with open lawn to its right, and so go the wrong way round the outside.
fn leaks(garden: Garden, added: [Loop]) -> Bool {
  added.any(
    it => it.corners().any(corner => poses_on(corner).any(pose => leaks_at(garden, added, pose)))
  )
}

fn leaks_at(garden: Garden, added: [Loop], pose: Pose) -> Bool {
  plot = plot_ahead_right(pose)
  if added.any(it => it.covers(plot)) or garden.encloses(plot) { return false }
  arms = [pose.before(:straight), pose.after(:straight), pose.after(:right)]
  arms.all(arm => added.any(it => it.covers(arm.square)) or garden.maze.is_paved(arm.square))
}
