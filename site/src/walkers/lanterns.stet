// A lantern floats from the entrance to a square by the shortest legal route, lingers there, and
// comes home by the shortest route too.
import random { Rng }
import ../rules/grid { Square, is_shortest_walk, is_walk }
import ../rules/maze { Maze }
import ../rules/survey { Survey }
import ./walk { Walk }

const steps_per_second: F32 = 8.0
pub const seconds_to_linger: F32 = 2.0

pub type Sender = person | garden

// Lanterns are numbered in the order that they're sent, which gives each its color.
pub type Lantern {
  pub readonly number: Int,
  pub readonly sender: Sender,
  pub readonly out: Walk,
  pub readonly back: Walk,
  pub readonly since_arriving: F32 = 0.0,
}
  claim every method {
    @out.route == old @out.route and @back.route == old @back.route
  }

// Unlike being the shortest, this stays true as the maze grows.
pub spec fn Lantern.is_in(self, paths: Survey) -> Bool {
  @out.route.last() is some(arrival)
    and is_walk(paths.paved, @out.route, paths.entrance, arrival.square)
    and is_walk(paths.paved, @back.route, arrival, paths.entrance.square)
}

pub fn Lantern.send(maze: Maze, goal: Square, number: Int, sender: Sender) -> Lantern {
  proved require maze.is_paved(goal)
  claim result.is_shortest_trip(maze, goal)
  claim never panics except [Survey.route_to]

  out = Walk { route: maze.way_to(goal) }
  proof survey.counts_bound_walks_out(maze.survey, out.route, goal, out.steps())
  back = Walk { route: maze.way_home(out.end()) }
  Lantern { number, sender, out, back }
}

// It comes back from where it arrived, facing as it did, so it doesn't turn round at the goal.
pub spec fn Lantern.is_shortest_trip(self, maze: Maze, goal: Square) -> Bool {
  (paved, gate) = (maze.survey.paved, maze.survey.entrance)
  is_shortest_walk(paved, @out.route, gate, goal)
    and is_shortest_walk(paved, @back.route, @out.route[@out.route.size - 1], gate.square)
}

pub fn Lantern.step(edit self, seconds: F32) {
  if @out.is_done() { @since_arriving += seconds } else { @out.advance(seconds * steps_per_second) }
  if @is_returning() { @back.advance(seconds * steps_per_second) }
}

pub fn Lantern.is_returning(self) -> Bool { @since_arriving > seconds_to_linger }

pub fn Lantern.is_home(self) -> Bool { @is_returning() and @back.is_done() }

// Of a handful of squares, this picks the one whose route is most out of proportion.
pub fn find_detour(maze: Maze, edit rng: Rng) -> Square {
  claim maze.is_paved(result)

  home = maze.survey.entrance.square
  squares = rng.sample(maze.survey.steps_out.keys(), min(maze.survey.steps_out.size, 25))
    .map(pose => pose.square)
  silliest = squares.max_by(square => {
    (_, steps) = maze.survey.first_arrival(square) else panic("every path can be reached")
    100 * steps / (square.distance_to(home) + 12)
  })

  silliest else home
}
