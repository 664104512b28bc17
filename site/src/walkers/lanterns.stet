// A lantern floats from the entrance to a square by the shortest legal route, lingers there, and
// comes home by the shortest route too.
import random { Rng }
import ../rules/grid { Square }
import ../rules/maze { Maze }
import ./walk { Walk }

const steps_per_second: F32 = 8.0
pub const seconds_to_linger: F32 = 2.0

// Lanterns are numbered in the order that they're sent, which gives each its color.
pub data Lantern { number: Int, out: Walk, back: Walk, since_arriving: F32 = 0.0 }

// The goal has to be a square of path.
pub fn Lantern.send(maze: Maze, goal: Square, number: Int) -> Lantern {
  out = Walk { route: maze.way_to(goal) }
  back = Walk { route: maze.way_home(out.end()) }
  Lantern { number, out, back }
}

pub fn Lantern.step(edit self, seconds: F32) {
  if @out.is_done() { @since_arriving += seconds } else { @out.advance(seconds * steps_per_second) }
  if @is_returning() { @back.advance(seconds * steps_per_second) }
}

pub fn Lantern.is_returning(self) -> Bool { @since_arriving > seconds_to_linger }

pub fn Lantern.is_home(self) -> Bool { @is_returning() and @back.is_done() }

// Of a handful of squares, this picks the one whose route is most out of proportion.
pub fn find_detour(maze: Maze, edit rng: Rng) -> Square {
  home = maze.survey.entrance.square
  squares = rng.sample(maze.survey.steps_out.keys(), min(maze.survey.steps_out.size, 25))
    .map(pose => pose.square)
  silliest = squares.max_by(square => {
    (_, steps) = maze.survey.first_arrival(square) else panic("every path can be reached")
    100 * steps / (square.distance_to(home) + 12)
  })

  silliest else home
}
