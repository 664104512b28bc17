// The maze and its pile of stones. Other modules can't write a Maze's fields, so whatever they
// propose, they can't break its rules.
import ./grid { Pose, Square, Step, is_shortest_walk, is_walk }
import ./reach { can_reach, find_cut_off }
import ./survey { Survey }

// A trap is a pose that a walker could get to, and then couldn't get home from, or to some other
// square of path. A path that nobody could get to would be no danger, but it would waste stones,
// and no lantern could be sent there.
pub type Refusal = too_few_stones | trap(Pose) | out_of_reach(Square)

pub type Maze { pub readonly survey: Survey, pub readonly pile: Int, pub readonly delivered: Int }
  // Every square of path has used one stone, and the rest are in the pile.
  claim @pile >= 0 and @pile + @survey.paved.size == @delivered
  claim is_sound(@survey)
  claim every method { @has_grown_from(old self) }

// Finished paths are never removed, and home never moves.
pub spec fn Maze.has_grown_from(self, earlier: Maze) -> Bool {
  @survey.entrance == earlier.survey.entrance
    and every square in earlier.survey.paved { @survey.paved.has(square) }
}

spec fn is_sound(paths: Survey) -> Bool {
  lets_everyone_home(paths) and is_all_in_reach(paths) and cuts_nobody_off(paths)
}

spec fn lets_everyone_home(paths: Survey) -> Bool {
  every pose, _ in paths.steps_out { paths.steps_home.has(pose) }
}

spec fn is_all_in_reach(paths: Survey) -> Bool {
  every square in paths.paved { paths.first_arrival(square) is not none }
}

// Wherever a walker has got to, and whichever way it faces, it can still get to every square of
// path.
spec fn cuts_nobody_off(paths: Survey) -> Bool {
  every pose, _ in paths.steps_out {
    every square in paths.paved { can_reach(paths.paved, pose, square) }
  }
}

// The first of the stones goes under the entrance.
pub fn Maze.new(entrance: Pose, stones: Int) -> Maze {
  require stones >= 1
  claim result.survey.entrance == entrance and result.delivered == stones

  var paved = Set<Square>()
  paved.add(entrance.square)
  Maze { survey: Survey(paved, entrance), pile: stones - 1, delivered: stones }
}

pub fn Maze.is_paved(self, square: Square) -> Bool { @survey.paved.has(square) }

pub fn Maze.open_steps(self, from: Pose) -> List<Step> {
  Step.all.filter(step => @is_paved(from.after(step).square))
}

// The shortest way from the entrance to a square of path.
pub fn Maze.way_to(self, square: Square) -> List<Pose> {
  require @is_paved(square)
  claim is_shortest_walk(@survey.paved, result, @survey.entrance, square)

  // There always is one. All that the exception allows is a route that's too long to count.
  claim never panics except [Survey.route_to]
  claim terminates

  @survey.route_to(square) else panic("every path can be reached")
}

// The shortest way home, for a walker who has come from the entrance.
pub fn Maze.way_home(self, from: Pose) -> List<Pose> {
  require @survey.steps_out.has(from)
  claim is_shortest_walk(@survey.paved, result, from, @survey.entrance.square)
  claim never panics
  claim terminates

  @survey.route_home(from) else panic("a maze has no traps")
}

pub fn Maze.deliver(edit self, stones: u16) {
  claim @pile == old @pile + stones and identical(@survey, old @survey)

  @pile += stones
  @delivered += stones
}

// Stones that have been laid can't go back.
pub fn Maze.send_back(edit self, stones: u16) {
  proved require stones <= @pile
  claim @pile == old @pile - stones and identical(@survey, old @survey)

  @pile -= stones
  @delivered -= stones
}

// Paves all of these squares or none of them. Those that are paved already cost nothing.
pub fn Maze.pave(edit self, squares: [Square]) {
  claim if fails { identical(self, old self) }
  claim @delivered == old @delivered
  claim if succeeds {
    every square: Square {
      @is_paved(square) == ((old self).is_paved(square) or squares.has(square))
    }
  }

  // A maze that refused everything would keep its rules too, so it has to accept all that it can.
  claim if Survey(joined(old @survey.paved, squares), @survey.entrance) returns offered {
    succeeds == (offered.paved.size <= @delivered and is_sound(offered))
  }

  paved = joined(@survey.paved, squares)
  if paved.size > @delivered { fail Refusal.too_few_stones }
  proposed = Survey(paved, @survey.entrance)
  if find_no_way_home(proposed) is some(pose) { fail Refusal.trap(pose) }
  if find_out_of_reach(proposed) is some(square) { fail Refusal.out_of_reach(square) }
  if find_cut_off(proposed) is some(pose) { fail Refusal.trap(pose) }
  proof home_is_enough(proposed)
  @pile -= proposed.paved.size - @survey.paved.size
  @survey = proposed
}

fn joined(paved: Set<Square>, squares: [Square]) -> Set<Square> {
  claim every square: Square {
    result.has(square) == (paved.has(square) or squares.has(square))
  }

  var all = copy paved
  for added in squares { all.add(added) }

  all
}

// Of all such poses, this finds the last that a walker would come to, which is where it gets stuck.
fn find_no_way_home(paths: Survey) -> Pose? {
  claim (result is none) == lets_everyone_home(paths)
  claim if result is some(pose) { paths.steps_out.has(pose) and not paths.steps_home.has(pose) }

  paths.steps_out.keys().last_where(pose => not paths.steps_home.has(pose))
}

fn find_out_of_reach(paths: Survey) -> Square? {
  claim (result is none) == is_all_in_reach(paths)

  for square in paths.paved {
    if paths.first_arrival(square) is none { return square }
  }

  none
}

// Every walker can get home, so it's enough to check where one can go from there.
proof fn home_is_enough(paths: Survey) {
  require lets_everyone_home(paths) and reach.is_all_in_reach_of_home(paths)
  claim cuts_nobody_off(paths)

  prove every pose, count in paths.steps_home {
    every goal in paths.paved {
      if paths.steps_out.has(pose) { can_reach(paths.paved, pose, goal) }
    }
  } by {
    reach.home_leads_there(paths, pose, count, goal, reach.most_steps())
  }
}

// However a walker has wandered from the entrance, there's a legal walk home from where it stands,
// facing as it does.
pub proof fn every_walker_can_get_home(maze: Maze, wandering: [Pose], end: Square) {
  require is_walk(maze.survey.paved, wandering, maze.survey.entrance, end)

  spec stands = wandering[wandering.size - 1]
  claim maze.survey.steps_home.has(stands)
  claim if maze.survey.route_home(stands) returns found {
    found is some(route) and is_walk(maze.survey.paved, route, stands, maze.survey.entrance.square)
  }

  survey.counts_bound_walks_out(maze.survey, wandering, end, wandering.size - 1)
}

// A wrong choice costs steps, and never the puzzle.
pub proof fn every_walker_can_reach_every_path(maze: Maze, wandering: [Pose], end: Square) {
  require is_walk(maze.survey.paved, wandering, maze.survey.entrance, end)
  claim every goal in maze.survey.paved {
    can_reach(maze.survey.paved, wandering[wandering.size - 1], goal)
  }

  survey.counts_bound_walks_out(maze.survey, wandering, end, wandering.size - 1)
}

pub proof fn every_path_can_be_reached(maze: Maze, square: Square) {
  require maze.survey.paved.has(square)
  claim if maze.survey.route_to(square) returns found {
    found is some(route) and is_walk(maze.survey.paved, route, maze.survey.entrance, square)
  }
}

pub spec fn is_more_than_a_gate(paths: Survey) -> Bool {
  any square in paths.paved { square != paths.entrance.square }
}

// Unless the maze is only its gate, a walker always has a step to take.
pub proof fn no_dead_ends(maze: Maze, wandering: [Pose], end: Square) {
  require is_walk(maze.survey.paved, wandering, maze.survey.entrance, end)
  require is_more_than_a_gate(maze.survey)

  spec stands = wandering[wandering.size - 1]
  claim maze.is_paved(stands.after(:straight).square) or maze.is_paved(stands.after(:right).square)

  every_walker_can_reach_every_path(maze, wandering, end)
}
