// Sends lanterns, runs Try it, and moves everyone along.
part of world

// Everyone who's on the move has a route that's legal in this world's maze.
spec fn routes_are_legal(planted: Garden?, trial: Trial?, fleet: Fleet, crowd: Crowd) -> Bool {
  if planted is some(garden) {
    paths = garden.maze.survey
    fleet.is_in(paths) and crowd.is_in(paths) and if trial is some(it) { it.is_in(paths) }
  } else {
    fleet.lanterns.is_empty() and crowd.visitors.is_empty() and trial is none
  }
}

fn World.move_walkers(edit self, seconds: F32) {
  @move_trial(seconds)
  garden = @garden else return
  (time, may_send) = (@time(), not @holds_still())
  @fleet.step(garden.maze, time, seconds, may_send, edit @rng)
  @crowd.step(garden.maze, seconds, edit @rng)
}

// ## Lanterns

// A spot that isn't on a path gets its lantern at the nearest square that is.
pub fn World.send_lantern(edit self, spot: Square, sender: Sender = :person) {
  claim @has_sent_lantern_to(spot)

  garden = @garden else return
  @fleet.send(garden.maze, garden.nearest_path(spot), sender)
}

pub spec fn World.has_sent_lantern_to(self, spot: Square) -> Bool {
  if @garden is some(garden) {
    @fleet.lanterns.last() is some(sent)
      and sent.out.route.last() is some(arrival)
      and garden.is_nearest_path(arrival.square, spot)
      and sent.is_shortest_trip(garden.maze, arrival.square)
  }
}

// ## Try it

// The maze holds still for a trial, or the trial's route and its target would go out of date.
spec fn World.has_held_still_for_trial(self, earlier: World) -> Bool {
  if earlier.trial is not none and earlier.garden is some(before) {
    @garden is some(garden) and identical(garden.maze.survey, before.maze.survey)
  }
}

spec fn World.keeps_trial_of(self, earlier: World) -> Bool {
  if earlier.trial is some(before) {
    @trial is some(trial) and trial.goal == before.goal and trial.walk.route == before.walk.route
  }
}

pub fn World.start_trial(edit self) {
  claim if @garden is some(garden) {
    @trial is some(trial) and trial.has_made_no_choice(garden.maze.survey)
  }

  garden = @garden else return
  goal = if @puzzle is some(puzzle) { puzzle.flag } else { find_detour(garden.maze, edit @rng) }
  @trial = Trial(garden.maze, goal)
  @fleet.put_out()
}

pub fn World.steer(edit self, step: Step) {
  claim @follows_choice(old self, step)
  claim never panics
  claim terminates

  if edit @trial is some(trial) and @garden is some(garden) { trial.steer(garden.maze, step) }
}

pub spec fn World.follows_choice(self, earlier: World, step: Step) -> Bool {
  if earlier.trial is some(before) and @garden is some(garden) {
    @trial is some(trial) and trial.follows_choice(before, step, garden.maze.survey)
  }
}

pub fn World.end_trial(edit self) { @trial = none }

// After a longer way than was needed, a lantern shows the shortest.
fn World.move_trial(edit self, seconds: F32) {
  edit trial = @trial else return
  if trial.is_solved() { return }
  trial.step(seconds)
  if trial.is_solved() and trial.walk.steps() > trial.fewest_steps {
    @send_lantern(trial.goal, sender: :garden)
  }
}
