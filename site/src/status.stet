// What the page says about the world.
import ./rules/grid { is_shortest_walk }
import ./rules/puzzle { Puzzle }
import ./rules/ways { has_no_rivals, one_way_is_the_only_way }
import ./walkers/lanterns { Lantern }
import ./walkers/trial { Trial, fewest_steps_is_right }
import ./world/growth { Phase }
import ./world/world { World }

pub type Mode = gardening | setting | solving | solved

pub data Status {
  mode: Mode = :gardening,
  phase: Phase = :growing,
  pile: Int = 0,
  paved: Int = 0,
  loops: Int = 0,
  traps: Int = 0,
  caption: Text? = none,
  has_flag: Bool = false,
  can_undo: Bool = false,
}

pub fn Status.is_in_trial(self) -> Bool { @mode is :solving | :solved }

pub fn Status.of(world: World) -> Status {
  claim result.pile + result.paved == world.stones() and result.can_undo == world.can_undo()
  claim if world.garden is some(garden) { result.paved == garden.maze.survey.paved.size }

  // Nobody is praised for a walk that could be beaten, and nobody who matches a lantern goes
  // without.
  claim if world.trial is some(trial) and world.garden is some(garden) {
    paths = garden.maze.survey
    if is_praise(result.caption) {
      is_shortest_walk(paths.paved, trial.walk.route, paths.entrance, trial.goal)
    } else if trial.is_solved() {
      if garden.maze.way_to(trial.goal) returns route { route.size < trial.walk.route.size }
    }
  }

  // A puzzle is said to have one answer just when it has.
  claim if world.puzzle is some(puzzle) and world.garden is some(garden) and world.trial is none {
    result.caption is some(words)
      and denies_rivals(words)
        == has_no_rivals(garden.maze.survey, puzzle.flag, puzzle.distance.steps)
  }

  proof if world.puzzle is some(it) and world.garden is some(garden) {
    one_way_is_the_only_way(it.distance, garden.maze.survey, it.flag)
  }

  proof if world.trial is some(it) and world.garden is some(garden) {
    fewest_steps_is_right(it, garden.maze)
  }

  (phase, can_undo) = (world.growth.phase, world.can_undo())
  garden = world.garden else return Status { phase, can_undo }
  Status {
    mode: match world.trial {
      none => if world.puzzle is none { :gardening } else { :setting }
      some(trial) => if trial.is_solved() { :solved } else { :solving }
    },
    phase,
    pile: garden.maze.pile,
    paved: garden.maze.survey.paved.size,
    loops: garden.loops.size,
    traps: world.works.traps_refused,
    caption: caption(world),
    has_flag: world.puzzle is not none,
    can_undo,
  }
}

spec fn is_praise(words: Text?) -> Bool { words is some(text) and text.starts_with("Perfect!") }

fn caption(world: World) -> Text? {
  if world.trial is some(trial) { return describe_trial(trial) }
  if world.puzzle is some(puzzle) { return describe_puzzle(puzzle) }
  describe_route(try world.fleet.lanterns.last())
}

spec fn denies_rivals(words: Str) -> Bool { words.ends_with("No other is as short.") }

pub fn describe_puzzle(puzzle: Puzzle) -> Text {
  claim denies_rivals(result) == puzzle.distance.has_one_way()

  length = "The shortest way takes {puzzle.distance.steps.with_noun("step", "steps")}."
  if puzzle.distance.has_one_way() { return "{length} No other is as short." }
  "{length} {puzzle.distance.ways.decimal().with_commas()} ways are that short."
}

// A ring marks where each lantern is going.
fn describe_route(lantern: Lantern) -> Text {
  (walk, goal) = (lantern.out, if lantern.sender == :person { "That spot" } else { "The ring" })
  distance = walk.route[0].square.distance_to(walk.end().square).with_noun("square", "squares")
  steps = walk.steps().with_noun("step", "steps")
  turns = walk.turns().with_noun("right turn", "right turns")
  "{goal} is {distance} from the gate. The shortest way takes {steps} and {turns}."
}

fn describe_trial(trial: Trial) -> Text {
  claim result.starts_with("Perfect!")
    == (trial.is_solved() and trial.walk.steps() == trial.fewest_steps)

  (taken, fewest) = (trial.walk.steps(), trial.fewest_steps.with_noun("step", "steps"))
  if not trial.is_solved() {
    return "The lantern can be reached in {fewest}. You've taken {taken}."
  }

  if taken == trial.fewest_steps { return "Perfect! There's no shorter way than your {fewest}." }
  "You got there in {taken}. The shortest way takes {fewest}."
}

pub table advice(mode: Mode, phase: Phase) -> Str {
  :solving or :solved | _              => "Choose a way at each junction, with the buttons or the arrow keys."
  :setting            | _              => "Tap to move the flag."
  _                   | :unplanted     => "Paint an island. Then choose Entrance, and tap to plant it."
  _                   | :growing       => "The maze grows toward your pointer. Tap any spot to send a lantern."
  _                   | :out_of_stones => "The pile is running out. Order more stones to go on."
  _                   | :grown         => "The gardener is resting. Paint more lawn, or hold to pull the maze."
  _                   | :shut_out      => "The gardener can't reach the bare lawn. Hold to pull the maze, or reshape the shore."
  _                   | :stuck         => "The maze can't get any nearer. Try holding somewhere else."
}
