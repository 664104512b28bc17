// What the page says about the world.
import ./walkers/walk { Walk }
import ./world { Phase, World }

pub data Status {
  phase: Phase = :growing,
  pile: Int = 0,
  paved: Int = 0,
  loops: Int = 0,
  traps: Int = 0,
  caption: Text? = none,
}

pub fn Status.of(world: World) -> Status {
  garden = world.garden else return Status { phase: world.phase }
  Status {
    phase: world.phase,
    pile: garden.maze.pile,
    paved: garden.maze.survey.paved.size,
    loops: garden.loops.size,
    traps: world.works.traps_refused,
    caption: caption(world),
  }
}

fn caption(world: World) -> Text? {
  lantern = try world.lanterns.last()
  describe_route(lantern.out)
}

fn describe_route(walk: Walk) -> Text {
  distance = walk.route[0].square.distance_to(walk.end().square).with_noun("square", "squares")
  steps = walk.steps().with_noun("step", "steps")
  turns = walk.turns().with_noun("right turn", "right turns")
  "That spot is {distance} from the gate. The shortest way takes {steps} and {turns}."
}

pub table advice(phase: Phase) -> Str {
  :unplanted     => "Paint an island. Then choose Entrance, and tap to plant it."
  :growing       => "The maze grows toward your pointer. Tap any spot to send a lantern there."
  :out_of_stones => "The pile is too small for another loop. Order more stones to go on."
  :grown         => "No more loops fit without a trap. Paint more garden, or hold to pull the maze."
}
