// What the page says about the world.
import ./world { Phase, World }

pub data Status { phase: Phase = :growing, pile: Int = 0, paved: Int = 0, loops: Int = 0 }

pub fn Status.of(world: World) -> Status {
  garden = world.garden else return Status { phase: world.phase }
  Status {
    phase: world.phase,
    pile: garden.maze.pile,
    paved: garden.maze.survey.paved.size,
    loops: garden.loops.size,
  }
}

pub table advice(phase: Phase) -> Str {
  :unplanted     => "Paint an island. Then choose Entrance, and tap to plant it."
  :growing       => "The maze grows toward your pointer. Tap any spot to send a lantern there."
  :out_of_stones => "The pile is too small for another loop. Order more stones to go on."
  :grown         => "No more loops fit without a trap. Paint more garden, or hold to pull the maze."
}
