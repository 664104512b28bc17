import shading { vec2 }
import ./garden/meadows
import ./places { middle_of }
import ./rules/grid { Square }
import ./world { Brush }

const resting = "The gardener is resting. Paint more lawn, or hold to pull the maze."

const shut_out =
  "The gardener can't reach the bare lawn. Hold to pull the maze, or reshape the shore."

fn advice_for(world: World) -> Text {
  shown = Status.of(world)
  advice(shown.mode, shown.phase)
}

fn find_meadow(world: World) -> Square? { meadows.find_meadow(try world.garden, world.ground) }

// Waits until nothing has been built or refused for five seconds.
fn settle(edit world: World) {
  var quiet_frames = 0
  while quiet_frames < 50 {
    before = (world.garden?.loops.size, world.works.traps_refused)
    world.step(0.1, none)
    is_quiet = before == (world.garden?.loops.size, world.works.traps_refused)
    quiet_frames = if is_quiet { quiet_frames + 1 } else { 0 }
  }
}

type Across = Int where -30 <= it <= 30
type Down = Int where -24 <= it <= 24

test "a maze at rest tells of bare lawn just when a meadow is left, however the shore is changed" (
  seed: u8,
  strokes: [(Brush, Across, Down); 3],
) {
  set_time_limit(120s)
  var world = World(:atoll, vec2(18, 18), seed)
  for (brush, x, y) in strokes {
    world.paint(
      brush,
      middle_of(find_meadow(world) else Square { x: 0, y: 0 }),
      vec2(F32(x), F32(y)),
    )
    expect advice_for(world) != shut_out or find_meadow(world) is not none
    settle(edit world)
    expect advice_for(world) == if find_meadow(world) is none { resting } else { shut_out }
  }
}
