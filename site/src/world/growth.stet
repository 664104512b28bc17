// Sets the gardener's aim and pace, and keeps track of how the maze is getting on.
import ../garden/garden { Garden }
import ../garden/gardener { Gardener, Reason, Work }
import ../garden/island { Island }
import ../garden/meadows
import ../rules/grid { Square }

const seconds_per_chore: F32 = 0.01
const most_chores_per_frame = 20
const seconds_per_sprout: F32 = 0.8
const seconds_per_pulled_sprout: F32 = 0.15

// The gardener reaches for a hold that's more than this many squares from any path.
const hold_reach = 4

// A maze that's at rest is `shut_out` if a meadow is left, and otherwise `grown`. It's `stuck` if
// it can get no nearer to a pointer that's held.
pub type Phase = unplanted | growing | out_of_stones | grown | shut_out | stuck

// The maze grows toward `focus`. One that `has_rested` has only grown since then by reaching for a
// hold.
pub type Growth {
  pub readonly phase: Phase = :unplanted,
  has_rested: Bool = false,
  gardener: Gardener,
  focus: Square = Square { x: 0, y: 0 },
  next_work_at: F32 = 0.0,
}

pub fn Growth.new(seed: Int) -> Growth { Growth { gardener: Gardener(seed) } }

// ## The phase

type Event = planted | grew(is_reaching: Bool) | gave_up(Reason) | came_unstuck | shore_changed

// Nothing else changes `phase` or `has_rested`.
fn Growth.notice(edit self, event: Event, garden: Garden, ground: Island) {
  match event {
    :planted => @phase = :growing
    :grew(is_reaching) => (@phase, @has_rested) = (:growing, @has_rested and is_reaching)
    :gave_up(:no_stones) => @phase = :out_of_stones
    :gave_up(:no_way_nearer) => @phase = :stuck
    :gave_up(:no_room) => (@phase, @has_rested) = (phase_at_rest(garden, ground), true)
    :came_unstuck => @phase = if @has_rested { phase_at_rest(garden, ground) } else { :growing }
    :shore_changed => if @phase == :shut_out { @phase = phase_at_rest(garden, ground) }
  }
}

fn phase_at_rest(garden: Garden, ground: Island) -> Phase {
  if meadows.find_meadow(garden, ground) is none { :grown } else { :shut_out }
}

// ## What's done to the garden

pub fn Growth.begin(edit self, garden: Garden, ground: Island, focus: Square) {
  @gardener.start_over(garden)
  @focus = focus
  @notice(:planted, garden, ground)
}

pub fn Growth.follow_shore(edit self, garden: Garden, ground: Island) {
  @gardener.start_over(garden)
  @notice(:shore_changed, garden, ground)
}

pub fn Growth.follow_pile(edit self, garden: Garden) { @gardener.start_over(garden) }

// When there's no pointer, the focus stays where it last was.
pub fn Growth.follow_pointer(
  edit self,
  garden: Garden,
  ground: Island,
  spot: Square?,
  is_pulled: Bool,
) {
  if spot is some(square) { @focus = square }
  if @phase == :stuck and not @has_to_reach(garden, is_pulled) {
    @notice(:came_unstuck, garden, ground)
  }
}

fn Growth.has_to_reach(self, garden: Garden, is_pulled: Bool) -> Bool {
  is_pulled and garden.nearest_path(@focus).distance_to(@focus) > hold_reach
}

// ## The pace

// How many pieces of work fit in a frame of this length.
pub fn chores_in(seconds: F32) -> Int {
  (seconds / seconds_per_chore).ceil().to_int_clamped(0, most_chores_per_frame)
}

pub fn Growth.is_due(self, time: F32) -> Bool { time >= @next_work_at }

// A pause lets what has just happened be seen.
pub fn Growth.pause(edit self, time: F32, is_pulled: Bool = false) {
  @next_work_at = time + if is_pulled { seconds_per_pulled_sprout } else { seconds_per_sprout }
}

// Has the gardener do one piece of work.
pub fn Growth.tend(edit self, edit garden: Garden, edit ground: Island, is_pulled: Bool) -> Work {
  claim garden.maze.has_grown_from(old garden.maze)
  claim garden.maze.delivered == old garden.maze.delivered

  is_reaching = @has_to_reach(garden, is_pulled)
  work = @gardener.tend(edit garden, edit ground, @focus, is_reaching: is_reaching)
  match work {
    :grew(_) => @notice(:grew(is_reaching), garden, ground)
    :gave_up(reason) => @notice(:gave_up(reason), garden, ground)
    :planning | :refused(_, _) | :idle => {}
  }

  work
}
