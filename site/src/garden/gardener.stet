// The gardener chooses where the maze grows. It works a little at a time, so that a long search
// can be spread over many frames.
import random { Rng }
import ../rules/grid { Pose, Square }
import ../rules/maze { Refusal }
import ./garden { Garden, least_clearance }
import ./island { Island }
import ./loops { bank_radius }
import ./meadows
import ./sprouts { Breadth, Sprout }

// A plot and the path beside it take two squares.
const longest_side_squares = 2 * sprouts.longest_side

// A new sprout may open a way for the buds within this many squares, so they start afresh.
const waking_distance = 3 * longest_side_squares

// A bud at a corner of the maze waits as if it were this many squares farther off.
const corner_delay = 12

// A loop with this clearance may run along the very shore, and one with this may stand anywhere.
const waters_edge: F32 = 0.4
const any_depth: F32 = -island.far

// The ways to try a bud. `clearance` is how far its loops keep from the shore. Once a bud has been
// tried, it's only tried again with more `boldness`.
//
// - `inland`, `nearer` and `shore` are ordinary growth. The maze can only widen from its corners,
//   so a corner that reached the shore too soon would shut off the land beyond it. That's why a
//   bolder try has to wait, as if it were `delay` squares farther off.
// - `wading` gets to a meadow that's shut off, by widening the shore. A long row of narrow loops
//   can only widen all at once, so `spanning` does that along a whole side of the maze.
// - `afloat` reaches for a hold, even over the water. A small loop would be a trap on a side that
//   has no junctions, so `bridging` does that along a whole side.
table Daring | boldness: Int | clearance: F32  | delay: Int | breadth: Breadth {
  inland     | 1             | 5.6             | 0          | :modest
  nearer     | 2             | 3.8             | 30         | :modest
  shore      | 3             | least_clearance | 60         | :modest
  wading     | 4             | waters_edge     | 0          | :modest
  spanning   | 5             | waters_edge     | 0          | :whole_side
  afloat     | 6             | any_depth       | 0          | :modest
  bridging   | 7             | any_depth       | 0          | :whole_side
}

// How a bud was last tried.
type Progress = fresh | tried(Daring)

fn Progress.allows(self, daring: Daring) -> Bool {
  if self is :tried(last) { last.boldness < daring.boldness } else { true }
}

fn Progress.next_ordinary_try(self) -> Daring? {
  match self {
    :fresh => Daring.inland
    :tried(:inland) => Daring.nearer
    :tried(:nearer) => Daring.shore
    :tried(_) => none
  }
}

// Why the gardener has nothing left to try.
pub type Reason = no_stones | no_way_nearer | no_room

// Once it has given up, other than in a reach, it's `idle` until it reaches or starts over.
pub type Work = planning | grew(Sprout) | refused(Sprout, Refusal) | gave_up(Reason) | idle

// `untried` has the sprouts that are left to try at one bud, with the best last.
pub type Gardener {
  buds: Map<Pose, Progress> = Map(),
  untried: List<Sprout> = [],
  rng: Rng,
  is_finished: Bool = false,
  wants_stones: Bool = false,
}

pub fn Gardener.new(seed: Int) -> Gardener { Gardener { rng: random.new(seed) } }

// Call this for a new garden, and whenever its island or its pile changes.
pub fn Gardener.start_over(edit self, garden: Garden) {
  @buds = Map.of(sprouts.find_buds(garden), bud => (bud, Progress.fresh))
  @untried.clear()
  (@is_finished, @wants_stones) = (false, false)
}

// Does one piece of work, as near to the focus as it can. If it `is_reaching`, it heads straight
// there, and raises whatever land it needs on the way.
pub fn Gardener.tend(
  edit self,
  edit garden: Garden,
  edit ground: Island,
  focus: Square,
  is_reaching: Bool = false,
) -> Work {
  claim garden.maze.has_grown_from(old garden.maze)
  claim garden.maze.delivered == old garden.maze.delivered
  claim if result is not :grew(_) { identical(garden, old garden) }
  claim (result is :idle) == (old @is_finished and not is_reaching)

  // Looking for a meadow is slow, so it's done once for each rest.
  if @is_finished and not is_reaching { return :idle }
  sprout = @untried.pop() else return @plan(garden, ground, focus, is_reaching)
  garden.add(sprout.loops) catch refusal {
    if refusal == :too_few_stones { @wants_stones = true }
    return :refused(sprout, refusal)
  }

  raise_land(edit ground, sprout)
  @untried.clear()
  @wake_buds_near(garden, sprout.bud.square)
  :grew(sprout)
}

fn Gardener.plan(
  edit self,
  garden: Garden,
  ground: Island,
  focus: Square,
  is_reaching: Bool,
) -> Work {
  choice = if is_reaching { @bud_to_reach(focus) } else { @next_bud(garden, ground, focus) }
  @is_finished = choice is none and not is_reaching
  (bud, daring) = choice else return :gave_up(reason_to_give_up(@wants_stones, is_reaching))
  @untried = sprouts.propose(
    garden,
    ground,
    bud,
    daring.clearance,
    edit @rng,
    breadth: daring.breadth,
  ).reversed()
  @buds[bud] = :tried(daring)
  :planning
}

table reason_to_give_up(wants_stones: Bool, is_reaching: Bool) -> Reason {
  true  | _     => :no_stones
  false | true  => :no_way_nearer
  false | false => :no_room
}

// The shore is only widened when nothing more fits, and a whole meadow has been shut off.
fn Gardener.next_bud(self, garden: Garden, ground: Island, focus: Square) -> (Pose, Daring)? {
  if @bud_near(garden, focus) is some(choice) { return choice }
  meadow = try meadows.find_meadow(garden, ground)
  if @bud_facing(meadow, :wading) is some(choice) { return choice }
  @bud_facing(meadow, :spanning)
}

fn Gardener.bud_to_reach(self, goal: Square) -> (Pose, Daring)? {
  if @bud_facing(goal, :afloat) is some(choice) { return choice }
  @bud_facing(goal, :bridging)
}

// A bud where a path meets a side of the maze goes before one at a corner. It makes a crossing,
// which lets walkers both in and out, and so leaves more ways to grow.
fn Gardener.bud_near(self, garden: Garden, focus: Square) -> (Pose, Daring)? {
  var choices = List<(Pose, Daring)>()
  for bud, progress in @buds {
    if progress.next_ordinary_try() is some(daring) { choices.push((bud, daring)) }
  }

  choices.min_by(((bud, daring)) => {
    is_corner = not garden.maze.is_paved(bud.square.toward(bud.heading.left()))
    bud.square.distance_to(focus) + daring.delay + if is_corner { corner_delay } else { 0 }
  })
}

// The maze spreads ahead of a bud and to its right. On the left, it gets only as far as one twin.
fn Gardener.bud_facing(self, goal: Square, daring: Daring) -> (Pose, Daring)? {
  var facing = List<Pose>()
  for bud, progress in @buds {
    if progress.allows(daring) and faces(bud, goal) { facing.push(bud) }
  }

  (try facing.min_by(bud => bud.square.distance_to(goal)), daring)
}

fn faces(bud: Pose, goal: Square) -> Bool {
  (dx, dy) = (goal.x - bud.square.x, goal.y - bud.square.y)
  (ahead, right) = (bud.heading, bud.heading.right())
  dx * ahead.dx + dy * ahead.dy > 0 and dx * right.dx + dy * right.dy >= -longest_side_squares
}

fn Gardener.wake_buds_near(edit self, garden: Garden, change: Square) {
  @buds = Map.of(sprouts.find_buds(garden), bud => {
    is_near = bud.square.distance_to(change) <= waking_distance
    (bud, if is_near { Progress.fresh } else { @buds.get(bud) else Progress.fresh })
  })
}

fn raise_land(edit ground: Island, sprout: Sprout) {
  wet = sprout.loops.flat_map(it => it.path()).filter(it => ground.inland_at(it) < least_clearance)
  _ = ground.paint(wet.flat_map(square => island.disc(square, bank_radius)), true)
}
