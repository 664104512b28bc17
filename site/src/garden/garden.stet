// A maze that's made of loops, and stands on an island.
import ../rules/grid { Pose, Square }
import ../rules/maze { Maze }
import ./island { Island }
import ./loops { Loop }

// A path keeps this far from the shore, so that there's land for a hedge beside it.
pub const least_clearance: F32 = 2.2

// A path and its hedge need the land within this radius.
const hedge_radius = 2

// An entrance may be moved this far from where it's asked for, to find room.
const planting_radius = 7

// The first loop is this many squares each way, with the entrance halfway down its west side.
const first_loop_side = 6

// A rectangle of squares, which takes in its edges.
pub data Bounds { left: Int, top: Int, right: Int, bottom: Int }

// `enclosed` has the plots that are inside loops.
pub type Garden {
  pub readonly maze: Maze,
  pub readonly loops: List<Loop> = [],
  enclosed: Set<Square> = Set(),
}
  // A garden keeps its maze. Swapping in another would get round the maze's own rules.
  claim every method { @maze.has_grown_from(old @maze) }
  claim every method except [deliver, send_back] { @maze.delivered == old @maze.delivered }
  // Its paths are just its gate and its loops, so a link need only list those.
  claim every square: Square {
    @maze.is_paved(square) == is_laid(@maze.survey.entrance.square, @loops, square)
  }

pub spec fn is_laid(gate: Square, loops: [Loop], square: Square) -> Bool {
  square == gate or any it in loops { it.passes(square) }
}

// Plants an entrance on a first loop, as near to a square as there's room for.
pub fn Garden.plant(ground: Island, near: Square, stones: Int) -> Garden? {
  claim if result is some(planted) {
    planted.maze.delivered == stones and planted.maze.survey.entrance.heading == :north
  }

  // An even x and an odd y give the first loop even corners.
  square = try island.disc(near, planting_radius)
    .filter(it => it.x % 2 == 0 and it.y % 2 != 0)
    .filter(
      it => first_loop(it).is_in_bounds() and first_loop(it).clearance(ground) >= least_clearance
    )
    .min_by(it => it.distance_to(near))
  var garden = Garden { maze: Maze(Pose { square, heading: :north }, stones) }
  garden.add([first_loop(square)]) catch _ { return none }
  garden
}

// Builds a whole garden at once, from loops that may have come from anywhere. It's none unless they
// stand as a gardener would have laid them, and the maze accepts them.
pub fn Garden.rebuild(ground: Island, gate: Square, loops: [Loop], pile: Int) -> Garden? {
  claim if result is some(garden) {
    garden.maze.survey.entrance == Pose { square: gate, heading: :north }
      and garden.loops == loops
      and garden.maze.pile == pile
  }

  if not island.is_on_lake(gate) or not are_well_laid(loops, ground) { return none }
  stones = try pile.checked_add(Set.of(loops.flat_map(it => it.path())).size)
  if pile < 0 or loops.is_empty() { return none }
  var garden = try Garden.plant(ground, gate, stones)
  garden.add(loops[1..]) catch _ { return none }
  is_as_asked = garden.maze.survey.entrance.square == gate
    and garden.loops == loops
    and garden.maze.pile == pile
  if is_as_asked { garden } else { none }
}

// No two loops share a plot, so even a very long list is soon refused.
fn are_well_laid(loops: [Loop], ground: Island) -> Bool {
  var enclosed = Set<Square>()
  for it in loops {
    if not it.is_well_formed() or not it.is_in_bounds() { return false }
    if it.clearance(ground) < least_clearance { return false }
    for plot in it.plots() {
      if enclosed.has(plot) { return false }
      enclosed.add(plot)
    }
  }

  true
}

fn first_loop(entrance: Square) -> Loop {
  (left, top) = (entrance.x, entrance.y - first_loop_side / 2)
  Loop { left, top, right: left + first_loop_side, bottom: top + first_loop_side }
}

// Adds all of these loops, or fails with the maze's refusal.
pub fn Garden.add(edit self, added: [Loop]) {
  claim if fails { identical(self, old self) }

  @maze.pave(added.flat_map(it => it.path()))
  @loops.extend(added)
  for plot in added.flat_map(it => it.plots()) { @enclosed.add(plot) }
}

pub fn Garden.deliver(edit self, stones: u16) {
  claim @maze.pile == old @maze.pile + stones and identical(@maze.survey, old @maze.survey)

  @maze.deliver(stones)
}

pub fn Garden.send_back(edit self, stones: u16) {
  proved require stones <= @maze.pile
  claim @maze.pile == old @maze.pile - stones and identical(@maze.survey, old @maze.survey)

  @maze.send_back(stones)
}

// The smallest rectangle that has every path on it or inside it.
pub fn Garden.bounds(self) -> Bounds {
  gate = @maze.survey.entrance.square
  var bounds = Bounds { left: gate.x, top: gate.y, right: gate.x, bottom: gate.y }
  for it in @loops {
    bounds = Bounds {
      left: min(bounds.left, it.left),
      top: min(bounds.top, it.top),
      right: max(bounds.right, it.right),
      bottom: max(bounds.bottom, it.bottom),
    }
  }

  bounds
}

pub fn Garden.encloses(self, plot: Square) -> Bool { @enclosed.has(plot) }

// Whether a path or its hedge needs this square to stay land.
pub fn Garden.stands_on(self, square: Square) -> Bool {
  claim result == @has_path_near(square)

  island.disc(square, hedge_radius).any(near => @maze.is_paved(near))
}

pub spec fn Garden.has_path_near(self, square: Square) -> Bool {
  any path in @maze.survey.paved { island.is_in_disc(path, square, 2) }
}

pub fn Garden.nearest_path(self, to: Square) -> Square {
  claim @is_nearest_path(result, to)

  var nearest = @maze.survey.entrance.square
  for square in @maze.survey.paved {
    if square.distance_to(to) < nearest.distance_to(to) { nearest = square }
  }

  nearest
}

pub spec fn Garden.is_nearest_path(self, found: Square, to: Square) -> Bool {
  @maze.is_paved(found)
    and every square in @maze.survey.paved { steps_apart(found, to) <= steps_apart(square, to) }
}

spec fn steps_apart(a: Square, b: Square) -> Int {
  max(a.x - b.x, b.x - a.x) + max(a.y - b.y, b.y - a.y)
}
