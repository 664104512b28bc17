// Everything that's on the lake, and how it changes as time passes. None of it is kept on the GPU,
// so a garden outlasts the loss of one.
part undo, walking, flag

import random { Rng }
import shading { Vec2, vec2 }
import ../garden/brush { Brush, Line }
import ../garden/garden { Garden }
import ../garden/gardener { Gardener }
import ../garden/island { Island }
import ../garden/shapes { Shape }
import ../garden/stones { first_stones, stones_per_delivery }
import ../garden/stroke { Stroke }
import ../picture/tiles { Tiles }
import ../places { square_under }
import ../rules/grid { Square, Step }
import ../rules/puzzle { Puzzle }
import ../sharing/handout { Handout }
import ../walkers/fleet { Fleet }
import ../walkers/lanterns { Sender, find_detour }
import ../walkers/trial { Trial }
import ../walkers/visitors { Crowd }
import ./growth { Growth, chores_in }
import ./works { Rejection, Works }

// A pointer that's held down pulls the maze toward it.
pub data Pointer { at: Vec2, is_pulling: Bool = false, brush: Brush? = none }

// `tapped_flag` is where the flag was last placed, if that was by a tap.
pub type World {
  pub readonly ground: Island,
  pub readonly garden: Garden? = none,
  pub readonly growth: Growth,
  pub readonly tiles: Tiles,
  pub readonly works: Works,
  pub readonly fleet: Fleet = Fleet(),
  pub readonly crowd: Crowd = Crowd(),
  pub readonly trial: Trial? = none,
  pub readonly puzzle: Puzzle? = none,
  pub readonly tapped_flag: Square? = none,
  pub readonly is_worked_on: Bool = false,
  history: History = History {},
  age: F64 = 0.0,
  rng: Rng,
}
  // The garden stays. A person's work is never forgotten, and only these can count as work.
  claim every method { @keeps_garden_of(old self) }
  claim every method {
    if old @is_worked_on { @is_worked_on }
  }
  claim every method except [plant, paint, order_stones, move_flag, step, grow] {
    @is_worked_on == old @is_worked_on
  }
  // Stones (undo.stet) come with the entrance and with an order, and go with an Undo, and in no
  // other way.
  claim every method except [plant, order_stones, undo] { @stones() == old @stones() }
  claim every method { @sends_back_only_orders(old self) }
  // Undo (undo.stet) has the last stroke or order to take back, and nothing else takes its place.
  // Only a brush adds to a stroke.
  claim every method except [plant, end_stroke, order_stones, undo] {
    identical(@history.last_change, old @history.last_change)
  }
  claim every method except [plant, paint, end_stroke] {
    identical(@history.stroke, old @history.stroke)
  }
  claim every method { @starts_afresh_at_entrance(old self) }
  // Walkers (walking.stet) keep to the paths, and only a choice takes a trial any farther.
  claim routes_are_legal(@garden, @trial, @fleet, @crowd)
  claim every method except [start_trial, steer, end_trial] { @keeps_trial_of(old self) }
  claim every method { @has_held_still_for_trial(old self) }
  // The flag (flag.stet) is moved only by a person.
  claim flag_is_sound(@puzzle, @garden, @trial)
  claim every method except [start_puzzle, choose_hardest, move_flag, end_puzzle] {
    @puzzle == old @puzzle and @tapped_flag == old @tapped_flag
  }
  claim every method { @has_held_still_for_puzzle(old self) }

// Once a garden is planted it stays, with its gate and all of its paths.
pub spec fn World.keeps_garden_of(self, earlier: World) -> Bool {
  if earlier.garden is some(before) {
    @garden is some(garden) and garden.maze.has_grown_from(before.maze)
  }
}

// ## A new garden

pub fn World.new(shape: Shape, reach: Vec2, seed: Int) -> World {
  claim result.stones_add_up() and result.history.is_empty()
  claim result.stones() == if result.garden is none { 0 } else { first_stones }
  claim not result.is_worked_on

  ground = shape.island(reach)
  var world = World {
    tiles: Tiles(ground),
    works: Works { barge: vec2(reach.x - 4, reach.y * -0.85) },
    ground,
    growth: Growth(seed),
    rng: random.stream(seed, 1),
  }

  // The entrance that comes with an island is nobody's work.
  _ = world.plant(shape.place_for_entrance(reach))
  World { ..world, is_worked_on: false }
}

// A garden that was handed out opens in Try it, with its paths laid and its hedges grown.
pub fn World.open(handout: Handout, seed: Int) -> World {
  claim identical(result.handout(), some(handout)) and result.tapped_flag == handout.puzzle.flag
  claim result.trial is not none and not result.is_worked_on and result.works.traps_refused == 0
  claim result.history.is_empty()
  claim if handout.stones_add_up() { result.stones_add_up() }

  (ground, garden, flag) = (handout.ground, handout.garden, handout.puzzle.flag)
  var growth = Growth(seed)
  growth.begin(garden, ground, garden.maze.survey.entrance.square)
  World {
    tiles: Tiles.grown(ground, garden),
    ground,
    garden,
    growth,
    works: Works { barge: works.mooring_off(ground) },
    trial: Trial(garden.maze, flag),
    puzzle: handout.puzzle,
    tapped_flag: flag,
    rng: random.stream(seed, 1),
  }
}

// Returns false if there's no room here, or there's an entrance already.
pub fn World.plant(edit self, near: Square) -> Bool {
  claim if result {
    old @garden is none and @stones() == first_stones and @is_worked_on
  } else {
    identical(self, old self)
  }

  if @garden is not none { return false }
  garden = Garden.plant(@ground, near, first_stones) else return false
  time = @time()
  @growth.begin(garden, @ground, near)
  @growth.pause(time)
  @tiles.reshape(@ground)
  @works.lay(edit @tiles, garden.loops, garden.maze.survey.entrance.square, time)
  (@garden, @is_worked_on) = (garden, true)
  @history = History {}
  true
}

// ## Time

// The maze holds still for a trial or a puzzle, so that its shortest routes stay the same.
fn World.holds_still(self) -> Bool { @trial is not none or @puzzle is not none }

// This is `age` rounded for the shaders. After a day or two, a frame is too short to add to an F32.
pub fn World.time(self) -> F32 { F32(@age) }

pub fn World.step(edit self, seconds: F32, pointer: Pointer?) {
  @age += F64(seconds)
  time = @time()
  @tiles.follow_shore(seconds)
  @works.step(time, seconds, @ground)
  (spot, is_pulled) = (pointer.map(it => square_under(it.at)), pointer?.is_pulling == true)
  if @garden is some(garden) { @growth.follow_pointer(garden, @ground, spot, is_pulled) }
  for _ in 0..chores_in(seconds) {
    if @growth.is_due(time) { @grow(is_pulled) }
  }

  @move_walkers(seconds)
}

fn World.grow(edit self, is_pulled: Bool) {
  // Once the gardener has given up, for whatever reason, the maze isn't said to be growing.
  claim if Gardener.tend returned :gave_up(_) { @growth.phase != :growing }

  if @holds_still() { return }
  time = @time()
  edit garden = @garden else return
  match @growth.tend(edit garden, edit @ground, is_pulled) {
    :grew(sprout) => {
      if is_pulled { @is_worked_on = true }
      @growth.pause(time, is_pulled: is_pulled)
      @tiles.reshape(@ground)
      @works.lay(edit @tiles, sprout.loops, sprout.bud.square, time)
    }
    :refused(sprout, :trap(pose)) => {
      if @works.rejection is none and not is_pulled { @growth.pause(time) }
      @works.reject(Rejection { loops: sprout.loops, trap: pose.square, made_at: time })
    }
    :planning | :refused(_, _) | :gave_up(_) | :idle => {}
  }
}
