// Everything that's on the lake, and how it changes as time passes. None of it is kept on the GPU,
// so a garden outlasts the loss of one.
import random { Rng }
import shading { Vec2, vec2 }
import ../garden/garden { Garden }
import ../garden/gardener { Gardener }
import ./growth { Growth, chores_in }
import ../garden/island { Island }
import ../garden/shapes { Shape }
import ../garden/stones { first_stones, stones_per_delivery }
import ../garden/stroke { Stroke }
import ../picture/tiles { Tiles }
import ../places { square_under }
import ../rules/grid { Square, Step }
import ../rules/puzzle { Puzzle }
import ../sharing/handout { Handout }
import ../walkers/fleet { Fleet }
import ../walkers/lanterns { Sender, find_detour }
import ../walkers/trial { Trial }
import ../walkers/visitors { Crowd }
import ./works { Rejection, Works }

pub table Brush | radius: Int {
  land          | 7
  water         | 3
}

// A pointer that's held down pulls the maze toward it.
pub data Pointer { at: Vec2, is_pulling: Bool = false, brush: Brush? = none }

// What Undo would take back.
pub type Change = stroke(Stroke) | order

// `tapped_flag` is where the flag was last placed, if that was by a tap.
// `stroke` is the one that's under way.
pub type World {
  pub readonly ground: Island,
  pub readonly garden: Garden? = none,
  pub readonly growth: Growth,
  pub readonly tiles: Tiles,
  pub readonly works: Works,
  pub readonly fleet: Fleet = Fleet(),
  pub readonly crowd: Crowd = Crowd(),
  pub readonly trial: Trial? = none,
  pub readonly puzzle: Puzzle? = none,
  pub readonly tapped_flag: Square? = none,
  pub readonly is_worked_on: Bool = false,
  pub readonly stroke: Stroke? = none,
  pub readonly last_change: Change? = none,
  age: F64 = 0.0,
  rng: Rng,
}
  claim every method { @keeps_garden_of(old self) }
  // A person's work is never forgotten, and only these can count as work.
  claim every method {
    if old @is_worked_on { @is_worked_on }
  }
  claim every method except [plant, paint, order_stones, move_flag, step, grow] {
    @is_worked_on == old @is_worked_on
  }
  // Stones come with the entrance and with an order, and go with an Undo, and in no other way.
  claim every method except [plant, order_stones, undo] { @stones() == old @stones() }
  // However orders and Undos are mixed, no stones go back that weren't ordered.
  claim every method {
    if (old self).stones_add_up() { @stones_add_up() }
  }
  // Undo can't reach back past the entrance, not even to a stroke that was still under way.
  claim every method {
    if old @garden is none and @garden is not none { @last_change is none and @stroke is none }
  }
  // Nothing else takes the place of the last stroke or order, and only a brush adds to a stroke.
  claim every method except [plant, end_stroke, order_stones, undo] {
    identical(@last_change, old @last_change)
  }
  claim every method except [plant, start_stroke, paint, end_stroke] {
    identical(@stroke, old @stroke)
  }
  // The maze holds still for a trial, or the trial's route and its target would go out of date.
  claim every method {
    if old @trial is not none and old @garden is some(before) {
      @garden is some(garden) and identical(garden.maze.survey, before.maze.survey)
    }
  }
  // Nothing but a person's choice takes a trial any farther.
  claim every method except [start_trial, steer, end_trial] {
    if old @trial is some(before) {
      @trial is some(trial) and trial.goal == before.goal and trial.walk.route == before.walk.route
    }
  }
  // A puzzle holds the maze and its island still, and its figures are those of that maze.
  claim every method {
    if old @puzzle is not none and old @garden is some(before) {
      @garden is some(garden)
        and identical(garden.maze.survey, before.maze.survey)
        and identical(@ground, old @ground)
    }
  }
  claim if @puzzle is some(puzzle) { @garden is some(garden) and puzzle.is_in(garden.maze.survey) }
  // Only a person moves the flag, and it stays put for a trial, which goes to it.
  claim every method except [start_puzzle, choose_hardest, move_flag, end_puzzle] {
    @puzzle == old @puzzle and @tapped_flag == old @tapped_flag
  }
  claim if @puzzle is some(puzzle) and @trial is some(trial) { trial.goal == puzzle.flag }
  // Everyone who's on the move has a route that's legal in this world's maze.
  claim if @trial is some(trial) { @garden is some(garden) and trial.is_in(garden.maze.survey) }
  claim every lantern in @fleet.lanterns {
    @garden is some(garden) and lantern.is_in(garden.maze.survey)
  }
  claim if @garden is some(garden) {
    @crowd.is_in(garden.maze.survey)
  } else {
    @crowd.visitors.is_empty()
  }

// Once a garden is planted it stays, with its gate and all of its paths.
pub spec fn World.keeps_garden_of(self, earlier: World) -> Bool {
  if earlier.garden is some(before) {
    @garden is some(garden) and garden.maze.has_grown_from(before.maze)
  }
}

// All the stones that there are, whether they're in the pile or in a path.
pub spec fn World.stones(self) -> Int {
  garden = @garden else return 0
  garden.maze.pile + garden.maze.survey.paved.size
}

// They come to the first 1,500 and 300 for each order, counting any that Undo could take back.
pub spec fn World.stones_add_up(self) -> Bool {
  if @garden is none {
    @last_change is not some(:order)
  } else {
    @stones() % 300 == 0 and @stones() >= if @last_change is some(:order) { 1800 } else { 1500 }
  }
}

pub fn World.new(shape: Shape, reach: Vec2, seed: Int) -> World {
  claim result.stones_add_up() and result.last_change is none and result.stroke is none
  claim result.stones() == if result.garden is none { 0 } else { first_stones }
  claim not result.is_worked_on

  ground = shape.island(reach)
  var world = World {
    tiles: Tiles(ground),
    works: Works { barge: vec2(reach.x - 4, reach.y * -0.85) },
    ground,
    growth: Growth(seed),
    rng: random.stream(seed, 1),
  }

  // The entrance that comes with an island is nobody's work.
  _ = world.plant(shape.place_for_entrance(reach))
  World { ..world, is_worked_on: false }
}

// A garden that was handed out opens in Try it, with its paths laid and its hedges grown.
pub fn World.open(handout: Handout, seed: Int) -> World {
  claim identical(result.handout(), some(handout)) and result.tapped_flag == handout.puzzle.flag
  claim result.trial is not none and not result.is_worked_on and result.works.traps_refused == 0
  claim result.last_change is none and result.stroke is none
  claim if handout.stones_add_up() { result.stones_add_up() }

  (ground, garden, flag) = (handout.ground, handout.garden, handout.puzzle.flag)
  var growth = Growth(seed)
  growth.begin(garden, ground, garden.maze.survey.entrance.square)
  World {
    tiles: Tiles.grown(ground, garden),
    ground,
    garden,
    growth,
    works: Works { barge: works.mooring_off(ground) },
    trial: Trial(garden.maze, flag),
    puzzle: handout.puzzle,
    tapped_flag: flag,
    rng: random.stream(seed, 1),
  }
}

// ## What a person can do

// Returns false if there's no room here, or there's an entrance already.
pub fn World.plant(edit self, near: Square) -> Bool {
  claim if result {
    old @garden is none and @stones() == first_stones and @is_worked_on
  } else {
    identical(self, old self)
  }

  if @garden is not none { return false }
  garden = Garden.plant(@ground, near, first_stones) else return false
  time = @time()
  @growth.begin(garden, @ground, near)
  @growth.pause(time)
  @tiles.reshape(@ground)
  @works.lay(edit @tiles, garden.loops, garden.maze.survey.entrance.square, time)
  (@garden, @is_worked_on) = (garden, true)
  (@stroke, @last_change) = (none, none)
  true
}

pub fn World.start_stroke(edit self) {
  claim @stroke is not none
  claim every square: Square {
    @found_by_stroke(square) == (old self).found_by_stroke(square)
  }

  if @stroke is none { @stroke = Stroke() }
}

// Adds a line to the stroke that's under way, or starts a stroke with it.
pub fn World.paint(edit self, brush: Brush, from: Vec2, to: Vec2) {
  // A stroke has every square that it changed, as it found it, and no other.
  claim every square: Square {
    was_land = (old @ground).has_land(square)
    is_new = (old self).found_by_stroke(square) is none and @ground.has_land(square) != was_land
    if is_new {
      @found_by_stroke(square) == was_land
    } else {
      @found_by_stroke(square) == (old self).found_by_stroke(square)
    }
  }

  if @puzzle is not none { return }
  dabs = ((to - from).length() / 2).to_int_clamped(0, 200) + 1
  var squares = List<Square>()
  for dab in 0..=dabs {
    squares.extend(island.disc(square_under(from.mix(to, F32(dab) / F32(dabs))), brush.radius))
  }

  changed = @reshape(squares, brush == :land)
  if not changed.is_empty() { @is_worked_on = true }
  var stroke = @stroke.take() else Stroke()
  stroke.note(changed, brush == :land)
  @stroke = stroke
}

// Whether a square was land before the stroke that's under way, or none if that hasn't changed it.
spec fn World.found_by_stroke(self, square: Square) -> Bool? {
  stroke = @stroke else return none
  stroke.was_land.get(square)
}

pub fn World.end_stroke(edit self) {
  claim @stroke is none
  claim if old @stroke is some(stroke) and not stroke.was_land.is_empty() {
    @last_change is some(:stroke(last)) and identical(last, stroke)
  } else {
    identical(@last_change, old @last_change)
  }

  stroke = @stroke.take() else return
  if not stroke.was_land.is_empty() { @last_change = :stroke(stroke) }
}

spec fn World.has_path_near(self, square: Square) -> Bool {
  @garden is some(garden) and garden.has_path_near(square)
}

// Whether this square isn't yet land, or water, and may become so.
fn World.can_reshape(self, square: Square, is_land: Bool) -> Bool {
  @ground.would_change(square, is_land) and (is_land or @garden?.stands_on(square) != true)
}

// Makes land or water of some squares, and returns those that changed.
fn World.reshape(edit self, squares: [Square], is_land: Bool) -> List<Square> {
  proved require @puzzle is none
  claim identical(@garden, old @garden) and identical(@fleet, old @fleet)
  claim every square: Square {
    is_changed = squares.has(square) and (old self).can_reshape(square, is_land)
    result.has(square) == is_changed
      and @ground.has_land(square)
        == if is_changed { is_land } else { (old @ground).has_land(square) }
  }

  changed = squares.filter(square => @can_reshape(square, is_land))
  if not @ground.paint(changed, is_land) { return [] }
  @tiles.reshape(@ground)
  if @garden is some(garden) { @growth.follow_shore(garden, @ground) }
  changed
}

pub fn World.order_stones(edit self) {
  claim @stones() == if old @garden is none { 0 } else { old @stones() + stones_per_delivery }
  claim @is_worked_on == (old @is_worked_on or @garden is not none)
  claim if @garden is not none { @last_change is some(:order) }

  edit garden = @garden else return
  garden.deliver(stones_per_delivery)
  @growth.follow_pile(garden)
  (@is_worked_on, @last_change) = (true, :order)
}

// A spot that isn't on a path gets its lantern at the nearest square that is.
pub fn World.send_lantern(edit self, spot: Square, sender: Sender = :person) {
  claim @has_sent_lantern_to(spot)

  garden = @garden else return
  @fleet.send(garden.maze, garden.nearest_path(spot), sender)
}

pub spec fn World.has_sent_lantern_to(self, spot: Square) -> Bool {
  if @garden is some(garden) {
    @fleet.lanterns.last() is some(sent)
      and sent.out.route.last() is some(arrival)
      and garden.is_nearest_path(arrival.square, spot)
      and sent.is_shortest_trip(garden.maze, arrival.square)
  }
}

pub fn World.start_trial(edit self) {
  claim if @garden is some(garden) {
    @trial is some(trial) and trial.has_made_no_choice(garden.maze.survey)
  }

  garden = @garden else return
  goal = if @puzzle is some(puzzle) { puzzle.flag } else { find_detour(garden.maze, edit @rng) }
  @trial = Trial(garden.maze, goal)
  @fleet.put_out()
}

pub fn World.steer(edit self, step: Step) {
  claim @follows_choice(old self, step)
  claim never panics
  claim terminates

  if edit @trial is some(trial) and @garden is some(garden) { trial.steer(garden.maze, step) }
}

pub spec fn World.follows_choice(self, earlier: World, step: Step) -> Bool {
  if earlier.trial is some(before) and @garden is some(garden) {
    @trial is some(trial) and trial.follows_choice(before, step, garden.maze.survey)
  }
}

pub fn World.end_trial(edit self) { @trial = none }

// ## Undo

// A stroke goes back wherever the maze doesn't stand on it. An order goes back whole or not at all,
// so that the stones still add up.
pub fn World.can_undo(self) -> Bool {
  if @holds_still() or @stroke is not none { return false }
  match @last_change {
    none => false
    some(:stroke(stroke)) =>
      stroke.was_land.any((square, was_land) => @can_reshape(square, was_land))
    some(:order) => @garden is some(garden) and garden.maze.pile >= stones_per_delivery
  }
}

pub fn World.undo(edit self) {
  claim @has_undone(old self)
  claim if old @holds_still() or old @stroke is not none { identical(self, old self) }

  // There's one step, and the button is never enabled in vain.
  claim not @can_undo() and identical(@fleet, old @fleet)
  claim if (old self).can_undo() {
    @last_change is none
      and (@stones() != old @stones()
        or any square: Square { @ground.has_land(square) != (old @ground).has_land(square) })
  } else {
    identical(self, old self)
  }

  // No path or hedge is left in the lake.
  claim if @garden is some(garden) {
    every square: Square {
      if garden.has_path_near(square) and (old @ground).has_land(square) {
        @ground.has_land(square)
      }
    }
  }

  if not @can_undo() { return }
  match @last_change.take() else panic("there's something to undo") {
    :stroke(stroke) => {
      _ = @reshape(stroke.found_as(true), true)
      _ = @reshape(stroke.found_as(false), false)
    }
    :order => {
      edit garden = @garden else panic("an order needs a garden")
      garden.send_back(stones_per_delivery)
      @growth.follow_pile(garden)
    }
  }
}

// The last change has gone back as far as the maze allows, and no other square or stone has moved.
pub spec fn World.has_undone(self, earlier: World) -> Bool {
  is_free = earlier.trial is none and earlier.puzzle is none and earlier.stroke is none
  match earlier.last_change {
    some(:stroke(stroke)) if is_free => @stones() == earlier.stones() and every square: Square {
      @ground.has_land(square) == match stroke.was_land.get(square) {
        some(true) => true
        some(false) if not earlier.has_path_near(square) => false
        else => earlier.ground.has_land(square)
      }
    }
    some(:order) if is_free and earlier.garden is some(garden) and garden.maze.pile >= 300 =>
      @stones() == earlier.stones() - 300 and identical(@ground, earlier.ground)
    else => identical(self, earlier)
  }
}

// ## The puzzle

// Whether there's a flag that may be moved.
pub fn World.is_setting_puzzle(self) -> Bool { @puzzle is not none and @trial is none }

pub fn World.start_puzzle(edit self) {
  claim @tapped_flag == old @tapped_flag
  claim if @garden is some(garden) and @trial is none {
    @fleet.lanterns.is_empty() and @puzzle is some(puzzle) and match @tapped_flag {
      some(flag) => puzzle.flag == flag
      none => puzzle.is_hardest(garden.maze.survey)
    }
  }

  if @trial is not none { return }
  garden = @garden else return
  @puzzle = match @tapped_flag {
    some(flag) => Puzzle.at(garden.maze, flag) else panic("paths are never removed")
    none => Puzzle.hardest(garden.maze)
  }

  @fleet.put_out()
}

pub fn World.choose_hardest(edit self) {
  claim if (old self).is_setting_puzzle() { @has_hardest_flag() } else { identical(self, old self) }

  if not @is_setting_puzzle() { return }
  garden = @garden else return
  (@puzzle, @tapped_flag) = (Puzzle.hardest(garden.maze), none)
}

pub spec fn World.has_hardest_flag(self) -> Bool {
  @tapped_flag is none
    and @garden is some(garden)
    and @puzzle is some(puzzle)
    and puzzle.is_hardest(garden.maze.survey)
}

// Sends a lantern, and moves the flag to its square. Returns false if that would be the gate.
pub fn World.move_flag(edit self, spot: Square) -> Bool {
  proved require @is_setting_puzzle()
  claim if result { @has_moved_flag_to(spot) } else { identical(self, old self) }
  claim result == not (old self).is_at_gate(spot)

  garden = @garden else panic("a puzzle has a maze")
  puzzle = Puzzle.at(garden.maze, garden.nearest_path(spot)) else return false
  (@tapped_flag, @is_worked_on) = (puzzle.flag, true)
  @puzzle = puzzle
  @send_lantern(spot)
  true
}

pub spec fn World.has_moved_flag_to(self, spot: Square) -> Bool {
  @has_sent_lantern_to(spot)
    and @is_worked_on
    and @puzzle is some(puzzle)
    and @tapped_flag == puzzle.flag
    and @fleet.lanterns.last() is some(sent)
    and sent.out.route.last()?.square == puzzle.flag
}

// Whether a lantern that's sent to this spot would stay at the gate.
pub spec fn World.is_at_gate(self, spot: Square) -> Bool {
  @garden is some(garden) and garden.nearest_path(spot) == garden.maze.survey.entrance.square
}

pub fn World.end_puzzle(edit self) {
  claim @tapped_flag == old @tapped_flag and not @is_setting_puzzle()

  if @is_setting_puzzle() { @puzzle = none }
}

pub fn World.handout(self) -> Handout? {
  claim (result is none) == (@puzzle is none)
  claim if result is some(it) {
    identical(it.ground, @ground) and identical(some(it.garden), @garden) and it.puzzle == @puzzle
  }

  Handout(@ground, try @garden, try @puzzle)
}

// ## Time

// The maze holds still for a trial or a puzzle, so that its shortest routes stay the same.
fn World.holds_still(self) -> Bool { @trial is not none or @puzzle is not none }

// This is `age` rounded for the shaders. After a day or two, a frame is too short to add to an F32.
pub fn World.time(self) -> F32 { F32(@age) }

pub fn World.step(edit self, seconds: F32, pointer: Pointer?) {
  @age += F64(seconds)
  time = @time()
  @tiles.follow_shore(seconds)
  @works.step(time, seconds, @ground)
  (spot, is_pulled) = (pointer.map(it => square_under(it.at)), pointer?.is_pulling == true)
  if @garden is some(garden) { @growth.follow_pointer(garden, @ground, spot, is_pulled) }
  for _ in 0..chores_in(seconds) {
    if @growth.is_due(time) { @grow(is_pulled) }
  }

  @move_walkers(seconds)
}

fn World.move_walkers(edit self, seconds: F32) {
  @move_trial(seconds)
  garden = @garden else return
  (time, may_send) = (@time(), not @holds_still())
  @fleet.step(garden.maze, time, seconds, may_send, edit @rng)
  @crowd.step(garden.maze, seconds, edit @rng)
}

// After a longer way than was needed, a lantern shows the shortest.
fn World.move_trial(edit self, seconds: F32) {
  edit trial = @trial else return
  if trial.is_solved() { return }
  trial.step(seconds)
  if trial.is_solved() and trial.walk.steps() > trial.fewest_steps {
    @send_lantern(trial.goal, sender: :garden)
  }
}

fn World.grow(edit self, is_pulled: Bool) {
  // Once the gardener has given up, for whatever reason, the maze isn't said to be growing.
  claim if Gardener.tend returned :gave_up(_) { @growth.phase != :growing }

  if @holds_still() { return }
  time = @time()
  edit garden = @garden else return
  match @growth.tend(edit garden, edit @ground, is_pulled) {
    :grew(sprout) => {
      if is_pulled { @is_worked_on = true }
      @growth.pause(time, is_pulled: is_pulled)
      @tiles.reshape(@ground)
      @works.lay(edit @tiles, sprout.loops, sprout.bud.square, time)
    }
    :refused(sprout, :trap(pose)) => {
      if @works.rejection is none and not is_pulled { @growth.pause(time) }
      @works.reject(Rejection { loops: sprout.loops, trap: pose.square, made_at: time })
    }
    :planning | :refused(_, _) | :gave_up(_) | :idle => {}
  }
}
