// Plays whole sessions at random, and checks the world after each deed against a plain account of
// the rules, which has its own steps and its own search.
import shading { Vec2, vec2 }
import ./garden/brush { Brush, Line }
import ./garden/island
import ./garden/shapes { Shape }
import ./picture/scene { Scene }
import ./rules/grid { Pose, Square, Step }
import ./rules/ways { walks_to }
import ./sharing/handout { Handout }
import ./sharing/paper
import ./status { Status }
import ./testing/sheets { squares_in }
import ./testing/worlds { run, world_of }
import ./world/world { Pointer, World }

// Some of these are beyond the part of the lake that can be painted.
type Coordinate = Int where -60 <= it <= 60
data Spot { x: Coordinate, y: Coordinate }

fn Spot.square(self) -> Square { Square { x: @x, y: @y } }

fn Spot.point(self) -> Vec2 { vec2(F32(@x), F32(@y)) }

type Deed =
  | paint(Brush, Spot, Spot)
  | plant(Spot)
  | tap(Spot)
  | point(Spot)
  | pull(Spot)
  | order
  | try_it(choices: [Step; 4])
  | steer(Step)
  | leave
  | puzzle(taps: [Spot; 2])
  | hardest
  | back
  | open_link
  | undo

// ## The rules, plainly

// A walker is its place and its last step, as (x, y, dx, dy).
type Walker = (Int, Int, Int, Int)

fn walker_at(pose: Pose) -> Walker {
  (pose.square.x, pose.square.y, pose.heading.dx, pose.heading.dy)
}

fn moves(paved: Set<Square>, walker: Walker) -> List<Walker> {
  (x, y, dx, dy) = walker
  [(x + dx, y + dy, dx, dy), (x - dy, y + dx, -dy, dx)].filter(it => paved.has(Square {
    x: it.0,
    y: it.1,
  }))
}

fn fewest_steps(paved: Set<Square>, from: Pose, goal: Square) -> Int {
  var walkers = Set.of([walker_at(from)]), steps = 0
  while not walkers.any(it => (it.0, it.1) == (goal.x, goal.y)) {
    var next = Set<Walker>()
    for walker in walkers {
      for moved in moves(paved, walker) { next.add(moved) }
    }

    walkers = next
    steps += 1
    expect steps <= 4 * paved.size
  }

  steps
}

fn is_legal(paved: Set<Square>, route: [Pose], from: Pose) -> Bool {
  for i in 1..route.size {
    if not moves(paved, walker_at(route[i - 1])).has(walker_at(route[i])) { return false }
  }

  route[0] == from
}

// The squares are tried from the northwest, so the first of a tie is kept.
fn hardest_square(paved: Set<Square>, gate: Pose) -> Square {
  var hardest = gate.square, most_steps = 0
  for square in paved.map(it => it).sorted_by(it => (it.y, it.x)) {
    (steps, ways) = walks_to(paved, gate.square, square)
    if ways == 1 and steps > most_steps { (hardest, most_steps) = (square, steps) }
  }

  hardest
}

// Whether a square is within a hedge's reach of a path.
fn is_beside_path(paved: Set<Square>, square: Square) -> Bool {
  paved.any(it => (it.x - square.x).pow(2) + (it.y - square.y).pow(2) <= 5)
}

// ## A session

// The last stroke, as the land before it and after it, or else the last order.
type Slip = nothing | stroke(before: List<Bool>, after: List<Bool>) | order

// `gate`, `paved`, `stones` and `flag` are what the person has seen so far.
data Session {
  world: World,
  gate: Pose? = none,
  paved: Set<Square> = Set(),
  stones: Int = 0,
  has_worked: Bool = false,
  flag: Square? = none,
  tapped_flag: Square? = none,
  slip: Slip = :nothing,
}

fn Session.new(shape: Shape, seed: Int) -> Session {
  var session = Session { world: world_of(shape, seed: seed) }
  if shape != :open_water { session.note_entrance() }
  session
}

fn Session.note_entrance(edit self) {
  expect @gate is none
  (@gate, @stones) = (@world.garden?.maze.survey.entrance, 1500)
  expect @gate?.heading == :north
  @check()
}

fn Session.perform(edit self, deed: Deed) {
  var pointer: Pointer? = none
  match deed {
    :paint(brush, from, to) => {
      before = @land()
      @world.paint(Line(brush, from.point(), to.point()))
      @world.end_stroke()
      expect @flag is none or @land() == before
      if @land() != before { (@has_worked, @slip) = (true, :stroke(before, @land())) }
    }
    :plant(spot) => if @world.plant(spot.square()) {
      (@has_worked, @slip) = (true, :nothing)
      @note_entrance()
    }
    :tap(spot) => @tap(spot.square())
    :point(spot) => pointer = Pointer { at: spot.point() }
    :pull(spot) => pointer = Pointer { at: spot.point(), is_pulling: true }
    :order => {
      @world.order_stones()
      if @gate is not none {
        (@stones, @has_worked, @slip) = (@stones + 300, true, :order)
      }
    }
    :try_it(choices) => {
      @world.start_trial()
      expect (@world.trial is none) == (@gate is none)
      for step in choices { @steer(step) }
    }
    :steer(step) => @steer(step)
    :leave => @world.end_trial()
    :puzzle(taps) => {
      @world.start_puzzle()
      if @gate is some(gate) and @world.trial is none {
        @flag = @tapped_flag else hardest_square(@paved, gate)
        expect @world.fleet.lanterns.is_empty()
      }

      @check()
      for spot in taps { @tap(spot.square()) }
      @check_handouts()
    }
    :hardest => {
      @world.choose_hardest()
      if @gate is some(gate) and @can_move_flag() {
        (@flag, @tapped_flag) = (hardest_square(@paved, gate), none)
      }
    }
    :open_link => if @world.handout() is some(handout) {
      @world = World.open(Handout.from_link(handout.to_link()) else panic("it's sound"), 1)
      (@tapped_flag, @has_worked, @slip) = (@flag, false, :nothing)
    }
    :back => {
      @world.end_puzzle()
      if @can_move_flag() { @flag = none }
    }
    :undo => @undo()
  }

  @check()
  loops = @world.garden?.loops.size
  run(edit @world, 1, pointer: pointer)
  if deed is :pull(_) and @world.garden?.loops.size != loops { @has_worked = true }
  expect (@world.trial is none and @flag is none) or @world.garden?.maze.survey.paved == @paved
  @check()

  // Listing what there is to draw would panic at anything that stood off the map.
  _ = Scene.of(@world)
}

fn Session.land(self) -> List<Bool> { @world.ground.inland.map(it => it > 0) }

// The land and the stones that an Undo ought to leave.
fn Session.undone(self) -> (List<Bool>, Int) {
  var land = @land(), stones = @stones
  if @flag is not none or @world.trial is not none { return (land, stones) }
  match @slip {
    :nothing => {}
    :order => if stones - 300 >= @paved.size { stones -= 300 }
    :stroke(before, after) => for i in 0..land.size {
      if before[i] == after[i] { continue }
      if before[i] or not is_beside_path(@paved, island.square_at(i)) { land[i] = before[i] }
    }
  }

  (land, stones)
}

fn Session.undo(edit self) {
  (land, stones) = @undone()
  has_effect = (land, stones) != (@land(), @stones)
  expect @world.can_undo() == has_effect
  lanterns = copy @world.fleet.lanterns
  @world.undo()
  expect @land() == land and @world.fleet.lanterns == lanterns
  @stones = stones
  if has_effect { @slip = :nothing }
}

fn Session.can_move_flag(self) -> Bool { @flag is not none and @world.trial is none }

fn Session.tap(edit self, spot: Square) {
  if not @world.is_setting_puzzle() {
    @world.send_lantern(spot)
  } else if not @world.move_flag(spot) {
    gate = @gate else panic("a puzzle has a maze")
    expect @paved.all(square => square.distance_to(spot) >= gate.square.distance_to(spot))
    return
  }

  gate = @gate else return
  lantern = @world.fleet.lanterns.last() else panic("one was sent")
  goal = lantern.out.end().square
  if @can_move_flag() { (@flag, @tapped_flag, @has_worked) = (goal, goal, true) }
  expect @paved.all(square => square.distance_to(spot) >= goal.distance_to(spot))
  expect lantern.out.steps() == fewest_steps(@paved, gate, goal)
  expect lantern.back.steps() == fewest_steps(@paved, lantern.out.end(), gate.square)
}

fn Session.steer(edit self, step: Step) {
  before = copy @world.trial
  @world.steer(step)
  (some(was), some(now)) = (before, @world.trial) else return
  if was.ends_at_goal() {
    expect now.walk.route == was.walk.route
  } else {
    is_straight = now.walk.route[was.walk.route.size].heading == was.walk.end().heading
    expect now.walk.route.starts_with(was.walk.route) and is_straight == (step == :straight)
  }
}

fn Session.check(edit self) {
  expect @world.is_worked_on == @has_worked
  expect (@world.garden is none) == (@gate is none)
  (some(garden), some(gate)) = (@world.garden, @gate) else return
  paved = garden.maze.survey.paved
  expect garden.maze.survey.entrance == gate and @paved.all(square => paved.has(square))
  expect paved.all(square => @world.ground.inland_at(square) >= 2.2)
  expect paved.all(square => @world.tiles.is_paved(square))
  expect @world.tiles.all.count(tile => tile.paved_at < 1e6) == paved.size

  status = Status.of(@world)
  expect (status.paved, status.pile) == (paved.size, @stones - paved.size)
  @paved = paved
  @check_walkers(gate)
  @check_puzzle(gate)
}

fn Session.check_puzzle(self, gate: Pose) {
  expect @world.puzzle?.flag == @flag
  puzzle = @world.puzzle else return
  (steps, ways) = walks_to(@paved, gate.square, puzzle.flag)
  expect (puzzle.distance.steps, "{puzzle.distance.ways}") == (steps, "{ways}") and steps > 0
  expect @world.trial is none or @world.trial?.goal == @flag
}

fn Session.check_handouts(self) {
  (some(handout), some(gate), some(flag)) = (@world.handout(), @gate, @flag) else return
  for svg in [paper.sheet(handout.garden, flag), paper.answer(handout.garden, flag, "")] {
    expect Set.of(squares_in(svg, "paths")) == @paved
    expect squares_in(svg, "arrow") + squares_in(svg, "flag") == [gate.square, flag]
  }

  opened = Handout.from_link(handout.to_link()) else panic("a garden that was grown is sound")
  paths = opened.garden.maze.survey
  expect (paths.paved, paths.entrance, opened.puzzle.flag) == (@paved, gate, flag)
  expect opened.garden.maze.pile == @stones - @paved.size and opened.ground == @world.ground
}

fn Session.check_walkers(self, gate: Pose) {
  for visitor in @world.crowd.visitors { expect is_legal(@paved, visitor.walk.route, gate) }
  for lantern in @world.fleet.lanterns {
    expect is_legal(@paved, lantern.out.route, gate)
    expect is_legal(@paved, lantern.back.route, lantern.out.end())
    expect lantern.back.end().square == gate.square
  }

  trial = @world.trial else return
  expect is_legal(@paved, trial.walk.route, gate)
  expect trial.fewest_steps == fewest_steps(@paved, gate, trial.goal)
  expect (fewest_steps(@paved, trial.walk.end(), trial.goal) == 0) == trial.ends_at_goal()
  expect trial.ends_at_goal() or moves(@paved, walker_at(trial.walk.end())).size == 2
}

test "whatever a person does to any garden, its rules hold" (
  shape: Shape,
  seed: u8,
  deeds: [Deed; 12],
) {
  set_time_limit(120s)
  var session = Session(shape, seed)
  for deed in deeds { session.perform(deed) }
}

// Deeds that are all drawn at random would seldom plant an entrance on the lawn that they painted.
test "whatever a person does to an island of her own, its rules hold" (
  stroke: (Spot, Spot),
  entrance: Spot,
  seed: u8,
  deeds: [Deed; 12],
) {
  set_time_limit(120s)
  var session = Session(:open_water, seed)
  session.perform(:paint(:land, stroke.0, entrance))
  session.perform(:paint(:land, entrance, stroke.1))
  session.perform(:plant(entrance))
  for deed in deeds { session.perform(deed) }
}

// Nor would they often undo a stroke that the maze has since grown onto.
test "whatever comes between a slip and its Undo, the rules hold" (
  shape: Shape,
  seed: u8,
  slips: [(Brush, Spot, Deed); 3],
) {
  set_time_limit(120s)
  var session = Session(shape, seed)
  for (brush, spot, between) in slips {
    session.perform(:paint(brush, Spot { x: 0, y: 0 }, spot))
    for deed in [between, :pull(spot), :undo, :leave, :back, :undo] { session.perform(deed) }
  }

  session.world.start_puzzle()
  if session.world.handout() is some(it) { expect Handout.from_link(it.to_link()) is not none }
}
