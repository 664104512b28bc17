// Squares, headings, and the two steps that a walker may take. As on the screen, x runs to the
// right and y runs down.

pub data Square { x: Int, y: Int }

pub table Heading | dx: Int | dy: Int {
  north           | 0       | -1
  east            | 1       | 0
  south           | 0       | 1
  west            | -1      | 0
}

// Where a walker stands, and which way it faces.
pub data Pose { square: Square, heading: Heading }

// A step goes to the square ahead or to the one on the right. Nobody turns on the spot, since two
// such turns would make a U-turn.
pub type Step = straight | right

pub fn Heading.right(self) -> Heading {
  match self {
    :north => :east
    :east => :south
    :south => :west
    :west => :north
  }
}

pub fn Heading.left(self) -> Heading { @right().right().right() }

// The grid wraps round at the ends of Int, far beyond any garden, so that every square has
// neighbors and no proof has an edge to think about.
pub fn Square.toward(self, heading: Heading, distance: Int = 1) -> Square {
  Square { x: @x +% heading.dx * distance, y: @y +% heading.dy * distance }
}

// How many steps apart two squares would be, if there were no hedges and no rules.
pub fn Square.distance_to(self, other: Square) -> Int {
  (@x - other.x).abs() + (@y - other.y).abs()
}

pub fn Pose.after(self, step: Step) -> Pose {
  heading = if step == :right { @heading.right() } else { @heading }
  Pose { square: @square.toward(heading), heading }
}

// The pose from which this step leads here.
pub fn Pose.before(self, step: Step) -> Pose {
  heading = if step == :right { @heading.left() } else { @heading }
  Pose { square: @square.toward(@heading, distance: -1), heading }
}

// The law of the garden, put in terms of geometry so that it shares no mistake with `after`. A step
// lands on the next square of path, facing the way that it went, and that way is either the old
// heading or a quarter turn clockwise from it.
pub spec fn is_legal_step(paved: Set<Square>, from: Pose, to: Pose) -> Bool {
  (dx, dy) = (to.square.x -% from.square.x, to.square.y -% from.square.y)
  is_straight = dx == from.heading.dx and dy == from.heading.dy
  is_right_turn = dx == -from.heading.dy and dy == from.heading.dx
  paved.has(to.square)
    and dx == to.heading.dx
    and dy == to.heading.dy
    and (is_straight or is_right_turn)
}

// Whether a route begins at `start`, and goes by legal steps to the square `end`.
pub spec fn is_walk(paved: Set<Square>, route: [Pose], start: Pose, end: Square) -> Bool {
  route.size > 0
    and route[0] == start
    and route[route.size - 1].square == end
    and every i in 1..route.size { is_legal_step(paved, route[i - 1], route[i]) }
}

// Whether a route is such a walk, and no other takes fewer steps.
pub spec fn is_shortest_walk(paved: Set<Square>, route: [Pose], start: Pose, end: Square) -> Bool {
  is_walk(paved, route, start, end) and every other: List<Pose> {
    if is_walk(paved, other, start, end) { route.size <= other.size }
  }
}

// The two kinds of Step are all that the law allows, and it allows both wherever there's a path.
pub proof fn steps_match_the_law(paved: Set<Square>, from: Pose, to: Pose) {
  claim is_legal_step(paved, from, to)
    == (paved.has(to.square) and (to == from.after(:straight) or to == from.after(:right)))
}
