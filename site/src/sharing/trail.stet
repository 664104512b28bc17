// Draws a route on paper, where there's no color to tell one pass from another. It keeps to the
// right, so a path that's walked both ways has two lines, and no two turns touch.
import shading { Vec2 }
import ../places { forward, middle_of }
import ../rules/grid { Heading, Pose }

// These are in squares.
const lane: F32 = 0.38
const line_width = 0.13

pub fn draw(route: [Pose]) -> Text {
  points = List.filled_by(route.size, i => point_at(route, i))
  bridges = find_bridges(route).map(it => line(span(it))).join("")
  """
    <g fill="none" stroke="black" stroke-width="{line_width}" stroke-linejoin="round">
    <path id="route" d="{line(points)}"/>
    <path id="gaps" stroke="white" stroke-width="0.5" d="{bridges}"/>
    <path id="bridges" stroke-linecap="square" d="{bridges}"/>
    </g>
    <path id="arrowheads" fill="black" d="{arrowheads(route)}"/>
    """
}

fn in_lane(pose: Pose) -> Vec2 {
  middle_of(pose.square) + forward(pose.heading.right()) * lane
}

// A turn is at the inside of its corner, and the last step stops short of the flag.
fn point_at(route: [Pose], i: Int) -> Vec2 {
  pose = route[i]
  next = route.get(i + 1) else return in_lane(pose) - forward(pose.heading) * 0.4
  if next.heading == pose.heading { return in_lane(pose) }
  in_lane(pose) + forward(next.heading.right()) * lane
}

// The poses from which a route goes straight on.
fn straights(route: [Pose]) -> List<Pose> {
  List
    .filled_by(route.size - 1, i => i)
    .filter(i => route[i].heading == route[i + 1].heading)
    .map(i => route[i])
}

// Where the route crosses itself, the pass that goes east or west is drawn over the other.
fn find_bridges(route: [Pose]) -> List<Pose> {
  passes = straights(route)
  under = Set.of(passes.filter(it => it.heading.dx == 0).map(it => it.square))
  passes.filter(it => it.heading.dx != 0 and under.has(it.square))
}

fn span(pose: Pose) -> [Vec2; 2] {
  [in_lane(pose) - forward(pose.heading) * 0.6, in_lane(pose) + forward(pose.heading) * 0.6]
}

// Paths only meet where x and y are both even, so every other square has room for an arrowhead. The
// gate has its own arrow.
fn arrowheads(route: [Pose]) -> Text {
  last = route.size - 1
  between = route[1..last].filter(it => (it.square.x + it.square.y) % 2 != 0)
  heads = between.map(it => arrowhead(in_lane(it) + forward(it.heading) * 0.2, it.heading))
  heads.join("")
    + arrowhead(point_at(route, last) + forward(route[last].heading) * 0.08, route[last].heading)
}

fn arrowhead(tip: Vec2, heading: Heading) -> Text {
  (base, aside) = (tip - forward(heading) * 0.55, forward(heading.right()) * 0.25)
  line([tip, base + aside, base - aside]) + "z"
}

fn line(points: [Vec2]) -> Text {
  "M" + points.map(it => "{it.x.to_fixed(2)} {it.y.to_fixed(2)}").join("L")
}
