// Draws a puzzle for a book, in black on white, on one A4 page.
import ../garden/garden { Bounds, Garden }
import ../rules/grid { Square }
import ../rules/survey { Survey }
import ./trail

const instructions =
  "Start at the arrow and reach the flag. Never turn left or turn back. A bend counts as a turn."

// These are in millimeters. The maze is centered in a frame above the words.
const frame_middle = (105.0, 136.0)
const frame_size = (180.0, 236.0)
const largest_square = 12.0

// These are in squares. Paths are drawn broad and walls thin, which leaves room for a pencil.
const half_path: F32 = 0.8
const wall: F32 = 0.4

pub fn sheet(garden: Garden, flag: Square) -> Text {
  claim never uses Survey.route_to

  page(garden, flag, "", "")
}

pub fn answer(garden: Garden, flag: Square, caption: Str) -> Text {
  route = trail.draw(garden.maze.way_to(flag))
  page(garden, flag, route, "<text x=\"105\" y=\"276\">{caption}</text>")
}

// This is plain text, since an Html can't have the style that stops a browser from adding margins
// and a second page. Only numbers and the program's own sentences go into it. A dotted ring makes
// the flag easy to find among the walls.
fn page(garden: Garden, flag: Square, route: Str, caption: Str) -> Text {
  paved = garden.maze.survey.paved.map(it => it).sorted_by(it => (it.y, it.x))
  gate = garden.maze.survey.entrance.square
  """
    <svg xmlns="http://www.w3.org/2000/svg" width="210mm" height="297mm" viewBox="0 0 210 297">
    <style>@page \{ size: A4; margin: 0 }</style>
    <defs>
    <pattern id="hatch" width="0.5" height="0.5" patternUnits="userSpaceOnUse" patternTransform="rotate(45)">
    <rect width="0.12" height="0.5" fill="black"/>
    </pattern>
    </defs>
    <rect width="210" height="297" fill="white"/>
    <g id="maze" transform="{placement(garden.bounds())}">
    <path id="courts" fill="url(#hatch)" d="{courts(garden)}"/>
    <path id="walls" fill="black" d="{blocks(paved, half_path + wall)}"/>
    <path id="paths" fill="white" d="{blocks(paved, half_path)}"/>
    <path id="arrow" fill="black" d="M{gate.x} {gate.y}m0.3 -0.85l0.42 0.75h-0.27v0.65h-0.3v-0.65h-0.27z"/>
    <path id="flag" fill="black" d="M{flag.x} {flag.y}m-0.22 -0.7h0.82l-0.2 0.33l0.2 0.33h-0.66v0.74h-0.16z"/>
    <path id="ring" fill="none" stroke="black" stroke-width="0.14" stroke-linecap="round" stroke-dasharray="0 0.35" d="M{flag.x} {flag.y}m-1.67 0a1.67 1.67 0 0 1 3.34 0a1.67 1.67 0 0 1 -3.34 0"/>
    {route}
    </g>
    <g font-family="Times New Roman, Times, Liberation Serif, serif" font-size="4.4" text-anchor="middle" fill="black">
    <text x="105" y="268">{instructions}</text>
    {caption}
    </g>
    </svg>
    """
}

fn placement(bounds: Bounds) -> Text {
  border = 2.0 * F64(half_path + wall)
  (across, down) = (F64(bounds.right - bounds.left), F64(bounds.bottom - bounds.top))
  scale = min(min(frame_size.0 / (across + border), frame_size.1 / (down + border)), largest_square)
  (x, y) = ((bounds.left + bounds.right) / 2, (bounds.top + bounds.bottom) / 2)
  "translate({frame_middle.0} {frame_middle.1}) scale({scale.to_fixed(3)}) translate({-x} {-y})"
}

// A court is shaded, or it could be taken for a path.
fn courts(garden: Garden) -> Text {
  garden.loops
    .filter(it => it.sides().0 > 1)
    .map(it => "M{it.left} {it.top}H{it.right}V{it.bottom}H{it.left}z")
    .join("")
}

// A block for each square, which reaches so far each way from its middle.
fn blocks(squares: [Square], reach: F32) -> Text {
  (back, side) = ((-reach).to_fixed(1), (2 * reach).to_fixed(1))
  squares.map(it => "M{it.x} {it.y}m{back} {back}h{side}v{side}h-{side}z").join("")
}
