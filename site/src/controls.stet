// Turns the pointer and the buttons into requests, which wait here for the next frame.
import shading { Vec2 }
import extra/gestures
import ./garden/loops { Loop }
import ./garden/shapes { Shape }
import ./hand { Hand, Mark }
import ./rules/grid { Heading, Step }
import ./sharing/handout { Handout }
import ./viewport { Viewport }
import ./world { Brush, Pointer }

pub table Tool | label: Str | tip: Str                             | brush: Brush? {
  lantern      | "Lantern"  | "Tap to send a lantern, or hold to pull the maze" | none
  paint        | "Paint"    | "Drag to paint more garden"          | Brush.land
  flood        | "Flood"    | "Drag to give lawn back to the lake" | Brush.water
}

// A new garden is an island to grow on, or a whole one that came in a link.
pub type Origin = shape(Shape) | link(Handout)

// `start` spares a garden that has been worked on, and `start_over` doesn't.
pub type Request =
  | start(Origin)
  | start_over(Origin)
  | tap(Vec2)
  | stroke(brush: Brush, from: Vec2, to: Vec2)
  | order_stones
  | start_trial
  | steer(Step)
  | head(Heading)
  | end_trial
  | start_puzzle
  | choose_hardest
  | end_puzzle

pub var tool = Tool.lantern
pub var viewport = Viewport(1.0, 1.0)

var requests: List<Request> = []
var hand = Hand()

pub fn choose(chosen: Tool) { @tool = chosen }

pub fn ask(request: Request) { @requests.push(request) }

pub fn take_requests() -> List<Request> { replace(edit @requests, []) }

pub fn pointer() -> Pointer? {
  Pointer {
    at: try @hand.pointing_at,
    is_pulling: @tool == :lantern and @hand.is_holding(),
    brush: @tool.brush,
  }
}

// ## The view

pub fn reset_view(width: F64, height: F64) { @viewport = Viewport(width, height) }

pub fn resize(width: F64, height: F64) { @viewport.resize(width, height) }

pub fn fit(bounds: Loop, top: F64, bottom: F64) { @viewport.fit(bounds, top, bottom) }

pub fn turn_wheel(event: PointerEvent) {
  @viewport.follow(gestures.wheel(event, always_zooms: true))
}

// ## The pointer

pub fn press(event: PointerEvent) { ask_for(@hand.press(event, @viewport, @tool.brush)) }

pub fn move(event: PointerEvent) { ask_for(@hand.move(event, edit @viewport, @tool.brush)) }

pub fn lift(event: PointerEvent) { ask_for(@hand.lift(event, @viewport, @tool.brush)) }

pub fn cancel(event: PointerEvent) { @hand.cancel(event) }

pub fn leave() { @hand.leave() }

// Ends any press that's under way.
pub fn let_go() { @hand = Hand() }

fn ask_for(mark: Mark?) {
  match mark {
    some(:tap(at)) => ask(:tap(at))
    some(:stroke(brush, from, to)) => ask(:stroke(brush, from, to))
    none => {}
  }
}
