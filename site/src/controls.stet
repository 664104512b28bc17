// Turns the pointer and the buttons into requests, which wait here for the next frame.
import browser
import shading { Vec2 }
import extra/gestures
import ./garden/brush { Brush, Line }
import ./garden/garden { Bounds }
import ./garden/shapes { Shape }
import ./hand { Hand, Mark }
import ./rules/grid { Heading, Step }
import ./sharing/handout { Handout }
import ./viewport { Viewport }
import ./world/world { Pointer }

pub table Tool | label: Str | tip: Str                             | brush: Brush? {
  lantern      | "Lantern"  | "Tap to send a lantern, or hold to pull the maze" | none
  paint        | "Paint"    | "Drag to paint more garden"          | Brush.land
  flood        | "Flood"    | "Drag to give lawn back to the lake" | Brush.water
}

// A new garden is an island to grow on, or a whole one that came in a link.
pub type Origin = shape(Shape) | link(text: Text, handout: Handout)

pub fn Origin.link_text(self) -> Text? {
  if self is :link(text, _) { text } else { none }
}

// Open water has nothing to tap until it's painted.
pub fn Origin.first_tool(self) -> Tool {
  if self is :shape(:open_water) { :paint } else { :lantern }
}

// `start` spares a garden that has been worked on, and `start_over` doesn't.
pub type Request =
  | start(Origin)
  | start_over(Origin)
  | tap(Vec2)
  | paint(Line?)
  | end_stroke
  | order_stones
  | undo
  | start_trial
  | steer(Step)
  | head(Heading)
  | end_trial
  | start_puzzle
  | choose_hardest
  | end_puzzle

pub var tool = Tool.lantern
pub var viewport = Viewport(1.0, 1.0)

var requests: List<Request> = []
var hand = Hand()

pub fn choose(chosen: Tool) { @tool = chosen }

pub fn ask(request: Request) { @requests.push(request) }

pub fn take_requests() -> List<Request> { replace(edit @requests, []) }

pub fn pointer() -> Pointer? {
  Pointer {
    at: try @hand.pointing_at,
    is_pulling: @tool == :lantern and @hand.is_holding(),
    brush: @tool.brush,
  }
}

// ## The view

pub fn reset_view(width: F64, height: F64) { @viewport = Viewport(width, height) }

pub fn resize(width: F64, height: F64) { @viewport.resize(width, height) }

pub fn fit(bounds: Bounds, top: F64, bottom: F64) { @viewport.fit(bounds, top, bottom) }

pub fn turn_wheel(event: PointerEvent) {
  @viewport.follow(gestures.wheel(event, always_zooms: true))
}

// ## The pointer

pub fn press(event: PointerEvent) { ask_for(@hand.press(event, @viewport, @tool.brush)) }

pub fn move(event: PointerEvent) {
  ask_for(@hand.move(event, is_left_down(event), edit @viewport, @tool.brush))
}

// A finger or a pen's tip counts as the left button.
fn is_left_down(event: PointerEvent) -> Bool {
  mouse = browser.event_of(event.handle)?.as<MouseEvent>() else panic("a pointer has buttons")
  (mouse.buttons & 1) == 1
}

pub fn lift(event: PointerEvent) { ask_for(@hand.lift(event, @viewport, @tool.brush)) }

pub fn cancel(event: PointerEvent) { ask_for(@hand.cancel(event)) }

pub fn leave(event: PointerEvent) { @hand.leave(event) }

pub fn let_go() { ask_for(@hand.let_go()) }

fn ask_for(marks: [Mark]) {
  for mark in marks {
    match mark {
      :tap(at) => ask(:tap(at))
      :paint(line) => ask(:paint(line))
      :release => ask(:end_stroke)
    }
  }
}
