// Turns the pointer and the buttons into requests, which wait here for the next frame.
import browser
import shading { Vec2 }
import extra/gestures
import ./garden/loops { Loop }
import ./garden/shapes { Shape }
import ./hand { Hand, Mark }
import ./rules/grid { Heading, Step }
import ./sharing/handout { Handout }
import ./viewport { Viewport }
import ./world/world { Brush, Pointer }

pub table Tool | label: Str | tip: Str                             | brush: Brush? {
  lantern      | "Lantern"  | "Tap to send a lantern, or hold to pull the maze" | none
  paint        | "Paint"    | "Drag to paint more garden"          | Brush.land
  flood        | "Flood"    | "Drag to give lawn back to the lake" | Brush.water
}

// A new garden is an island to grow on, or a whole one that came in a link.
pub type Origin = shape(Shape) | link(text: Text, handout: Handout)

// `start` spares a garden that has been worked on, and `start_over` doesn't.
pub type Request =
  | start(Origin)
  | start_over(Origin)
  | tap(Vec2)
  | start_stroke
  | stroke(brush: Brush, from: Vec2, to: Vec2)
  | end_stroke
  | order_stones
  | undo
  | start_trial
  | steer(Step)
  | head(Heading)
  | end_trial
  | start_puzzle
  | choose_hardest
  | end_puzzle

pub var tool = Tool.lantern
pub var viewport = Viewport(1.0, 1.0)

var requests: List<Request> = []
var hand = Hand()
var is_stroking = false

pub fn choose(chosen: Tool) { @tool = chosen }

pub fn ask(request: Request) { @requests.push(request) }

pub fn take_requests() -> List<Request> { replace(edit @requests, []) }

pub fn pointer() -> Pointer? {
  Pointer {
    at: try @hand.pointing_at,
    is_pulling: @tool == :lantern and @hand.is_holding(),
    brush: @tool.brush,
  }
}

// ## The view

pub fn reset_view(width: F64, height: F64) { @viewport = Viewport(width, height) }

pub fn resize(width: F64, height: F64) { @viewport.resize(width, height) }

pub fn fit(bounds: Loop, top: F64, bottom: F64) { @viewport.fit(bounds, top, bottom) }

pub fn turn_wheel(event: PointerEvent) {
  @viewport.follow(gestures.wheel(event, always_zooms: true))
}

// ## The pointer

// A second finger ends a stroke. A first one starts it, though it paints nothing until it moves.
pub fn press(event: PointerEvent) {
  end_stroke()
  mark = @hand.press(event, @viewport, @tool.brush)
  if @hand.is_pressing() and @tool.brush is not none { start_stroke() }
  ask_for(mark)
}

pub fn move(event: PointerEvent) {
  ask_for(@hand.move(event, is_left_down(event), edit @viewport, @tool.brush))
  if not @hand.is_pressing() { end_stroke() }
}

// A finger or a pen's tip counts as the left button.
fn is_left_down(event: PointerEvent) -> Bool {
  mouse = browser.event_of(event.handle)?.as<MouseEvent>() else panic("a pointer has buttons")
  (mouse.buttons & 1) == 1
}

pub fn lift(event: PointerEvent) {
  ask_for(@hand.lift(event, @viewport, @tool.brush))
  if not @hand.is_pressing() { end_stroke() }
}

pub fn cancel(event: PointerEvent) {
  @hand.cancel(event)
  if not @hand.is_pressing() { end_stroke() }
}

pub fn leave(event: PointerEvent) { @hand.leave(event) }

// Ends any press that's under way.
pub fn let_go() {
  @hand = Hand()
  end_stroke()
}

fn start_stroke() {
  if not @is_stroking { ask(:start_stroke) }
  @is_stroking = true
}

fn end_stroke() {
  if @is_stroking { ask(:end_stroke) }
  @is_stroking = false
}

fn ask_for(mark: Mark?) {
  match mark {
    some(:tap(at)) => ask(:tap(at))
    some(:stroke(brush, from, to)) => {
      // The brush may have been chosen since the press.
      start_stroke()
      ask(:stroke(brush, from, to))
    }
    none => {}
  }
}
