// Turns the pointer and the buttons into requests, which wait here for the next frame.
import shading { Vec2 }
import extra/gestures
import ./garden/shapes { Shape }
import ./rules/grid { Heading, Step }
import ./viewport { Viewport }
import ./world { Brush, Pointer }

pub table Tool | label: Str | tip: Str                             | brush: Brush? {
  lantern      | "Lantern"  | "Tap to send a lantern, or hold to pull the maze" | none
  paint        | "Paint"    | "Drag to paint more garden"          | Brush.land
  flood        | "Flood"    | "Drag to give lawn back to the lake" | Brush.water
}

pub type Request =
  | start(Shape)
  | tap(Vec2)
  | stroke(brush: Brush, from: Vec2, to: Vec2)
  | order_stones
  | start_trial
  | steer(Step)
  | head(Heading)
  | end_trial

// A press that lasts longer than this isn't a tap.
const hold_time = 350ms

pub var tool = Tool.lantern
pub var viewport = Viewport(1.0, 1.0)

var requests: List<Request> = []
var pointers = gestures.Pointers()
var pointing_at: Vec2? = none

// A pinch or a pan doesn't count as a press.
var pressed_at: Moment? = none

pub fn choose(chosen: Tool) { @tool = chosen }

pub fn ask(request: Request) { @requests.push(request) }

pub fn take_requests() -> List<Request> { replace(edit @requests, []) }

pub fn pointer() -> Pointer? {
  Pointer {
    at: try @pointing_at,
    is_pulling: @tool == :lantern and is_holding(),
    brush: @tool.brush,
  }
}

fn is_holding() -> Bool {
  @pressed_at is some(start) and Clock.now() - start > hold_time
}

// ## The view

pub fn reset_view(width: F64, height: F64) { @viewport = Viewport(width, height) }

pub fn resize(width: F64, height: F64) { @viewport.resize(width, height) }

pub fn turn_wheel(event: PointerEvent) {
  @viewport.follow(gestures.wheel(event, always_zooms: true))
}

// ## The pointer

pub fn press(event: PointerEvent) {
  @pointers.press(event)
  @pressed_at = if event.button == 0 and @pointers.count() == 1 { Clock.now() } else { none }
  @pointing_at = none
  point(event)
}

pub fn move(event: PointerEvent) {
  if @pointers.move(event) is some(motion) and @pressed_at is none { @viewport.follow(motion) }
  point(event)
}

pub fn lift(event: PointerEvent) {
  is_tap = @pointers.lift(event) and @pressed_at is not none and not is_holding()
  if is_tap and @tool.brush is none { ask(:tap(@viewport.point_under(event.x, event.y))) }
  @pressed_at = none
}

pub fn cancel(event: PointerEvent) {
  @pointers.cancel(event)
  @pressed_at = none
}

pub fn leave() { @pointing_at = none }

fn point(event: PointerEvent) {
  at = @viewport.point_under(event.x, event.y)
  if @pressed_at is not none and @tool.brush is some(brush) {
    ask(:stroke(brush, @pointing_at else at, at))
  }

  @pointing_at = at
}
