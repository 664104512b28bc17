// Tells taps, holds and strokes from pans and pinches. It has no vars, so a test can give it any
// event, such as a drag with the right button, which a test's tab can't make.
import shading { Vec2 }
import extra/gestures
import ./viewport { Viewport }
import ./world/world { Brush }

// A press that lasts longer than this isn't a tap.
const hold_time = 350ms

pub type Mark = tap(Vec2) | stroke(brush: Brush, from: Vec2, to: Vec2)

// A pinch or a pan doesn't count as a press.
data Press { pointer_id: Int, began_at: Moment }

pub type Hand {
  pub readonly pointing_at: Vec2? = none,
  pointers: gestures.Pointers,
  under_way: Press? = none,
}

pub fn Hand.new() -> Hand { Hand { pointers: gestures.Pointers() } }

pub fn Hand.is_pressing(self) -> Bool { @under_way is not none }

pub fn Hand.is_holding(self) -> Bool {
  @under_way is some(it) and Clock.now() - it.began_at > hold_time
}

// A press belongs to one pointer. Any other can only end it, by coming down too.
fn Hand.is_busy_with_another(self, event: PointerEvent) -> Bool {
  @under_way is some(it) and it.pointer_id != event.id
}

pub fn Hand.press(edit self, event: PointerEvent, viewport: Viewport, brush: Brush?) -> Mark? {
  @pointers.press(event)
  counts = event.button == 0 and @pointers.count() == 1
  @under_way = if counts { Press { pointer_id: event.id, began_at: Clock.now() } } else { none }
  @pointing_at = none

  // A finger may be the first of a pinch, so it doesn't paint until it moves or lifts.
  @point(viewport.point_under(event.x, event.y), if event.touch { none } else { brush })
}

pub fn Hand.move(
  edit self,
  event: PointerEvent,
  is_left_down: Bool,
  edit viewport: Viewport,
  brush: Brush?,
) -> Mark? {
  if @is_busy_with_another(event) { return none }

  // If the left button is let go while another is down, a browser reports only a move.
  if @is_pressing() and not is_left_down { return @lift(event, viewport, brush) }
  match @pointers.move(event) {
    some(motion) if @under_way is none => viewport.follow(motion)
    none if event.touch => return none
    else => {}
  }

  @point(viewport.point_under(event.x, event.y), brush)
}

pub fn Hand.lift(edit self, event: PointerEvent, viewport: Viewport, brush: Brush?) -> Mark? {
  if @is_busy_with_another(event) { return none }
  went_nowhere = @pointers.lift(event) and @under_way is not none
  was_holding = @is_holding()
  @under_way = none
  if not went_nowhere { return none }
  at = viewport.point_under(event.x, event.y)
  match brush {
    none if not was_holding => Mark.tap(at)
    some(held) if event.touch => Mark.stroke(held, at, at)
    else => none
  }
}

pub fn Hand.cancel(edit self, event: PointerEvent) {
  if @is_busy_with_another(event) { return }
  @pointers.cancel(event)
  @under_way = none
}

pub fn Hand.leave(edit self, event: PointerEvent) {
  if not @is_busy_with_another(event) { @pointing_at = none }
}

fn Hand.point(edit self, at: Vec2, brush: Brush?) -> Mark? {
  from = replace(edit @pointing_at, at) else at
  if @under_way is none { return none }
  Mark.stroke(try brush, from, at)
}
