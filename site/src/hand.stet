// Tells taps, holds and strokes from pans and pinches. It has no vars, so a test can give it any
// event, such as a drag with the right button, which a test's tab can't make.
import shading { Vec2 }
import extra/gestures
import ./viewport { Viewport }
import ./world { Brush }

// A press that lasts longer than this isn't a tap.
const hold_time = 350ms

pub type Mark = tap(Vec2) | stroke(brush: Brush, from: Vec2, to: Vec2)

// A pinch or a pan doesn't count as a press, and so has no `pressed_at`.
pub type Hand {
  pub readonly pointing_at: Vec2? = none,
  pointers: gestures.Pointers,
  pressed_at: Moment? = none,
}

pub fn Hand.new() -> Hand { Hand { pointers: gestures.Pointers() } }

pub fn Hand.is_pressing(self) -> Bool { @pressed_at is not none }

pub fn Hand.is_holding(self) -> Bool {
  @pressed_at is some(start) and Clock.now() - start > hold_time
}

pub fn Hand.press(edit self, event: PointerEvent, viewport: Viewport, brush: Brush?) -> Mark? {
  @pointers.press(event)
  @pressed_at = if event.button == 0 and @pointers.count() == 1 { Clock.now() } else { none }
  @pointing_at = none

  // A finger may be the first of a pinch, so it doesn't paint until it moves or lifts.
  @point(viewport.point_under(event.x, event.y), if event.touch { none } else { brush })
}

pub fn Hand.move(edit self, event: PointerEvent, edit viewport: Viewport, brush: Brush?) -> Mark? {
  match @pointers.move(event) {
    some(motion) if @pressed_at is none => viewport.follow(motion)
    none if event.touch => return none
    else => {}
  }

  @point(viewport.point_under(event.x, event.y), brush)
}

pub fn Hand.lift(edit self, event: PointerEvent, viewport: Viewport, brush: Brush?) -> Mark? {
  went_nowhere = @pointers.lift(event) and @pressed_at is not none
  was_holding = @is_holding()
  @pressed_at = none
  if not went_nowhere { return none }
  at = viewport.point_under(event.x, event.y)
  match brush {
    none if not was_holding => Mark.tap(at)
    some(held) if event.touch => Mark.stroke(held, at, at)
    else => none
  }
}

pub fn Hand.cancel(edit self, event: PointerEvent) {
  @pointers.cancel(event)
  @pressed_at = none
}

pub fn Hand.leave(edit self) { @pointing_at = none }

fn Hand.point(edit self, at: Vec2, brush: Brush?) -> Mark? {
  from = replace(edit @pointing_at, at) else at
  if @pressed_at is none { return none }
  Mark.stroke(try brush, from, at)
}
