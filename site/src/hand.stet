// Tells taps, holds and strokes from pans and pinches. It has no vars, so a test can give it any
// event, such as a drag with the right button, which a test's tab can't make.
import shading { Vec2 }
import extra/gestures
import ./garden/brush { Brush, Line }
import ./viewport { Viewport }

// A press that lasts longer than this isn't a tap.
const hold_time = 350ms

// A `release` is the end of a press, however that came about. Only the world keeps track of whether
// the press was a stroke.
pub type Mark = tap(Vec2) | paint(Line?) | release

// A pinch or a pan doesn't count as a press.
data Press { pointer_id: Int, began_at: Moment }

pub type Hand {
  pub readonly pointing_at: Vec2? = none,
  pointers: gestures.Pointers,
  under_way: Press? = none,
}

pub fn Hand.new() -> Hand { Hand { pointers: gestures.Pointers() } }

pub fn Hand.is_pressing(self) -> Bool { @under_way is not none }

pub fn Hand.is_holding(self) -> Bool {
  @under_way is some(it) and Clock.now() - it.began_at > hold_time
}

// A press belongs to one pointer. Any other can only end it, by coming down too.
fn Hand.is_busy_with_another(self, event: PointerEvent) -> Bool {
  @under_way is some(it) and it.pointer_id != event.id
}

pub fn Hand.press(edit self, event: PointerEvent, viewport: Viewport, brush: Brush?) -> List<Mark> {
  at = viewport.point_under(event.x, event.y)
  @pointers.press(event)
  @pointing_at = at
  var marks = @release()
  if event.button != 0 or @pointers.count() != 1 { return marks }
  @under_way = Press { pointer_id: event.id, began_at: Clock.now() }

  // A finger may be the first of a pinch, so it draws nothing until it moves or lifts.
  if brush is some(held) {
    marks.push(:paint(if event.touch { none } else { Line(held, at, at) }))
  }

  marks
}

pub fn Hand.move(
  edit self,
  event: PointerEvent,
  is_left_down: Bool,
  edit viewport: Viewport,
  brush: Brush?,
) -> List<Mark> {
  if @is_busy_with_another(event) { return [] }

  // If the left button is let go while another is down, a browser reports only a move.
  if @is_pressing() and not is_left_down { return @lift(event, viewport, brush) }
  match @pointers.move(event) {
    some(motion) if not @is_pressing() => viewport.follow(motion)
    none if event.touch => return []
    else => {}
  }

  at = viewport.point_under(event.x, event.y)
  from = replace(edit @pointing_at, at) else at
  if @is_pressing() and brush is some(held) { [:paint(Line(held, from, at))] } else { [] }
}

pub fn Hand.lift(edit self, event: PointerEvent, viewport: Viewport, brush: Brush?) -> List<Mark> {
  if @is_busy_with_another(event) { return [] }
  went_nowhere = @pointers.lift(event) and @is_pressing()
  at = viewport.point_under(event.x, event.y)
  marks: List<Mark> = match brush {
    none if went_nowhere and not @is_holding() => [:tap(at)]
    some(held) if went_nowhere and event.touch => [:paint(Line(held, at, at))]
    else => []
  }

  marks + @release()
}

pub fn Hand.cancel(edit self, event: PointerEvent) -> List<Mark> {
  if @is_busy_with_another(event) { return [] }
  @pointers.cancel(event)
  @release()
}

pub fn Hand.leave(edit self, event: PointerEvent) {
  if not @is_busy_with_another(event) { @pointing_at = none }
}

// Forgets every pointer, even one that's still down.
pub fn Hand.let_go(edit self) -> List<Mark> {
  (@pointers, @pointing_at) = (gestures.Pointers(), none)
  @release()
}

// Every press ends here.
fn Hand.release(edit self) -> List<Mark> {
  if @under_way.take() is none { [] } else { [:release] }
}
