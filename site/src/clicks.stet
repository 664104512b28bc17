// Remembers clicks on buttons, so that the second half of a double click can be kept from the
// garden underneath. The hand never hears of such a press, so until the lift it takes the pointer
// to be hovering.
import browser

// A press that's this close to a click may be the second half of a double click.
const double_click_ms = 500.0
const double_click_pixels = 30.0

// Where and when a button was clicked or tapped, in the window's pixels and in milliseconds.
data Click { x: F64, y: F64, time: F64 }

var clicks: List<Click> = []

// This takes each lift on the page, since no click comes from a menu, a dialog or a disabled
// button.
pub fn notice(event: PointerEvent) {
  target = browser.event_of(event.handle)?.target_element else return
  if event.button != 0 or target.closest(`button, [role="menuitem"]`) is none { return }
  @clicks.retain(click => click.is_recent(event))
  @clicks.push(Click { x: event.client_x, y: event.client_y, time: event.time_stamp })
}

pub fn is_second_half(press: PointerEvent) -> Bool {
  @clicks.any(click => click.is_recent(press) and click.is_near(press))
}

// A busy page may hear of a press late, so this goes by when each happened.
fn Click.is_recent(self, event: PointerEvent) -> Bool {
  event.time_stamp - @time <= double_click_ms
}

fn Click.is_near(self, event: PointerEvent) -> Bool {
  (event.client_x - @x).hypot(event.client_y - @y) <= double_click_pixels
}
