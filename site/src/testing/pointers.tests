// Points at the page, with the mouse unless a test names a finger.
import test_tabs { BrowserTab, css, wait }
import ./pixels { Pixel }

pub type Device = mouse | finger | second_finger

fn Device.finger_number(self) -> Int {
  if self == :second_finger { 2 } else { 1 }
}

// The page acts on its next frame, so a lift waits this long, unless the test is timing something.
const usual_pause = 200ms

pub fn put_down(tab: BrowserTab, pixel: Pixel, device: Device = :mouse) {
  if device == :mouse {
    move_to(tab, pixel)
    return tab.pointer_down()
  }

  (target, x, y) = aim(tab, pixel)
  tab.finger_down(css(target), x, y, finger: device.finger_number())
}

pub fn move_to(tab: BrowserTab, pixel: Pixel, device: Device = :mouse) {
  (target, x, y) = aim(tab, pixel)
  if device == :mouse { return tab.point_at(css(target), x, y) }
  tab.finger_move(css(target), x, y, finger: device.finger_number())
}

pub fn lift(tab: BrowserTab, device: Device = :mouse, pause: Duration = usual_pause) {
  if device == :mouse { tab.pointer_up() } else { tab.finger_up(finger: device.finger_number()) }
  if pause > 0ms { wait(pause) }
}

// A tab measures from an element, and can't name the canvas while that's behind a dialog.
fn aim(tab: BrowserTab, pixel: Pixel) -> (Text, F64, F64) {
  if tab.is_visible(css("dialog")) {
    frame = tab.bounding_box(css("dialog"))
    return ("dialog", pixel.x - frame.x, pixel.y - frame.y)
  }

  (if pixel.is_on_button { "html" } else { "canvas" }, pixel.x, pixel.y)
}

// ## Whole gestures

// If a tool is named, it's chosen first.
pub fn tap_on(
  tab: BrowserTab,
  pixel: Pixel,
  tool: Str? = none,
  device: Device = :mouse,
  pause: Duration = usual_pause,
) {
  if tool is some(label) { tab.click(label) }
  put_down(tab, pixel, device: device)
  lift(tab, device: device, pause: pause)
}

pub fn drag(tab: BrowserTab, from: Pixel, to: Pixel, pause: Duration = usual_pause) {
  put_down(tab, from)
  move_to(tab, to)
  lift(tab, pause: pause)
}

// Puts down two fingers, slides each to its end, and lifts them.
pub fn slide_fingers(tab: BrowserTab, from: [Pixel; 2], to: [Pixel; 2]) {
  fingers = [Device.finger, :second_finger]
  for i, finger in fingers { put_down(tab, from[i], device: finger) }
  for i, finger in fingers { move_to(tab, to[i], device: finger) }
  lift(tab, device: :finger, pause: 0ms)
  lift(tab, device: :second_finger)
}
