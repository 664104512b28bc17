import shading { vec2 }
import tasks
import ./testing/worlds { world_of }

// In this window a square is ten pixels wide, and the point (0, 0) is at (500, 200).
data Screen {
  hand: Hand = Hand(),
  viewport: Viewport = Viewport(1000.0, 400.0),
  brush: Brush? = none,
  marks: List<Mark> = [],
}

fn Screen.press(edit self, event: PointerEvent) { @note(@hand.press(event, @viewport, @brush)) }

fn Screen.move(edit self, event: PointerEvent, is_left_down: Bool = true) {
  @note(@hand.move(event, is_left_down, edit @viewport, @brush))
}

fn Screen.lift(edit self, event: PointerEvent) { @note(@hand.lift(event, @viewport, @brush)) }

fn Screen.cancel(edit self, event: PointerEvent) { @note(@hand.cancel(event)) }

fn Screen.note(edit self, made: [Mark]) { @marks.extend(made) }

// The marks that a person would see, which are the taps and the lines.
fn Screen.seen(self) -> List<Mark> { @marks.filter(it => it is :tap(_) | :paint(some(_))) }

fn Screen.middle(self) -> Vec2 { @viewport.point_under(500.0, 200.0) }

// Drags the mouse from the middle of the window, ten squares east and five south.
fn Screen.drag(edit self, button: Int) {
  @press(PointerEvent { x: 500.0, y: 200.0, button })
  @move(PointerEvent { x: 600.0, y: 250.0, button: -1, pressure: 0.5 }, is_left_down: button == 0)
  @lift(PointerEvent { x: 600.0, y: 250.0, button })
}

fn Screen.click(edit self, time: Duration = 50ms) {
  @press(PointerEvent { x: 600.0, y: 250.0 })
  _ = tasks.sleep(time)
  @lift(PointerEvent { x: 600.0, y: 250.0 })
}

test "the right button pans with any tool, and neither paints nor taps" {
  var screen = Screen { brush: each<Brush?>(none, Brush.land, Brush.water) }
  screen.drag(2)
  expect screen.middle() == vec2(-10, -5) and screen.seen() == []

  // Once the button is up, the lake stays where it was put.
  screen.move(PointerEvent { x: 0.0, y: 0.0, button: -1 }, is_left_down: false)
  expect screen.middle() == vec2(-10, -5)
}

test "a tap after a pan finds the point that was dragged there" {
  var screen = Screen {}
  screen.drag(2)
  screen.click()
  expect screen.seen() == [Mark.tap(vec2(0, 0))]
}

test "the left button doesn't pan, and it paints if there's a brush" {
  var screen = Screen {}
  screen.drag(0)
  expect screen.middle() == vec2(0, 0) and screen.seen() == []
  screen.brush = :water
  screen.drag(0)
  expect screen.middle() == vec2(0, 0)
  expect screen.seen() == [
    Mark.paint(Line(:water, vec2(0, 0), vec2(0, 0))),
    Mark.paint(Line(:water, vec2(0, 0), vec2(10, 5))),
  ]
}

test "a drag that goes on with just the right button is one dab, and the next drag paints" {
  var screen = Screen { brush: :land }
  screen.press(PointerEvent { x: 500.0, y: 140.0 })
  screen.move(PointerEvent { x: 500.0, y: 140.0, button: 2, pressure: 0.5 })
  screen.move(PointerEvent { x: 500.0, y: 140.0, button: 0, pressure: 0.5 }, is_left_down: false)
  screen.move(PointerEvent { x: 700.0, y: 140.0, button: -1, pressure: 0.5 }, is_left_down: false)
  screen.lift(PointerEvent { x: 700.0, y: 140.0, button: 2 })

  var world = world_of(:open_water)
  for mark in screen.marks {
    if mark is :paint(line) { world.paint(line) }
    if mark is :release { world.end_stroke() }
  }

  expect world.ground.is_land.count(it => it) == 177
  world.undo()
  expect not world.ground.is_land.has(true)
  screen.drag(0)
  expect screen.seen().last() == Mark.paint(Line(:land, vec2(0, 0), vec2(10, 5)))
}

test "a long press isn't a tap, and only the left button's is a hold" {
  var screen = Screen {}
  screen.click(time: 400ms)
  expect screen.seen() == [] and not screen.hand.is_holding()
  button = each(0, 2)
  screen.press(PointerEvent { button })
  _ = tasks.sleep(400ms)
  expect screen.hand.is_holding() == (button == 0)
}

fn finger(id: Int, x: F64) -> PointerEvent { PointerEvent { id, x, y: 200.0, touch: true } }

test "a pinch leaves no mark with any tool, even if its first finger trembles" {
  var screen = Screen { brush: each<Brush?>(none, Brush.land, Brush.water) }
  screen.press(finger(1, 401.0))
  screen.move(finger(1, 400.0))
  screen.press(finger(2, 600.0))
  screen.move(finger(2, 800.0))
  screen.lift(finger(2, 800.0))
  screen.move(finger(1, 300.0))
  screen.lift(finger(1, 300.0))
  expect screen.seen() == [] and screen.viewport.camera().size.x < 51
}

test "one finger paints from where it came down, or a dab if it goes nowhere" {
  var screen = Screen { brush: :land }
  screen.press(finger(1, 500.0))
  screen.move(finger(1, 501.0))
  screen.move(finger(1, 600.0))
  screen.lift(finger(1, 600.0))
  screen.press(finger(2, 300.0))
  _ = tasks.sleep(each(50ms, 1s))
  screen.lift(finger(2, 300.0))
  expect screen.seen() == [
    Mark.paint(Line(:land, vec2(0, 0), vec2(10, 0))),
    Mark.paint(Line(:land, vec2(-20, 0), vec2(-20, 0))),
  ]
}

// ## Several pointers at once

type Device = mouse | pen | thumb | forefinger

fn Device.is_finger(self) -> Bool { self is :thumb | :forefinger }

// A pen's barrel button counts as the right one, and a finger has only the left.
table Button | number: Int {
  left       | 0
  right      | 2
}

// A pointer that isn't down can still lift here, if it was pressed on something else.
type Act = press(Button) | slide | lift(Button) | cancel | leave

// A plain account of whose press is under way. Each device slides east, along a row of its own. A
// device is `down` from its first button's press until its last is let go, or its stroke ends.
data Account {
  screen: Screen,
  slides: [Int; 4] = [0; 4],
  held: Set<(Device, Button)> = Set(),
  down: Set<Device> = Set(),
  owner: Device? = none,
  trail: List<Vec2> = [],
  marks: List<Mark> = [],
}

fn Account.holds_any(self, device: Device) -> Bool { @held.any(it => it.0 == device) }

// A browser only reports the first button down as a press, and the last one up as a lift. Any other
// change is a move.
fn Account.perform(edit self, device: Device, act: Act) {
  if device.is_finger() and act is :press(:right) | :lift(:right) { return }
  if act == :slide { @slides[Int(device)] += 1 }
  event = PointerEvent {
    id: Int(device),
    x: 40.0 * F64(@slides[Int(device)]),
    y: 100.0 * F64(Int(device)),
    button: if act is :press(button) | :lift(button) { button.number } else { -1 },
    touch: device.is_finger(),
    pen: device == :pen,
  }

  at = @screen.viewport.point_under(event.x, event.y)
  match act {
    :press(button) if @held.has((device, button)) => {}
    :press(button) if @holds_any(device) => {
      @held.add((device, button))
      @move(device, event, at)
    }
    :press(button) => {
      @screen.press(event)
      if @owner is not none { @marks.push(:release) }
      (@owner, @trail) = (if @down.is_empty() and button == :left { device } else { none }, [at])
      @held.add((device, button))
      @down.add(device)
      if @owner == device and not device.is_finger() { @paint_to(at) }
      if @owner == device and device.is_finger() and @screen.brush is not none {
        @marks.push(:paint(none))
      }
    }
    :slide => {
      @move(device, event, at)
      if @owner == device { @trail.push(at) }
    }
    :lift(button) => {
      _ = @held.swap_remove((device, button))
      if @owner == device and button == :left {
        if @trail.size == 1 and @screen.brush is none { @marks.push(:tap(at)) }
        if @trail.size == 1 and device.is_finger() { @paint_to(at) }
        @release(device)
      }

      if @holds_any(device) { return @move(device, event, at) }
      @screen.lift(event)
      @release(device)
    }
    :cancel => {
      @screen.cancel(event)
      for button in Button.all { _ = @held.swap_remove((device, button)) }
      @release(device)
    }
    :leave => if not @holds_any(device) { @screen.hand.leave(event) }
  }
}

fn Account.move(edit self, device: Device, event: PointerEvent, at: Vec2) {
  @screen.move(event, is_left_down: @held.has((device, :left)))
  if @owner == device { @paint_to(at) }
}

fn Account.paint_to(edit self, at: Vec2) {
  from = @trail.last() else panic("a press has a place")
  if @screen.brush is some(brush) { @marks.push(:paint(Line(brush, from, at))) }
}

fn Account.release(edit self, device: Device) {
  _ = @down.swap_remove(device)
  if @owner != device { return }
  @owner = none
  @marks.push(:release)
}

test "a stroke or a hold follows just the pointer that pressed, until its left button is up" (
  brush: Brush?,
  first: Device,
  acts: [(Device, Act); 12],
) {
  var account = Account { screen: Screen { brush } }
  account.perform(first, :press(:left))
  for (device, act) in acts {
    account.perform(device, act)
    hand = account.screen.hand
    expect account.screen.marks == account.marks
    expect hand.is_pressing() == (account.owner is not none)
    if hand.is_pressing() { expect hand.pointing_at == account.trail.last() }
  }
}
