// Makes stray presses and moves on the page, which mustn't spoil anyone's work.
import test_tabs { css }
import ./app { point_at }
import ./puzzles { press }
import ./undo { Pointing, count_unplanted_land, dab, open_lake }

with test_tabs

// ## A pointer that hovers

test "a mouse that hovers adds nothing to a finger's dab, or to a pinch" {
  set_time_limit(1200s)
  (tab, is_pinch, is_undone) = (open_lake(), each(true, false), each(false, true))
  dab(tab, "Paint", 0.0, -15.0)
  Pointing.finger.put_down(tab, 20.0, 9.0)
  point_at(tab, 0.1, -15.0)
  if is_pinch {
    tab.finger_down(css("canvas"), 460.0, 350.0, finger: 2)
    tab.finger_up(finger: 2)
  }

  Pointing.finger.lift(tab)
  if is_undone { press(tab, "Undo") }
  dabs = (if is_pinch { 1 } else { 2 }) - (if is_undone { 1 } else { 0 })
  expect count_unplanted_land(tab) == 177 * dabs
}
