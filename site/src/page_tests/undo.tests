// Undoes slips on the page.
import test_tabs { wait }
import ../testing/islands { count_land, count_unplanted_land, land_of }
import ../testing/pixels { at, fitted, ground_of, look_after }
import ../testing/pointers { Device, drag, lift, move_to, put_down, slide_fingers, tap_on }
import ../testing/tabs {
  ask_by_keys, caption_in, choose_garden, chosen_tool, copy_link, figure, open_page, paste_address,
  press, press_keys, question, stones_in, wait_for_rest,
}
import ../testing/worlds { garden_of, rested_cloud }

with test_tabs

test "Undo takes back the last dab alone, and New garden still asks" {
  set_time_limit(1200s)
  tab = open_page("/?seed=1")
  choose_garden(tab, "Open water")
  expect tab.is_disabled("Undo")
  tap_on(tab, at(0, 0), tool: "Paint")
  tap_on(tab, at(6, 0), tool: "Paint")
  press(tab, "Undo")
  expect tab.is_disabled("Undo")
  press_keys(tab, "ctrl+z")
  choose_garden(tab, "Cloud")
  expect tab.is_visible(question)
  press(tab, "Keep this one")
  expect count_unplanted_land(tab) == 177
}

test "Undo brings back what was flooded, past a dab that changed nothing, and keeps the tool" {
  set_time_limit(1200s)
  tab = open_page("/?seed=1")
  choose_garden(tab, "Open water")
  tap_on(tab, at(0, 0), tool: "Paint")
  tap_on(tab, at(7, 0), tool: "Flood")
  tap_on(tab, at(20, 0), tool: "Flood")
  (keys, land) = each(("ctrl+z", 177), ("meta+z", 177), ("ctrl+shift+z", 157), ("z", 157))
  press_keys(tab, keys)
  expect chosen_tool(tab) == ["Flood"] and count_unplanted_land(tab) == land
}

test "a drag with a rest in it goes back whole after a pinch, and the view stays zoomed" {
  set_time_limit(1200s)
  (tab, device) = (open_page("/?seed=6", has_gpu: true), each(Device.mouse, Device.finger))
  choose_garden(tab, "Open water")
  put_down(tab, at(-20, 0), device: device)
  move_to(tab, at(0, -10), device: device)
  wait(1s)
  press_keys(tab, "ctrl+z")
  wait(1s)
  move_to(tab, at(20, 0), device: device)
  lift(tab, device: device)

  // This halves each distance from (0, 0).
  slide_fingers(tab, [at(-20, 0), at(20, 0)], [at(-10, 0), at(10, 0)])
  spots = [at(-10, 0), at(0, -5), at(10, 0)]
  look_after(tab, 1s)
  expect spots.all(it => ground_of(tab, it) != :water)
  press(tab, "Undo")
  look_after(tab, 1s)
  expect spots.all(it => ground_of(tab, it) == :water)

  // Flood takes 20 squares only if it falls on (7, 0), which is here while the view is zoomed.
  tap_on(tab, at(0, 0), tool: "Paint")
  tap_on(tab, at(3.5, 0), tool: "Flood")
  expect count_unplanted_land(tab, zoom: 0.5) == 157
}

test "Undo does nothing from the press of a brush, even one that has changed nothing yet" {
  set_time_limit(1200s)
  (tab, device) = (open_page("/?seed=1"), each(Device.mouse, Device.finger))
  press(tab, "More stones")
  press(tab, "Paint")
  put_down(tab, at(0, 0), device: device)
  press_keys(tab, "ctrl+z")
  expect stones_in(tab) == 1800 and tab.is_disabled("Undo")
  lift(tab, device: device)
  press(tab, "Undo")
  expect stones_in(tab) == 1500
}

test "planting the entrance leaves nothing to undo, until the next stroke" {
  set_time_limit(1200s)
  tab = open_page("/?seed=1")
  choose_garden(tab, "Open water")
  drag(tab, at(-20, 0), at(20, 0))
  tap_on(tab, at(0, 0), tool: "Entrance")
  expect tab.is_disabled("Undo")
  press_keys(tab, "ctrl+z")
  if each(false, true) {
    tap_on(tab, at(-23, 15), tool: "Paint")
    press(tab, "Undo")
    expect tab.is_disabled("Undo")
  }

  expect count_land(tab) == 777
}

test "a planting that's refused leaves Undo as it was" {
  set_time_limit(1200s)
  tab = open_page("/?seed=1")
  choose_garden(tab, "Open water")
  tap_on(tab, at(0, 0), tool: "Paint")
  tap_on(tab, at(28, -12), tool: "Entrance")
  expect tab.is_visible("An entrance needs more lawn than that.")
  press(tab, "Undo")
  expect count_unplanted_land(tab) == 0
}

test "a finger that slides before a pinch's second lands has made a stroke" {
  set_time_limit(1200s)
  (tab, is_undone) = (open_page("/?seed=1"), each(false, true))
  choose_garden(tab, "Open water")
  tap_on(tab, at(0, -15), tool: "Paint")
  put_down(tab, at(20, 9), device: :finger)
  move_to(tab, at(20, 9).on_lake_beside(12, 0), device: :finger)
  put_down(tab, at(10, 9), device: :second_finger)
  for finger in [Device.finger, :second_finger] { lift(tab, device: finger) }
  if is_undone { press(tab, "Undo") }
  expect count_unplanted_land(tab) == if is_undone { 177 } else { 369 }
}

test "a press that outlasts its garden makes a stroke in the next, whatever tool it began with" {
  set_time_limit(1200s)
  (tab, is_undone) = (open_page("/?seed=1"), each(false, true))
  choose_garden(tab, "Open water")
  press(tab, each("Entrance", "Flood"))
  put_down(tab, at(0, 0))
  tab.press_in("New garden", "enter")
  tab.press_in("Open water", "enter")
  wait(200ms)
  move_to(tab, at(0.2, 0))
  wait(200ms)
  expect tab.is_disabled("Undo")
  lift(tab)
  if is_undone { press(tab, "Undo") }
  expect count_unplanted_land(tab) == if is_undone { 0 } else { 177 }
}

type Ending = over_toolbar | interrupted | pinched | asked

test "a stroke can be undone however it ends" {
  set_time_limit(1200s)
  (tab, ending) = (open_page("/?seed=1"), each(Ending.all))
  choose_garden(tab, "Open water")
  tap_on(tab, at(0, 0), tool: "Paint")
  device: Device = if ending is :interrupted | :pinched { :finger } else { :mouse }
  put_down(tab, at(10, 0), device: device)
  move_to(tab, at(10, 22), device: device)
  match ending {
    :over_toolbar => lift(tab, device: device)
    :interrupted => tab.cancel_touch()
    :pinched => {
      put_down(tab, at(-26, -16), device: :second_finger)
      for finger in [Device.finger, :second_finger] { lift(tab, device: finger, pause: 0ms) }
    }
    :asked => {
      ask_by_keys(tab)
      tab.press("escape")
    }
  }

  press_keys(tab, "ctrl+z")
  if ending == :asked { lift(tab, device: device) }
  expect count_unplanted_land(tab) == 177
}

test "Ctrl+Z takes back one of two orders, and the lantern goes on its way" {
  set_time_limit(1200s)
  tab = open_page("/?seed=1")
  wait_for_rest(tab)
  expect tab.is_disabled("Undo")
  for _ in 0..2 { press(tab, "More stones") }
  expect figure(tab, "pile") == 1328
  tap_on(tab, at(-27, -8), tool: "Lantern")
  caption = caption_in(tab)
  for _ in 0..2 {
    press_keys(tab, "ctrl+z")
    expect (figure(tab, "pile"), figure(tab, "paved")) == (1028, 772)
    expect caption_in(tab) == caption and caption.starts_with("That spot is 34 squares")
  }
}

test "a minute later, Undo takes back the later of an islet and an order" {
  set_time_limit(1200s)
  (tab, is_dab_last) = (open_page("/?seed=1"), each(true, false))
  wait_for_rest(tab)
  if is_dab_last { press(tab, "More stones") }
  tap_on(tab, at(-34, 22), tool: "Paint")
  if not is_dab_last { press(tab, "More stones") }
  wait(1m)
  press(tab, "Undo")
  expect (figure(tab, "pile"), count_land(tab))
    == if is_dab_last { (1028, 2214) } else { (728, 2391) }
}

test "a stroke outlasts a puzzle and its Try it, but a link has nothing to undo" {
  set_time_limit(1200s)
  (tab, garden) = (open_page("/?seed=1"), garden_of(rested_cloud(1)))
  wait_for_rest(tab)
  press(tab, "Puzzle")
  (address, lawn) = (copy_link(tab), fitted(tab, garden.bounds(), -22.0, 12.0))
  press(tab, "Back")
  press(tab, "Flood")
  tap_on(tab, lawn)
  for label in ["Puzzle", "Try it"] {
    press(tab, label)
    press_keys(tab, "ctrl+z")
    expect not tab.is_visible("Undo")
  }

  press(tab, "Leave")
  expect land_of(copy_link(tab)) == 2214 - 23
  for label in ["Back", "Undo", "Puzzle"] { press(tab, label) }
  expect copy_link(tab) == address

  for label in ["Back", "More stones"] { press(tab, label) }
  paste_address(tab, "/?seed=1{address[1..]}")
  for label in ["Start over", "Leave", "Back"] { press(tab, label) }
  expect tab.is_disabled("Undo")
}

test "Ctrl+Z does nothing behind the question, and an order stays with its own garden" {
  set_time_limit(1200s)
  (tab, is_kept) = (open_page("/?seed=1"), each(true, false))
  wait_for_rest(tab)
  press(tab, "More stones")
  choose_garden(tab, "Heart")
  press_keys(tab, "ctrl+z")

  // A press outside the question takes the focus from its buttons.
  tap_on(tab, at(-25, 12))
  press_keys(tab, "ctrl+z")
  expect tab.is_visible(question) and figure(tab, "pile") == 1028
  press(tab, if is_kept { "Keep this one" } else { "Start over" })
  expect tab.is_enabled("Undo") == is_kept
  press_keys(tab, "ctrl+z")
  expect stones_in(tab) == 1500 and (figure(tab, "pile") == 728) == is_kept
}
