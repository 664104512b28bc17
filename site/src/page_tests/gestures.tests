// Taps, holds, paints, zooms and pans on the page.
import test_tabs { css, wait }
import ../testing/islands { east_side, plant_one_loop, top_side }
import ../testing/pixels { Pixel, at, color_of, ground_of, look_after }
import ../testing/pointers { drag, move_to, put_down, slide_fingers, tap_on }
import ../testing/tabs { caption_in, choose_garden, figure, open_page }

with test_tabs

test "a person paints an island, floods part of it, and plants an entrance" {
  set_time_limit(1200s)
  tab = open_page("/?seed=6", has_gpu: true)
  choose_garden(tab, "Open water")
  expect tab.has_text(css("#advice"), "Paint an island.")
  drag(tab, at(-15, 0), at(20, 0))
  tap_on(tab, at(15, 0), tool: "Flood")
  look_after(tab, 1s)
  expect [ground_of(tab, at(0, 0)), ground_of(tab, at(15, 0)), ground_of(tab, at(0, -16))]
    == [:lawn, :water, :water]
  brush_edge = color_of(tab, at(15, 3.5))
  expect min(brush_edge.r, brush_edge.b) > 205

  tap_on(tab, at(0, -20), tool: "Entrance")
  expect tab.is_visible("An entrance needs more lawn than that.")
  tap_on(tab, at(-10, 1))
  expect ["pile", "paved", "loops"].map(id => figure(tab, id)) == [1476, 24, 1]
}

test "holding the pointer pulls the maze out over the lake" {
  set_time_limit(1200s)
  tab = open_page("/?seed=6", has_gpu: true)
  move_to(tab, at(-31, -21))
  look_after(tab, 100ms)
  expect ground_of(tab, at(-30, -20)) == :water
  put_down(tab, at(-31, -21))
  look_after(tab, 7s)
  expect ground_of(tab, at(-30, -20)) != :water
}

test "a finger sends a lantern on a phone" {
  tab = open_page("/", width: 360, height: 700, has_touch_screen: true)
  tap_on(tab, Pixel { x: 180, y: 350 }, device: :finger)
  expect caption_in(tab).contains("The shortest way takes")
}

test "the wheel zooms in" {
  set_time_limit(1200s)
  tab = open_page("/?seed=6", has_gpu: true)
  for _ in 0..4 { tab.scroll_by(css("canvas"), 0.0, -100.0) }
  look_after(tab, 100ms)
  expect ground_of(tab, at(30, -23)) == :lawn
}

test "a pinch zooms about the fingers and sends no lantern, and the next tap finds what's under it" {
  set_time_limit(1200s)
  tab = open_page("/?seed=6", has_gpu: true)
  plant_one_loop(tab)

  // This doubles each distance from (10, 0).
  slide_fingers(tab, [at(5, 0), at(15, 0)], [at(0, 0), at(20, 0)])
  expect tab.texts(css("#caption")) == []
  tap_on(tab, at(-8, -4), device: :finger)
  expect tab.texts(css("#caption")) == [top_side]
  tap_on(tab, at(-2, 4), device: :finger)
  expect tab.texts(css("#caption")) == [east_side]
}

test "two fingers pan and send no lantern, and the picture and the next tap both follow" {
  set_time_limit(1200s)
  tab = open_page("/?seed=6", has_gpu: true)
  plant_one_loop(tab)
  slide_fingers(tab, [at(-10, 0), at(10, 0)], [at(5, 6), at(25, 6)])
  look_after(tab, 2s)
  expect tab.texts(css("#caption")) == []
  expect [ground_of(tab, at(16, 4.1)), ground_of(tab, at(1, -1.9))] == [:stone, :water]
  tap_on(tab, at(16, 4), device: :finger)
  expect tab.texts(css("#caption")) == [top_side]
}

test "a pinch paints nothing, and a finger that taps after it does" {
  set_time_limit(1200s)
  tab = open_page("/?seed=6", has_gpu: true)
  choose_garden(tab, "Open water")

  // This halves each distance from (0, 0).
  slide_fingers(tab, [at(-20, 0), at(20, 0)], [at(-10, 0), at(10, 0)])
  tap_on(tab, at(10, 0), device: :finger)
  look_after(tab, 1s)
  expect [-10.0, 10.0, 15.0].map(x => ground_of(tab, at(x, 0))) == [:water, :lawn, :water]
}

test "the right button and a touch that's interrupted send no lantern, and the next tap does" {
  set_time_limit(1200s)
  tab = open_page("/?seed=6", has_gpu: true)
  plant_one_loop(tab)
  move_to(tab, at(1, -2))
  tab.right_click(css("canvas"))
  put_down(tab, at(1, -2), device: :finger)
  tab.cancel_touch()
  wait(100ms)
  expect tab.texts(css("#caption")) == []
  tap_on(tab, at(4, 2))
  expect tab.texts(css("#caption")) == [east_side]
}
