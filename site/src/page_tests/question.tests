// Checks that the page asks before a garden is lost.
import test_tabs { css, wait }
import ../garden/shapes { Shape }
import ../testing/islands { plant_one_loop, top_side }
import ../testing/pixels { at, ground_of, look_after }
import ../testing/pointers { drag, lift, move_to, put_down, slide_fingers, tap_on }
import ../testing/tabs {
  ask_by_keys, choose_garden, chosen_tool, figure, open_page, question, stones_in,
}

with test_tabs

test "a garden that was only looked at and played in is replaced at once" {
  set_time_limit(1200s)
  tab = open_page("/?seed=6", has_gpu: true)
  move_to(tab, at(10, 5))
  wait(3s)
  tap_on(tab, at(4, 2))
  slide_fingers(tab, [at(5, 0), at(15, 0)], [at(0, 0), at(20, 0)])
  tab.click("Try it")
  tab.click("Leave")
  expect figure(tab, "paved") > 24
  choose_garden(tab, "Heart")
  expect not tab.is_visible(question)
  expect (figure(tab, "pile"), figure(tab, "paved")) == (1476, 24)
}

test "a garden that was worked on is kept, until Start over is pressed" {
  set_time_limit(1200s)
  tab = open_page("/?seed=6", has_gpu: true)
  wait(3s)
  tab.click("More stones")
  tab.click("Flood")
  paved = figure(tab, "paved")
  choose_garden(tab, "Open water")
  expect tab.is_visible(question) and tab.is_focused("Keep this one")
  if each(true, false) { tab.press("escape") } else { tab.click("Keep this one") }
  wait(100ms)
  expect not tab.is_visible(question) and chosen_tool(tab) == ["Flood"]
  expect figure(tab, "paved") >= paved > 24 and stones_in(tab) == 1800

  choose_garden(tab, "Open water")
  tab.click("Start over")
  wait(100ms)
  expect tab.has_text(css("#advice"), "Paint an island.") and chosen_tool(tab) == ["Paint"]
  choose_garden(tab, "Cloud")
  expect not tab.is_visible(question) and chosen_tool(tab) == ["Lantern"]
  expect (figure(tab, "pile"), figure(tab, "paved")) == (1476, 24)
}

test "flooding the lake isn't work, and one dab of paint is" {
  set_time_limit(1200s)
  tab = open_page("/?seed=6", has_gpu: true)
  choose_garden(tab, "Open water")
  tab.click("Flood")
  drag(tab, at(-15, 0), at(20, 0))
  choose_garden(tab, "Open water")
  expect not tab.is_visible(question) and chosen_tool(tab) == ["Paint"]
  tap_on(tab, at(0, 0))
  choose_garden(tab, "Cloud")
  expect tab.is_visible(question)
}

test "a hold that built a loop is work, whichever shape is chosen next" {
  set_time_limit(1200s)
  tab = open_page("/?seed=6", has_gpu: true)
  put_down(tab, at(20, 0))
  wait(2s)
  lift(tab)
  for shape in Shape.all {
    choose_garden(tab, shape.label)
    expect tab.is_visible(question)
    tab.press("escape")
  }
}

test "the garden grows behind the question" {
  set_time_limit(1200s)
  tab = open_page("/?seed=6", has_gpu: true)
  tab.click("More stones")
  choose_garden(tab, "Heart")
  paved = figure(tab, "paved")
  wait(3s)
  expect tab.is_visible(question) and figure(tab, "paved") > paved
}

test "no press paints, pulls or sends a lantern behind the question, even one that began before it" {
  set_time_limit(1200s)
  tab = open_page("/?seed=6", has_gpu: true)
  plant_one_loop(tab)
  tab.click(each("Lantern", "Paint"))
  was_down = each(false, true)
  move_to(tab, at(1, 1))
  if was_down { put_down(tab, at(1, 1)) }
  ask_by_keys(tab)
  move_to(tab, at(25, 12))
  if not was_down { put_down(tab, at(25, 12)) }
  move_to(tab, at(23, 12))
  wait(2s)
  lift(tab)
  tap_on(tab, at(-25, 12))
  expect tab.is_visible(question)
  tab.press("escape")
  look_after(tab, 1s)
  expect figure(tab, "loops") == 1 and tab.texts(css("#caption")) == []
  expect [ground_of(tab, at(23, 12)), ground_of(tab, at(-25, 12))] == [:water, :water]
}

test "keeping a garden keeps the view" {
  set_time_limit(1200s)
  tab = open_page("/?seed=6", has_gpu: true)
  plant_one_loop(tab)
  slide_fingers(tab, [at(5, 0), at(15, 0)], [at(0, 0), at(20, 0)])
  choose_garden(tab, "Cloud")
  tab.click("Keep this one")
  tap_on(tab, at(-8, -4), device: :finger)
  expect tab.texts(css("#caption")) == [top_side]
}
