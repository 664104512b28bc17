// Checks that the page keeps its garden going, and says how it's doing. The page's other tests are
// in page_tests/.
import test_tabs { open_tab, role, wait }
import ./testing/pixels { at, ground_of, look_after }
import ./testing/pointers { lift, put_down, slide_fingers }
import ./testing/tabs {
  advice_in, caption_in, copy_link, download, figure, figures_in, open_page, press,
}

with test_tabs

test "the garden outlasts the loss of the GPU" {
  set_time_limit(1200s)
  tab = open_page("/?seed=6", has_gpu: true)
  wait(4s)
  tab.lose_gpu(missing_for: 1s)
  look_after(tab, 4s)
  expect ground_of(tab, at(1, -1.3)) == :hedge
}

test "a browser with no GPU is told what it needs" {
  tab = open_tab("/")
  expect tab.has_text(role(:alert), "This page needs a browser that has WebGPU.")
}

test "the stones that are laid and the pile add up to what was delivered" {
  tab = open_tab("/")
  tab.set_frame_rate(10)
  wait(3s)
  expect figure(tab, "paved") > 24 and figure(tab, "pile") + figure(tab, "paved") == 1500
  tab.click("More stones")
  wait(200ms)
  expect figure(tab, "pile") + figure(tab, "paved") == 1800
}

test "left alone, the opening garden comes to rest with 772 stones laid" {
  set_time_limit(1200s)
  tab = open_page("/?seed=1", has_gpu: true)
  wait(150s)
  expect advice_in(tab) == "The gardener is resting. Paint more lawn, or hold to pull the maze."
  expect (figure(tab, "paved"), figure(tab, "pile")) == (772, 728)
}

test "a maze that rests beside a meadow says that the gardener can't reach it" {
  set_time_limit(1200s)
  tab = open_page("/?seed=5", has_gpu: true)
  wait(150s)
  expect figure(tab, "paved") == 666
  expect advice_in(tab)
    == "The gardener can't reach the bare lawn. Hold to pull the maze, or reshape the shore."
}

test "a hold that the maze can't get any nearer to is told so, until it's let go" {
  set_time_limit(1200s)
  tab = open_page("/?seed=1", has_gpu: true)
  wait(150s)
  for _ in 0..5 { tab.click("More stones") }

  // This halves each distance from (0, 0), so the hold is on the square (62, 0).
  slide_fingers(tab, [at(-20, 0), at(20, 0)], [at(-10, 0), at(10, 0)])
  put_down(tab, at(31, 0))
  wait(20s)
  expect figure(tab, "paved") > 772
  expect advice_in(tab) == "The maze can't get any nearer. Try holding somewhere else."
  lift(tab, pause: 100ms)
  expect advice_in(tab) == "The gardener is resting. Paint more lawn, or hold to pull the maze."
}

test "README.md's example goes as it's shown" {
  set_time_limit(1200s)
  tab = open_page("/?seed=1")
  expect figures_in(tab) == [24, 1476, 1, 0]
  wait(2m)
  expect advice_in(tab) == "The gardener is resting. Paint more lawn, or hold to pull the maze."
  expect figures_in(tab)[..3] == [772, 728, 101]
  press(tab, "Puzzle")
  caption = "The shortest way takes 80 steps. No other is as short."
  expect caption_in(tab) == caption
  expect not download(tab, "Sheet", "puzzle.svg").contains(caption)
  expect download(tab, "Answer", "answer.svg").contains(caption)
  copied = copy_link(tab)
  tab.close()
  expect caption_in(open_page(copied, width: 1280, height: 800))
    == "The lantern can be reached in 80 steps. You've taken 3."
}
