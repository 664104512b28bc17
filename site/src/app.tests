import test_tabs { BrowserTab, TestColor, css, open_blank_tab, open_tab, role, wait }

with test_tabs

// In a window of this size, a square is ten pixels wide. The entrance is at (-2, 1), on a loop
// whose corners are (-2, -2) and (4, 4).
fn open_garden() -> BrowserTab {
  tab = open_blank_tab()
  tab.add_gpu()
  tab.resize(720, 520)
  tab.visit("/")
  tab.set_frame_rate(10)
  tab.set_gpu_drawing(false)
  wait(300ms)
  tab
}

// Lets time pass, and draws only the last frame.
fn look_after(tab: BrowserTab, time: Duration) {
  wait(time - 100ms)
  tab.set_gpu_drawing(true)
  wait(100ms)
  tab.set_gpu_drawing(false)
}

fn color_of(tab: BrowserTab, x: F64, y: F64) -> TestColor {
  tab.color_at(css("canvas"), 360.0 + x * 10.0, 260.0 + y * 10.0)
}

type Ground = water | lawn | hedge | stone | unknown(TestColor)

fn ground_at(tab: BrowserTab, x: F64, y: F64) -> Ground {
  color = color_of(tab, x, y)
  if color.b > color.r + 25 and color.g > color.r + 25 { return :water }
  if color.g > color.r and color.g > color.b + 30 {
    return if color.r > 85 { :lawn } else { :hedge }
  }

  if color.r > color.g > color.b > 110 { :stone } else { :unknown(color) }
}

test "the first loop is paved on an island's lawn, and hedges grow beside it" {
  set_time_limit(120s)
  tab = open_garden()
  look_after(tab, 100ms)
  expect ground_at(tab, 30.0, -23.0) == :water
  expect ground_at(tab, 20.0, 0.0) == :lawn
  expect ground_at(tab, 4.0, 4.0) == :lawn

  look_after(tab, 8s)
  expect ground_at(tab, 1.0, -1.9) == :stone
  expect ground_at(tab, 1.0, -1.3) == :hedge
}

test "the garden outlasts the loss of the GPU" {
  set_time_limit(120s)
  tab = open_garden()
  wait(4s)
  tab.lose_gpu(missing_for: 1s)
  look_after(tab, 4s)
  expect ground_at(tab, 1.0, -1.3) == :hedge
}

test "a browser with no GPU is told what it needs" {
  tab = open_tab("/")
  expect tab.has_text(role(:alert), "This page needs a browser that has WebGPU.")
}
