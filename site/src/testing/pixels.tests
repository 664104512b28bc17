// Finds a place on the lake in the window, and looks at what's drawn there.
import test_tabs { BrowserTab, TestColor, css, wait }
import ../garden/garden { Bounds }
import ../viewport { Viewport }

// It's measured from the window's top left corner. Unless it `is_on_button`, a test fails if a
// press there doesn't reach the canvas.
pub data Pixel { x: F64, y: F64, is_on_button: Bool = false }

// Where a square is in a window of 720 by 520, until the view is moved. A Cloud's entrance is at
// (-2, 1), on a loop whose corners are (-2, -2) and (4, 4).
pub fn at(x: F64, y: F64) -> Pixel { Pixel { x: 360.0 + x * 10.0, y: 260.0 + y * 10.0 } }

// Where a square is in any window, when these bounds have been fitted between the words.
pub fn fitted(tab: BrowserTab, bounds: Bounds, x: F64, y: F64) -> Pixel {
  (canvas, header) = (tab.bounding_box(css("canvas")), tab.bounding_box(css("header.overlay")))
  var viewport = Viewport(canvas.width, canvas.height)
  viewport.fit(bounds, header.height, tab.bounding_box(css("footer.overlay")).y)
  (corner, size) = (viewport.camera().top_left.to_f64(), viewport.camera().size.to_f64())
  Pixel { x: (x - corner.x) / size.x * canvas.width, y: (y - corner.y) / size.y * canvas.height }
}

// This is on a button, four pixels below the middle of its top edge.
pub fn top_of(tab: BrowserTab, label: Str) -> Pixel {
  box = tab.bounding_box(label)
  Pixel { x: (box.x + box.width / 2.0).round(), y: (box.y + 4.0).round(), is_on_button: true }
}

pub fn Pixel.on_lake_beside(self, across: F64, down: F64) -> Pixel {
  Pixel { x: @x + across, y: @y + down }
}

// ## The picture

// Lets time pass, and draws only the last frame.
pub fn look_after(tab: BrowserTab, time: Duration) {
  wait(time - 100ms)
  tab.set_gpu_drawing(true)
  wait(100ms)
  tab.set_gpu_drawing(false)
}

pub fn color_of(tab: BrowserTab, pixel: Pixel) -> TestColor {
  tab.color_at(css("canvas"), pixel.x, pixel.y)
}

pub type Ground = water | lawn | hedge | stone | unknown(TestColor)

pub fn ground_of(tab: BrowserTab, pixel: Pixel) -> Ground {
  color = color_of(tab, pixel)
  if color.b > color.r + 25 and color.g > color.r + 25 { return :water }
  if color.g > color.r and color.g > color.b + 30 {
    return if color.r > 85 { :lawn } else { :hedge }
  }

  if color.r > color.g > color.b > 110 { :stone } else { :unknown(color) }
}
