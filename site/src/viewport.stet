// Which part of the lake the window shows. The middle of the square (x, y) is the point (x, y).
import shading { Camera2d, Vec2, vec2 }
import extra/gestures { Motion, Placement }
import ./garden/island
import ./garden/garden { Bounds }

// The window's size is in CSS pixels. `farthest` is the least scale that can be zoomed out to. A
// view `is_fitted` from a fit until the next pan or zoom.
pub type Viewport {
  width: F64,
  height: F64,
  placement: Placement,
  farthest: F64 = least_scale,
  pub readonly is_fitted: Bool = false,
}

// Any large window starts by showing about this many squares, and a small one shows fewer.
const squares_in_view = 4000.0
const least_square_pixels = 10.0

// A scale is the width of a square, in pixels.
const least_scale = 4.0
const most_scale = 56.0

// A maze that's fitted in view has this many squares round it, for its hedge, gate and flag.
const fitting_margin = 2.5

// On a narrower island, the atoll's ring would have no room for the first loop.
const least_reach = vec2(17, 12)

pub fn Viewport.new(width: F64, height: F64) -> Viewport {
  scale = max((width * height / squares_in_view).sqrt(), least_square_pixels)
  Viewport { width, height, placement: Placement { x: width / 2.0, y: height / 2.0, scale } }
}

pub fn Viewport.resize(edit self, width: F64, height: F64) {
  wanted = @placement.scale * (min(width, height) / min(@width, @height))
  growth = wanted.clamp(@farthest, most_scale) / @placement.scale
  @placement = Placement {
    x: width / 2.0 + (@placement.x - @width / 2.0) * growth,
    y: height / 2.0 + (@placement.y - @height / 2.0) * growth,
    scale: @placement.scale * growth,
  }

  (@width, @height) = (width, height)
}

// Pans and zooms, but keeps the middle of the window over the part of the lake that can be painted.
pub fn Viewport.follow(edit self, motion: Motion) {
  @is_fitted = false
  @placement.follow(motion, min_scale: @farthest, max_scale: most_scale)
  (across, down) = (@placement.scale * island.half_width, @placement.scale * island.half_height)
  @placement.x = @placement.x.clamp(@width / 2.0 - across, @width / 2.0 + across)
  @placement.y = @placement.y.clamp(@height / 2.0 - down, @height / 2.0 + down)
}

// Shows all that's within some bounds, between two heights in the window. A large maze in a small
// window needs smaller squares than a zoom would otherwise allow.
pub fn Viewport.fit(edit self, bounds: Bounds, top: F64, bottom: F64) {
  across = F64(bounds.right - bounds.left) + 2.0 * fitting_margin
  down = F64(bounds.bottom - bounds.top) + 2.0 * fitting_margin

  // In the tiniest window, the words leave no room at all.
  scale = min(min(@width / across, max(bottom - top, 1.0) / down), most_scale)
  @placement = Placement {
    x: (@width - F64(bounds.left + bounds.right) * scale) / 2.0,
    y: (top + bottom - F64(bounds.top + bounds.bottom) * scale) / 2.0,
    scale,
  }

  (@farthest, @is_fitted) = (min(scale, least_scale), true)
}

// How far from the middle a new island can reach, and still leave room for the page's controls.
pub fn Viewport.island_reach(self) -> Vec2 {
  share = if @height > @width { vec2(0.48, 0.33) } else { vec2(0.46, 0.41) }
  (@camera().size * share).max(least_reach).min(vec2(48, 36))
}

pub fn Viewport.point_under(self, x: F64, y: F64) -> Vec2 {
  (across, down) = @placement.point_under(x, y)
  vec2(F32(across), F32(down))
}

pub fn Viewport.camera(self) -> Camera2d {
  top_left = @point_under(0.0, 0.0)
  Camera2d { top_left, size: @point_under(@width, @height) - top_left }
}
