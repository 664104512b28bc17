// The garden is first drawn from straight above and unlit, as a color and a height for each pixel.
import shading { Rgb, Rgba, Vec2, floor, fract, mix, noise, sin, vec2 }

// Heights are in squares. Whatever is below 0.0 is water, and glints.
pub data Surface { color: Rgb, height: F32 = 0.0 }

pub fn Surface.mix(self, other: Surface, amount: F32) -> Surface {
  Surface { color: @color.mix(other.color, amount), height: mix(@height, other.height, amount) }
}

pub fn Surface.texel(self) -> Rgba { @color.with_alpha(@height) }

// A number from 0.0 to 1.0 that's fixed for each cell of a grid.
pub fn luck(cell: Vec2) -> F32 { noise(cell) }

// One point is scattered in each cell. This gives the way from it to `at`, and that cell's luck.
pub fn scatter(at: Vec2) -> (Vec2, F32) {
  cell = at.map(floor)
  chance = luck(cell)
  (at - cell - 0.3 - vec2(fract(chance * 37), fract(chance * 91)) * 0.4, chance)
}

// How far a point is outside a rectangle with rounded corners. It's negative inside.
pub fn outside_box(from_center: Vec2, half_size: Vec2, rounding: F32) -> F32 {
  corner = from_center.abs() - half_size + rounding
  corner.max(Vec2.zero()).length() + min(max(corner.x, corner.y), 0.0) - rounding
}
