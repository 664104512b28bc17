// The light, which goes from afternoon through a golden evening and a night, and round again.
import math { tau }
import shading { Rgb, Vec2, cos, direction, mix, rgb, sin, smoothstep }

pub const day_seconds: F32 = 200.0

// `sun` is the moon at night. `slope` is how far its rays rise for each square that they cross, and
// `night` goes from 0.0 to 1.0.
pub data Sky { toward_sun: Vec2, slope: F32, sun: Rgb, ambient: Rgb, night: F32 }

pub fn Sky.at(time: F32) -> Sky {
  // This angle is 0.0 at noon, and the world begins in the afternoon.
  hour = (time / day_seconds + 0.05) * tau
  (day, night) = (smoothstep(-0.1, 1.1, cos(hour)), smoothstep(0, -0.65, cos(hour)))
  Sky {
    toward_sun: direction(-1.57 - 1.5 * sin(hour)),
    slope: mix(mix(0.5, 1.2, day), 0.9, night),
    sun: rgb(1.7, 0.85, 0.3).mix(rgb(1.25, 1.1, 0.8), day).mix(rgb(0.07, 0.11, 0.24), night),
    ambient: rgb(0.27, 0.26, 0.42)
      .mix(rgb(0.33, 0.42, 0.56), day)
      .mix(rgb(0.035, 0.06, 0.14), night),
    night,
  }
}
