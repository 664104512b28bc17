// The shaders for light: lines and rings that glow, and the pools of light under lamps.
import shading { Quad, Rgb, Rgba, Vec2, saturate, smoothstep }

const halo: F32 = 0.55

// A stroke with round ends. If it has a `hollow`, it's an outline at that distance from its middle.
pub data Glow { from: Vec2, to: Vec2, width: F32, color: Rgb, strength: F32, hollow: F32 = 0.0 }

pub fn Glow.ring(center: Vec2, radius: F32, color: Rgb, strength: F32) -> Glow {
  Glow { from: center, to: center, width: 0.1, color, strength, hollow: radius }
}

pub fn Glow.quad(self) -> Quad {
  reach = (@to - @from).abs() / 2 + (@hollow + @width + halo)
  Quad.rectangle(@from.mix(@to, 0.5), reach * 2, 0)
}

// The color is premultiplied. Its core covers what's behind it, and its halo only adds light.
pub fn Glow.color_at(self, at: Vec2, blur: F32) -> Rgba {
  line = @to - @from
  nearest = @from + line * saturate((at - @from).dot(line) / max(line.length_squared(), 1e-6))
  outside = ((at - nearest).length() - @hollow).abs() - @width
  core = smoothstep(blur, -blur, outside)
  (@color * (core * 1.5 + smoothstep(halo, -halo, outside).powi(2) * 0.9)).with_alpha(core)
    * @strength
}

pub data Lamp { at: Vec2, reach: F32, color: Rgb }

pub fn Lamp.quad(self) -> Quad { Quad.square(@at, @reach) }

pub fn Lamp.color_at(self, at: Vec2) -> Rgba {
  distance = (at - @at).length() / @reach
  @color.with_alpha(smoothstep(1, 0.3, distance) / (1 + 22 * distance * distance))
}
