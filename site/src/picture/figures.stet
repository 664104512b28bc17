// The shaders for the small things that move about above the paths.
import shading { Quad, Rgb, Rgba, Vec2, rgb, sin, smoothstep, transparent, vec2 }
import ./surface { outside_box }

pub type Kind = lantern

// A figure fits in a square that reaches `size` each way from `at`.
pub data Figure { kind: Kind, at: Vec2, size: F32, color: Rgb, phase: F32 = 0.0 }

pub fn Figure.quad(self) -> Quad { Quad.square(@at, @size) }

// The color is premultiplied.
pub fn Figure.color_at(self, at: Vec2, blur: F32) -> Rgba {
  var sketch = Sketch { at: (at - @at) / @size, blur: blur / @size }
  match @kind {
    :lantern => sketch.lantern(@color, @phase)
  }

  sketch.color
}

// One pixel of a figure, which is built up in layers. `at` runs from -1.0 to 1.0 each way.
data Sketch { at: Vec2, blur: F32, color: Rgba = transparent }

fn Sketch.layer(edit self, outside: F32, color: Rgb) {
  @color = @color.mix(color.opaque(), smoothstep(@blur, -@blur, outside))
}

fn Sketch.lantern(edit self, paper: Rgb, phase: F32) {
  at = @at + vec2(sin(phase) * 0.14 * (@at.y + 0.6), 0)
  radius = (at / vec2(1, 0.92)).length()
  ribs = 0.88 + 0.12 * sin(at.y * 24)
  flame = rgb(2.6, 2.1, 1) * smoothstep(0.65, 0, radius)
  @layer(outside_box(at - vec2(0, 0.8), vec2(0.05, 0.17), 0.04), paper)
  @layer(min(outside_box(at, vec2(0.28, 0.74), 0.06), radius - 0.73), rgb(0.05, 0.015, 0.01))
  @layer(radius - 0.66, paper * ribs * 1.6 + flame)
}
