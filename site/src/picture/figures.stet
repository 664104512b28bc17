// The shaders for the small things that stand or float above the paths.
import shading { Quad, Rgb, Rgba, Vec2, direction, noise, rgb, sin, smoothstep, transparent, vec2 }
import ./sky { Sky }
import ./surface { outside_box }

pub type Kind = lantern | gate | flag | tree | stone | person

// A figure fits in a square that reaches `size` each way from `at`.
pub data Figure { kind: Kind, at: Vec2, size: F32, color: Rgb, phase: F32 = 0.0 }

pub fn Figure.quad(self) -> Quad { Quad.square(@at, @size) }

// The color is premultiplied.
pub fn Figure.color_at(self, at: Vec2, blur: F32, sky: Sky) -> Rgba {
  light = sky.ambient + sky.sun * 0.8 + rgb(0.5, 0.3, 0.12) * sky.night
  var sketch = Sketch { at: (at - @at) / @size, blur: blur / @size }
  match @kind {
    :lantern => sketch.lantern(@color, @phase)
    :gate => sketch.gate(@color)
    :flag => sketch.flag(@color, @phase)
    :tree => sketch.tree(@color, @phase, sky)
    :stone => sketch.stone(@color * light, @phase)
    :person => sketch.person(@color, @phase, light)
  }

  sketch.color
}

// One pixel of a figure, which is built up in layers. `at` runs from -1.0 to 1.0 each way.
data Sketch { at: Vec2, blur: F32, color: Rgba = transparent }

fn Sketch.layer(edit self, outside: F32, color: Rgb) {
  @color = @color.mix(color.opaque(), smoothstep(@blur, -@blur, outside))
}

fn Sketch.lantern(edit self, paper: Rgb, phase: F32) {
  at = @at + vec2(sin(phase) * 0.14 * (@at.y + 0.6), 0)
  radius = (at / vec2(1, 0.92)).length()
  ribs = 0.88 + 0.12 * sin(at.y * 24)
  flame = rgb(2.6, 2.1, 1) * smoothstep(0.65, 0, radius).powi(2)
  @layer(outside_box(at - vec2(0, 0.8), vec2(0.05, 0.17), 0.04), paper)
  @layer(min(outside_box(at, vec2(0.28, 0.74), 0.06), radius - 0.73), rgb(0.05, 0.015, 0.01))
  @layer(radius - 0.66, paper * ribs * 1.6 + flame)
}

// Both halves are the same, and the roof curves up at its ends.
fn Sketch.gate(edit self, lacquer: Rgb) {
  at = vec2(@at.x.abs(), @at.y)
  (shade, roof) = (lacquer * 0.12, at + vec2(0, 0.42 + at.x * at.x * 0.16))
  post = outside_box(at - vec2(0.43 + at.y * 0.04, 0.15), vec2(0.07, 0.55), 0.02)
  beams = min(
    outside_box(at + vec2(0, 0.14), vec2(0.66, 0.045), 0),
    outside_box(roof, vec2(0.78, 0.06), 0),
  )
  @layer(min(post, beams) - 0.04, shade)
  @layer(min(post, beams), lacquer * (0.9 - at.y * 0.5))
  @layer(outside_box(roof + vec2(0, 0.11), vec2(0.9, 0.055), 0.03), rgb(0.02, 0.02, 0.035))
  @layer(outside_box(at + vec2(0, 0.28), vec2(0.07, 0.1), 0.02), rgb(1.6, 0.9, 0.15))
  @layer((at - vec2(0.68, 0.06)).length() - 0.1, rgb(3, 1.7, 0.5))
}

// The pole stands in the middle, and the cloth ripples more toward its tip.
fn Sketch.flag(edit self, cloth: Rgb, phase: F32) {
  at = @at + vec2(0, 0.52 + sin(phase - @at.x * 6) * 0.07 * @at.x)
  pennant = max(at.y.abs() * 0.93 + at.x * 0.37 - 0.32, -at.x)
  pole = outside_box(@at, vec2(0.04, 0.9), 0.04)
  @layer(min(pennant, pole) - 0.05, rgb(0.03, 0.01, 0.01))
  @layer(pennant, cloth * (1 + sin(phase - at.x * 6) * 0.25))
  @layer(pole, rgb(2, 1.9, 1.6))
}

fn Sketch.shadow(edit self, center: Vec2, radii: Vec2) {
  @color.a = 0.4 * smoothstep(1, 0.6, ((@at - center) / radii).length())
}

// The crown is a spiral of leafy puffs, which are drawn from the outside in.
fn Sketch.tree(edit self, foliage: Rgb, phase: F32, sky: Sky) {
  @shadow(vec2(sky.toward_sun.x * -0.3, 0.72), vec2(0.68, 0.27))
  trunk =
    outside_box(@at - vec2(sin(@at.y * 7) * 0.025, 0.42), vec2(0.03 + @at.y * 0.06, 0.3), 0.03)
  @layer(trunk, rgb(0.14, 0.07, 0.035) * (sky.ambient + sky.sun * 0.4))

  at = @at + vec2(sin(phase) * 0.025 * (@at.y - 0.6), 0.25)
  leaves = noise(at * 15)
  for i in 0..9 {
    from_puff = at - direction(F32(i) * 2.4 + 1.2) * vec2(1.15, 0.9) * (0.46 - F32(i * i) * 0.0055)
    sunny = smoothstep(
      -0.3,
      0.35,
      from_puff.dot(sky.toward_sun * 0.5 - vec2(0, 0.7)) - at.y * 0.2 + (leaves - 0.5) * 0.25,
    )
    @layer(
      from_puff.length() - 0.24 - leaves * 0.08,
      foliage * (sky.ambient + sky.sun * sunny * 0.9),
    )
  }
}

fn Sketch.stone(edit self, color: Rgb, spin: F32) {
  outside = outside_box(@at.rotate(direction(spin)), vec2(0.66, 0.66), 0.17)
  @layer(outside, color * 0.45)
  @layer(outside + 0.1, color)
}

// Everyone wears a straw hat, and carries a little light.
fn Sketch.person(edit self, coat: Rgb, stride: F32, light: Rgb) {
  @shadow(vec2(0, 0.68), vec2(0.55, 0.26))
  at = @at + vec2(sin(stride) * 0.07 * (@at.y - 0.6), sin(stride).abs() * 0.08)
  @layer(outside_box(at - vec2(0, 0.24), vec2(0.24 + at.y * 0.18, 0.44), 0.16), coat * light)
  @layer((at - vec2(0, -0.33)).length() - 0.22, rgb(0.62, 0.33, 0.2) * light)
  hat = max(at.x.abs() * 0.55 - at.y * 0.83 - 0.66, at.y + 0.44)
  @layer(hat - 0.06, rgb(0.1, 0.05, 0.02) * light)
  @layer(hat, rgb(0.9, 0.62, 0.2) * light)
  @layer((at - vec2(0.45, 0.22)).length() - 0.13, rgb(3, 1.7, 0.5))
}
