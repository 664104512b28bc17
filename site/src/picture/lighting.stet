// Turns a texture of colors and heights into a lit picture, with shadows and the sides of things.
import graphics { Texture }
import shading {
  Camera2d, Rgb, Rgba, Vec2, Vec3, direction, exp, noise, saturate, smoothstep, vec2, vec3,
}
import ./sky { Sky }

// The garden is seen a little from the south, so a thing is drawn this far up the screen for each
// square of its height.
pub const lean: F32 = 0.36

const tallest: F32 = 2.4

pub data Relief { texture: Texture, camera: Camera2d }

pub fn Relief.uv(self, at: Vec2) -> Vec2 { (at - @camera.top_left) / @camera.size }

fn Relief.texel(self, at: Vec2) -> Rgba { @texture.sample(@uv(at)) }

fn Relief.height(self, at: Vec2) -> F32 { @texel(at).a }

// Follows the line of sight down from a point of the screen, to the place where it hits something.
pub fn Relief.seen_at(self, screen: Vec2) -> Vec2 {
  var level = tallest, drop = tallest / 12
  for _ in 0..12 {
    if @height(screen + vec2(0, (level - drop) * lean)) < level - drop { level -= drop }
  }

  for _ in 0..3 {
    drop /= 2
    if @height(screen + vec2(0, (level - drop) * lean)) < level - drop { level -= drop }
  }

  screen + vec2(0, max(level - drop / 2, 0.0) * lean)
}

pub fn Relief.shade(self, at: Vec2, sky: Sky, lamplight: Rgb) -> Rgb {
  texel = @texel(at)
  normal = @normal(at)
  to_sun = Vec3.of(sky.toward_sun, sky.slope).normalize_or_zero()
  sunlight = sky.sun * @unshadowed(at, texel.a, sky)
  light = sunlight * saturate(normal.dot(to_sun) * 0.85 + 0.2)
    + (sky.ambient + lamplight) * @openness(at, texel.a)
  glint = smoothstep(0.02, 0.16, normal.xy().dot(sky.toward_sun))
  reflection = sunlight * (glint * (0.07 + sky.night * 0.1)) + lamplight * (0.05 + glint * 0.2)
  texel.rgb() * light + reflection * smoothstep(-0.02, -0.05, texel.a)
}

fn Relief.normal(self, at: Vec2) -> Vec3 {
  (across, down) = (vec2(0.06, 0), vec2(0, 0.06))
  vec3(@height(at - across) - @height(at + across), @height(at - down) - @height(at + down), 0.12)
    .normalize_or_zero()
}

// A shadow's edge gets softer with distance from what casts it. The noise hides the steps.
fn Relief.unshadowed(self, at: Vec2, height: F32, sky: Sky) -> F32 {
  var lit: F32 = 1, distance = 0.12 + noise(at * 23) * 0.05
  for _ in 0..11 {
    overhead = @height(at + sky.toward_sun * distance) - height - distance * sky.slope
    lit = min(lit, smoothstep(0.25 * distance, -0.25 * distance, overhead))
    distance *= 1.38
  }

  lit
}

// Less of the sky can be seen from the foot of a hedge.
fn Relief.openness(self, at: Vec2, height: F32) -> F32 {
  var walls: F32 = 0
  for i in 0..5 {
    walls += saturate(@height(at + direction(F32(i) * 1.257) * 0.4) - height)
  }

  1 - min(walls * 0.3, 0.6)
}

// Eases bright light toward white, where it would otherwise clip, and darkens the corners.
pub fn develop(light: Rgb, uv: Vec2) -> Rgb {
  (light * (1.5 - (uv - 0.5).length_squared() * 1.1)).map(amount => 1 - exp(-amount))
}
