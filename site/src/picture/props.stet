// The shaders for the solid things that are set into the terrain, and are lit with it.
import shading {
  Quad, Vec2, abs, floor, fract, noise, rgb, round, saturate, sin, smoothstep, step, vec2,
}
import ./surface { Surface, outside_box, scatter }
import ./terrain { petal_color, sandstone }

pub type Kind = flower_bed | topiary | pool | barge

// `variety` runs from 0.0 to 1.0, and chooses colors and patterns. Only the barge has `stones`.
pub data Prop { kind: Kind, at: Vec2, half_size: Vec2, variety: F32 = 0.0, stones: F32 = 0.0 }

pub fn Prop.quad(self) -> Quad { Quad.rectangle(@at, @half_size * 2, 0) }

pub fn Prop.surface_at(self, place: Vec2, time: F32) -> Surface? {
  at = place - @at
  match @kind {
    :flower_bed => @flower_bed(at)
    :topiary => @topiary(at)
    :pool => @pool(at, time)
    :barge => @barge(at)
  }
}

// Two kinds of flower are planted in diamonds, one inside another.
fn Prop.flower_bed(self, at: Vec2) -> Surface {
  (offset, chance) = scatter(at * 3.6)
  stem = at - offset / 3.6
  band = step(0.5, fract((abs(stem.x) + abs(stem.y)) * 0.55))
  petals = petal_color(fract(@variety * 7 + band * 0.2)) * (0.7 + chance * 0.4)
  bloom = smoothstep(0.55, 0.35, offset.length())
  Surface { color: rgb(0.04, 0.14, 0.03).mix(petals, bloom), height: 0.45 + bloom * 0.04 }
}

// Clipped cones stand on raked gravel.
fn Prop.topiary(self, at: Vec2) -> Surface {
  first = @half_size - 0.6
  distance = (at - first - ((at - first) / 2).map(round) * 2).length()
  gravel = Surface { color: rgb(0.6, 0.56, 0.46) * (0.9 + sin(distance * 22) * 0.1), height: 0.25 }
  cone = Surface {
    color: rgb(0.2, 0.33, 0.03) * (0.7 + noise(at * 9) * 0.5),
    height: 1.6 - distance * 2.4,
  }

  gravel.mix(cone, smoothstep(0.55, 0.48, distance))
}

fn Prop.pool(self, at: Vec2, time: F32) -> Surface {
  distance = at.length()
  ripple = sin(distance * 9 - time * 4) / (1 + distance)
  water = Surface {
    color: rgb(0.03, 0.33, 0.45) * (1 + ripple * 0.25),
    height: 0.25 + ripple * 0.015,
  }

  rim = Surface { color: sandstone * 1.1, height: 0.38 }
  spray = noise(at * 9 + vec2(0, time * 7))
  fountain = Surface { color: rgb(0.85, 0.95, 1), height: 0.8 - distance }
  water
    .mix(fountain, smoothstep(0.45, 0.1, distance + spray * 0.2))
    .mix(
      rim,
      smoothstep(-0.24, -0.18, outside_box(at, @half_size, min(@half_size.x, @half_size.y) * 0.8)),
    )
}

// The deck has ten columns of three stacks, and each stack shows up to 50 stones.
fn Prop.barge(self, at: Vec2) -> Surface? {
  edge = outside_box(at, @half_size, 1.4)
  if edge > 0 { return none }
  planks = 0.75 + 0.25 * smoothstep(0, 0.2, fract(at.y * 3)) + noise(at * vec2(1, 9)) * 0.2
  deck = Surface { color: rgb(0.2, 0.1, 0.045) * planks, height: 0.2 }
  rail = Surface { color: rgb(0.45, 0.06, 0.03), height: 0.4 }

  slot = at / 0.66 + vec2(5, 1.5)
  stack = slot.map(floor)
  fullness =
    saturate(@stones / 50 - stack.x * 3 - stack.y) * step(outside_box(at, vec2(3.3, 0.99), 0), 0)
  slabs = Surface {
    color: sandstone * (0.8 + surface.luck(stack) * 0.35),
    height: 0.25 + fullness * 0.3,
  }

  cover = smoothstep(0.05, -0.05, outside_box(slot - stack - 0.5, vec2(0.43, 0.43), 0.1))
  deck.mix(rail, smoothstep(-0.28, -0.2, edge)).mix(slabs, cover * step(0.001, fullness))
}
