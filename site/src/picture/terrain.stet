// The shaders for the lake, the lawn, the paving and the hedges.
import gpu
import shading { Rgb, Vec2, floor, fract, mix, noise, rgb, round, sin, smoothstep, step, vec2 }
import ../garden/island
import ./surface { Surface, luck, outside_box, scatter }
import ./tiles { Tile }

pub const sandstone = rgb(0.66, 0.57, 0.38)

// `blur` is the width of a pixel, in squares.
pub fn surface_at(tiles: gpu.Buffer<Tile>, at: Vec2, time: F32, blur: F32) -> Surface {
  corner = at.map(floor)
  (a, b) = (tile_at(tiles, corner), tile_at(tiles, corner + vec2(1, 0)))
  (c, d) = (tile_at(tiles, corner + vec2(0, 1)), tile_at(tiles, corner + 1.0))
  inland = blend(a.inland, b.inland, c.inland, d.inland, at - corner) + noise(at * 0.45) * 0.7

  // Blending only near the squares' edges gives the hedges flat tops and rounded corners.
  near_edges = (at - corner).map(t => smoothstep(0.12, 0.88, t))
  thickness = blend(a.hedge(time), b.hedge(time), c.hedge(time), d.hedge(time), near_edges)
  paved_for = time - tile_at(tiles, at.map(round)).paved_at

  var top = if inland < 0 { lake(at, -inland, time, blur) } else { lawn(at, inland, blur) }
  top.color = top.color.mix(rgb(0.07, 0.06, 0.03), smoothstep(0.25, 0.55, thickness))
  if paved_for > -0.5 { top = paving(top, at, paved_for, blur) }
  if thickness > 0.4 {
    top = hedge(top, at, thickness, time - tile_at(tiles, at.map(round)).hedged_at)
  }

  top
}

fn tile_at(tiles: gpu.Buffer<Tile>, square: Vec2) -> Tile {
  column = (square.x + island.half_width).to_int_clamped(0, island.width - 1)
  row = (square.y + island.half_height).to_int_clamped(0, island.height - 1)
  tiles.items()[row * island.width + column]
}

fn blend(top_left: F32, top_right: F32, bottom_left: F32, bottom_right: F32, by: Vec2) -> F32 {
  mix(mix(top_left, top_right, by.x), mix(bottom_left, bottom_right, by.x), by.y)
}

// Wild things are scattered on a slant, so that they don't seem to be planted in rows.
fn askew(at: Vec2) -> Vec2 { at.rotate(vec2(0.85, 0.53)) }

fn lake(at: Vec2, depth: F32, time: F32, blur: F32) -> Surface {
  swell = noise(at * vec2(0.3, 0.7) + vec2(time * 0.13, time * 0.1))
  ripple = noise(at * vec2(0.8, 2.2) + swell * 2 - vec2(time * 0.2, time * 0.45))
  shallows = rgb(0.2, 0.45, 0.34).mix(rgb(0.03, 0.24, 0.25), smoothstep(0, 1.8, depth))
  water = shallows.mix(rgb(0.008, 0.075, 0.13), smoothstep(0.5, 8.5, depth + swell))
  lapping = smoothstep(0.75, 1, sin(depth * 5 + time * 1.3 + swell * 5)) * smoothstep(1.7, 0, depth)
  foam = max(lapping * 0.35, smoothstep(0.2, 0, depth) * 0.7)
  Surface {
    color: water.mix(rgb(0.7, 0.72, 0.62), foam),
    height: -0.01 - (ripple * 0.05 + swell * 0.1) * smoothstep(0, 1.5, depth),
  }.mix(lily_pad(at), lily_cover(at, depth, blur))
}

fn lily_cover(at: Vec2, depth: F32, blur: F32) -> F32 {
  (offset, chance) = scatter(askew(at) * 0.9)
  patch = smoothstep(0.6, 0.75, noise(at * 0.16 + 7.0)) * smoothstep(2.2, 1.4, (depth - 2.6).abs())
  notch = smoothstep(0.03, 0, offset.y.abs() - offset.x * 0.3)
  smoothstep(0, blur, patch * (0.18 + chance * 0.14) - offset.length()) * (1 - notch)
}

fn lily_pad(at: Vec2) -> Surface {
  (offset, chance) = scatter(askew(at) * 0.9)
  flower = step(0.8, chance) * smoothstep(0.17, 0.1, offset.length())
  Surface { color: rgb(0.1, 0.3, 0.07).mix(rgb(1, 0.55, 0.7), flower), height: 0.01 }
}

fn lawn(at: Vec2, inland: F32, blur: F32) -> Surface {
  (patches, blades) = (noise(at * 0.2), noise(at * vec2(9, 5)))
  stripe = smoothstep(-0.2, 0.2, sin((at.x + at.y) * 1.1)) * smoothstep(1.5, 4, inland)
  grass =
    rgb(0.1, 0.25, 0.045).mix(rgb(0.2, 0.35, 0.06), patches) * (0.8 + stripe * 0.13 + blades * 0.25)

  (offset, chance) = scatter(askew(at) * 2.2)
  is_flower = step(chance, smoothstep(0.55, 0.95, noise(at * 0.3 + 40.0)))
  meadow = grass.mix(
    petal_color(fract(chance * 53)),
    is_flower * smoothstep(0.13 + blur, 0.13 - blur, offset.length()),
  )
  sand = rgb(0.62, 0.54, 0.32) * (0.7 + smoothstep(0, 0.4, inland) * 0.25 + blades * 0.1)
  turf = smoothstep(0.7, 0.95, inland + blades * 0.2 - patches * 0.3)
  Surface { color: sand.mix(meadow, turf), height: turf * 0.06 }
}

pub fn petal_color(choice: F32) -> Rgb {
  rgb(0.95, 0.9, 0.8)
    .mix(rgb(1, 0.62, 0.06), step(0.2, choice))
    .mix(rgb(0.95, 0.25, 0.42), step(0.4, choice))
    .mix(rgb(0.4, 0.25, 0.9), step(0.6, choice))
    .mix(rgb(0.85, 0.07, 0.05), step(0.8, choice))
}

// Gravel is spread first, and the stone then lands on it.
fn paving(under: Surface, at: Vec2, age: F32, blur: F32) -> Surface {
  square = at.map(round)
  chance = luck(square)
  gravel = Surface { color: rgb(0.33, 0.25, 0.15), height: 0.06 }
  tint = sandstone.mix(rgb(0.6, 0.47, 0.31), fract(chance * 17))
    * (0.82 + chance * 0.22 + noise(at * 5) * 0.12)
  stone = Surface { color: tint * (1 + smoothstep(0.8, 0, age) * 0.8), height: 0.08 }
  edge = outside_box(at - square, vec2(0.465, 0.465), 0.12)
  under
    .mix(gravel, smoothstep(-0.5, -0.2, age))
    .mix(stone, smoothstep(blur, -blur, edge) * step(0, age))
}

// New growth is bright, and darkens with age. Some stretches of old hedge come into flower.
fn hedge(under: Surface, at: Vec2, thickness: F32, age: F32) -> Surface {
  leaves = noise(at * 4.3) * 0.5 + noise(at * 9.7) * 0.5
  mature = rgb(0.02, 0.115, 0.035).mix(rgb(0.07, 0.19, 0.025), noise(at * 0.11 + 3.0))
  green = rgb(0.25, 0.45, 0.04).mix(mature, smoothstep(0.5, 7, age)) * (0.55 + leaves * 0.9)

  (offset, chance) = scatter(askew(at) * 3.1)
  bloom = smoothstep(0.62, 0.9, noise(at * 0.17 + 20.0)) * smoothstep(15, 70, age)
  flower = step(chance, bloom * 0.8) * smoothstep(0.28, 0.14, offset.length())
  rise = smoothstep(0.52, 0.92, thickness + (leaves - 0.5) * 0.14)
  Surface {
    color: under.color.mix(
      green.mix(rgb(0.95, 0.45, 0.55), flower * rise),
      smoothstep(0, 0.1, rise),
    ),
    height: mix(under.height, 0.72 + leaves * 0.07, rise),
  }
}
