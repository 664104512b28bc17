// Places the gate, the trees, and the ornaments inside the larger loops. They're only for show.
import shading { Rgb, Vec2, fract, mix, random, rgb, smoothstep, vec2 }
import ../garden/island
import ../garden/loops { Loop }
import ../places { middle_of, square_under }
import ../rules/grid { Square }
import ./figures { Figure }
import ./glows { Lamp }
import ./props { Kind, Prop }
import ./scene { Scene }
import ./tiles { Tiles }

pub const candlelight = rgb(1, 0.55, 0.2)

const tree_spacing = 3
const felling_seconds: F32 = 0.7

// The middle of a tree is drawn this far above its foot, for each square of its size.
const tree_lift: F32 = 0.7

const foliage: List<Rgb> = [
  rgb(0.05, 0.22, 0.06),
  rgb(0.22, 0.38, 0.04),
  rgb(0.75, 0.15, 0.03),
  rgb(0.95, 0.36, 0.46),
  rgb(1, 0.62, 0.66),
]

pub fn add_gate(edit scene: Scene, entrance: Square) {
  at = middle_of(entrance)
  scene.figures.push(Figure {
    kind: :gate,
    at: at - vec2(0, 0.85),
    size: 1.45,
    color: rgb(0.95, 0.06, 0.02),
  })

  scene.lamps.push(Lamp { at, reach: 7, color: candlelight * (scene.sky.night * 2.5) })
}

// Trees crowd along the shore, and stand here and there on the lawn until the maze wants the room.
pub fn add_trees(edit scene: Scene, tiles: Tiles) {
  for y in -island.land_half_height..island.land_half_height by tree_spacing {
    for x in -island.land_half_width..island.land_half_width by tree_spacing {
      chance = random(x * 1000 + y)
      at = vec2(F32(x), F32(y)) + vec2(fract(chance * 41), fract(chance * 97)) * 2
      inland = tiles.at(square_under(at)).inland
      vigor = smoothstep(0.7, 1.2, inland)
        * if chance < 0.1 { 1 } else { smoothstep(4.6, 3.6, inland) }
      if chance < 0.6 and vigor > 0.3 {
        add_tree(edit scene, tiles, at, vigor, fract(chance * 173))
      }
    }
  }
}

fn add_tree(edit scene: Scene, tiles: Tiles, foot: Vec2, vigor: F32, variety: F32) {
  standing = smoothstep(felling_seconds, 0, scene.time - tiles.clearing_time(square_under(foot)))
  size = pruned(tiles, scene.time, foot, (1.4 + fract(variety * 13) * 0.8) * vigor * standing)
  if size < 0.1 { return }
  color = foliage[(variety * F32(foliage.size)).to_int_clamped(0, foliage.size - 1)]
  scene.figures.push(Figure {
    kind: :tree,
    at: foot - vec2(0, size * tree_lift),
    size,
    color,
    phase: scene.time + foot.x,
  })
}

// A crown reaches well beyond its foot, so a tree is cut back to the largest size that hides no
// path.
fn pruned(tiles: Tiles, time: F32, foot: Vec2, full_size: F32) -> F32 {
  middle = foot - vec2(0, full_size * tree_lift)
  (first, last) = (square_under(middle - full_size), square_under(middle + full_size))
  var size = full_size
  for y in first.y..=last.y {
    for x in first.x..=last.x {
      square = Square { x, y }
      cut = smoothstep(0, felling_seconds, time - tiles.planning_time(square))
      if cut > 0 {
        size = min(size, mix(full_size, room_beside(square, foot), cut))
      }
    }
  }

  size
}

// The size at which a tree stops just short of a square, whether that's beside, above or below it.
fn room_beside(square: Square, foot: Vec2) -> F32 {
  apart = middle_of(square) - foot
  gap = apart.abs() - 0.6
  max(gap.x, gap.y / if apart.y < 0 { 1 + tree_lift } else { 1 - tree_lift })
}

// A court is the open space that's left inside a loop's hedge. The first always has a fountain.
pub fn add_court(edit scene: Scene, tiles: Tiles, around: Loop, is_first: Bool) {
  (narrow, _) = around.sides()
  if narrow < 2 { return }

  [top_left, _, bottom_right, _] = around.corners()
  finished_at = around.corners().map(corner => tiles.at(corner).paved_at).max() else return
  grown = smoothstep(1, 2.5, scene.time - finished_at)
  if grown == 0 { return }

  at = middle_of(top_left).mix(middle_of(bottom_right), 0.5)
  half_size = (middle_of(bottom_right) - at - 1.4) * grown
  variety = random(around.left * 1000 + around.top)
  kind: Kind = if variety < 0.2 or (narrow == 3 and variety < 0.55) or is_first {
    :pool
  } else if variety < 0.4 {
    :topiary
  } else {
    :flower_bed
  }

  scene.props.push(Prop { kind, at, half_size, variety })

  light = if kind == :pool { rgb(0.5, 1.6, 1.8) } else { candlelight * 1.3 }
  scene.lamps.push(Lamp { at, reach: half_size.length() * 2.2, color: light * scene.sky.night })
}
