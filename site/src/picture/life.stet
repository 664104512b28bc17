// Places the visitors, and the fireflies and floating candles that come out at night.
import shading { Rgb, Vec2, fract, noise, random, rgb, sin, smoothstep, vec2 }
import ../garden/island
import ../places { square_under }
import ../walkers/visitors { Visitor }
import ../walkers/walk { Walk }
import ./figures { Figure }
import ./glows { Glow, Lamp }
import ./scene { Scene }
import ./scenery { candlelight }
import ./tiles { Tiles }

const coats: List<Rgb> = [
  rgb(0.8, 0.04, 0.04),
  rgb(0.03, 0.14, 0.7),
  rgb(0.95, 0.5, 0.02),
  rgb(0.4, 0.06, 0.55),
  rgb(0.02, 0.4, 0.5),
]

pub fn add_visitor(edit scene: Scene, visitor: Visitor) {
  coat = coats[(visitor.looks * F32(coats.size)).to_int_clamped(0, coats.size - 1)]
  presence = smoothstep(-0.2, 0.8, min(visitor.walk.along, visitor.walk.steps_left()))
  add_person(edit scene, visitor.walk, coat, (0.55 + fract(visitor.looks * 23) * 0.15) * presence)
}

pub fn add_person(edit scene: Scene, walk: Walk, coat: Rgb, size: F32) {
  feet = walk.place()
  scene.figures.push(Figure {
    kind: :person,
    at: feet - vec2(0, size * 0.6),
    size,
    color: coat,
    phase: walk.along * 5,
  })

  scene.lamps.push(Lamp {
    at: feet,
    reach: 3.6,
    color: candlelight * (scene.sky.night * size * 2.2),
  })
}

// These have no state, since the time alone says where each one is. Each has a home on the lake,
// and is a firefly if that's been painted as land.
pub fn add_night_lights(edit scene: Scene, tiles: Tiles) {
  if scene.sky.night == 0 { return }
  spread = vec2(island.land_half_width, island.land_half_height)
  for i in 0..340 {
    home = (vec2(random(2 * i), random(2 * i + 1)) * 2 - 1.0) * spread
    inland = tiles.at(square_under(home)).inland
    if inland > 0 { add_firefly(edit scene, home) }
    if -8.5 < inland < -1.5 { add_candle(edit scene, home) }
  }
}

fn add_firefly(edit scene: Scene, home: Vec2) {
  at = home + wandering(home, scene.time * 0.2) * 7
  strength = smoothstep(0.1, 0.9, sin(scene.time * 1.3 + home.x * 9)) * scene.sky.night
  scene.glows.push(Glow { from: at, to: at, width: 0.04, color: rgb(0.8, 1.2, 0.15), strength })
}

fn add_candle(edit scene: Scene, home: Vec2) {
  at = home + wandering(home, scene.time * 0.07) * 2.5
  lit = smoothstep(0, 0.2, scene.sky.night - fract(home.x) * 0.8)
  if lit == 0 { return }
  scene.figures.push(Figure {
    kind: :lantern,
    at,
    size: 0.42 * lit,
    color: rgb(1, 0.35, 0.05),
    phase: scene.time + home.x,
  })

  scene.lamps.push(Lamp { at: at + vec2(0, 0.3), reach: 2.2, color: rgb(3.2, 0.65, 0.05) * lit })
}

fn wandering(home: Vec2, time: F32) -> Vec2 {
  vec2(noise(home + vec2(time, 0)), noise(home * 2 + vec2(0, time))) - 0.5
}
