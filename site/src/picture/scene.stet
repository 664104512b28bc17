// Lists what there is to draw in this frame, apart from the terrain.
import shading { Rgb, Vec2, fract, rgb, sin, smoothstep, vec2 }
import ../places { middle_of }
import ../walkers/lanterns { Lantern, seconds_to_linger }
import ../walkers/walk { Walk }
import ../world { World }
import ./building
import ./figures { Figure }
import ./glows { Glow, Lamp }
import ./life
import ./props { Prop }
import ./scenery
import ./sky { Sky }

const papers: List<Rgb> = [
  rgb(1, 0.11, 0.01),
  rgb(0.9, 0.02, 0.22),
  rgb(0.005, 0.2, 0.9),
  rgb(0.28, 0.04, 0.9),
]

pub data Scene {
  time: F32,
  sky: Sky,
  props: List<Prop> = [],
  glows: List<Glow> = [],
  lamps: List<Lamp> = [],
  figures: List<Figure> = [],
}

pub fn Scene.of(world: World) -> Scene {
  var scene = Scene { time: world.time, sky: Sky.at(world.time) }
  scenery.add_trees(edit scene, world.tiles)
  life.add_night_lights(edit scene, world.tiles)
  garden = world.garden else return scene
  for i, around in garden.loops { scenery.add_court(edit scene, world.tiles, around, i == 0) }
  for visitor in world.crowd.visitors { life.add_visitor(edit scene, visitor) }
  scenery.add_gate(edit scene, garden.maze.survey.entrance.square)
  building.add_works(edit scene, world.works, garden.maze.pile)
  for lantern in world.lanterns { scene.add_journey(lantern) }
  scene
}

// The whole way out stays lit until the lantern turns for home, so that its curls can be admired.
fn Scene.add_journey(edit self, lantern: Lantern) {
  color = papers[lantern.number % papers.size]
  presence: F32 = if lantern.is_returning() {
    smoothstep(0, 2, lantern.back.steps_left())
  } else {
    1
  }

  strength = smoothstep(seconds_to_linger + 2, seconds_to_linger, lantern.since_arriving) * presence
  @add_ribbon(lantern.out, color, strength, 1000)
  @add_ribbon(lantern.back, color, presence, 9)
  @add_beacon(middle_of(lantern.out.end().square), color, strength)
  place = if lantern.is_returning() { lantern.back.place() } else { lantern.out.place() }
  @add_lantern(place, color, 0.2 + 0.6 * presence)
}

pub fn Scene.add_lantern(edit self, over: Vec2, color: Rgb, size: F32) {
  at = over - vec2(0, 0.45 + sin(@time * 4) * 0.06)
  @figures.push(Figure { kind: :lantern, at, size, color, phase: @time * 6 })
  light = color.mix(rgb(1, 0.7, 0.35), 0.45) * (1.5 + @sky.night * 3) * size
  @lamps.push(Lamp { at: over, reach: 8, color: light })
}

// The ribbon trails behind a walker, and fades away over its last `length` steps.
pub fn Scene.add_ribbon(edit self, walk: Walk, color: Rgb, strength: F32, length: F32) {
  if strength == 0 { return }
  first = ((walk.along - length) * 4).to_int_clamped(0, 1_000_000)
  for piece in first..(walk.along * 4).ceil().to_int_clamped() {
    along = F32(piece) / 4
    (from, to) = (walk.place_at(along), walk.place_at(min(along + 0.25, walk.along)))
    fade = strength * smoothstep(length, 0, walk.along - along)

    // Swellings run along it, to show which way it goes.
    width = 0.085 + 0.05 * fract(along / 4 - @time * 1.2).powi(3)
    @glows.push(Glow { from, to, width, color, strength: fade })
    if piece % 4 == 0 {
      @lamps.push(Lamp { at: from, reach: 3, color: color * (fade * @sky.night * 0.3) })
    }
  }
}

pub fn Scene.add_beacon(edit self, at: Vec2, color: Rgb, strength: F32) {
  ripple = fract(@time * 0.8)
  @glows.push(Glow.ring(at, 0.6, color, strength))
  @glows.push(Glow.ring(at, 0.6 + ripple, color, strength * (1 - ripple)))
}
