// Places the lanterns and the person who's trying the maze, with the ribbons that they leave.
import shading { Rgb, Vec2, fract, rgb, sin, smoothstep, vec2 }
import ../places { forward, middle_of }
import ../rules/grid { Pose, Square, Step }
import ../walkers/lanterns { Lantern, seconds_to_linger }
import ../walkers/trial { Trial }
import ../walkers/walk { Walk }
import ./figures { Figure }
import ./glows { Glow, Lamp }
import ./life
import ./scene { Scene }

const ink = rgb(0.005, 0.12, 0.9)
const bunting = rgb(2.4, 1.2, 0.01)

const papers: List<Rgb> = [
  rgb(1, 0.11, 0.01),
  rgb(0.9, 0.02, 0.22),
  rgb(0.005, 0.2, 0.9),
  rgb(0.28, 0.04, 0.9),
]

// The whole way out stays lit until the lantern turns for home, so that its curls can be admired.
pub fn add_journey(edit scene: Scene, lantern: Lantern) {
  color = papers[lantern.number % papers.size]
  presence: F32 = if lantern.is_returning() {
    smoothstep(0, 2, lantern.back.steps_left())
  } else {
    1
  }

  strength = smoothstep(seconds_to_linger + 2, seconds_to_linger, lantern.since_arriving) * presence
  add_ribbon(edit scene, lantern.out, color, strength, 1000)
  add_ribbon(edit scene, lantern.back, color, presence, 9)
  add_beacon(edit scene, middle_of(lantern.out.end().square), color, strength)
  place = if lantern.is_returning() { lantern.back.place() } else { lantern.out.place() }
  add_lantern(edit scene, place, color, 0.2 + 0.6 * presence)
}

pub fn add_trial(edit scene: Scene, trial: Trial) {
  goal = middle_of(trial.goal)
  add_ribbon(edit scene, trial.walk, ink, 1, 90)
  add_beacon(edit scene, goal, papers[0], 1)
  if not trial.is_solved() { add_lantern(edit scene, goal, papers[0], 0.8) }
  life.add_person(edit scene, trial.walk, ink, 0.95)
  if trial.ends_at_goal() { return }
  for step in Step.all { add_arrow(edit scene, trial.walk.end().after(step)) }
}

// A ring marks the flag's square, since its cloth flies over others.
pub fn add_flag(edit scene: Scene, square: Square) {
  foot = middle_of(square)
  scene.glows.push(Glow.ring(foot, 0.6, bunting, 1))
  scene.figures.push(Figure {
    kind: :flag,
    at: foot - vec2(0, 1.15),
    size: 1.3,
    color: bunting,
    phase: scene.time * 5,
  })
}

fn add_arrow(edit scene: Scene, pose: Pose) {
  (ahead, right) = (forward(pose.heading), forward(pose.heading.right()))
  tip = middle_of(pose.square) + ahead * (0.9 + sin(scene.time * 6) * 0.12)
  for barb in [right - ahead, -right - ahead] {
    scene.glows.push(Glow {
      from: tip,
      to: tip + barb * 0.35,
      width: 0.11,
      color: ink,
      strength: 1,
    })
  }
}

fn add_lantern(edit scene: Scene, over: Vec2, color: Rgb, size: F32) {
  at = over - vec2(0, 0.45 + sin(scene.time * 4) * 0.06)
  scene.figures.push(Figure { kind: :lantern, at, size, color, phase: scene.time * 6 })
  light = color.mix(rgb(1, 0.7, 0.35), 0.45) * (1.5 + scene.sky.night * 3) * size
  scene.lamps.push(Lamp { at: over, reach: 8, color: light })
}

// The ribbon trails behind a walker, and fades away over its last `length` steps.
fn add_ribbon(edit scene: Scene, walk: Walk, color: Rgb, strength: F32, length: F32) {
  if strength == 0 { return }
  first = ((walk.along - length) * 4).to_int_clamped(0, 1_000_000)
  for piece in first..(walk.along * 4).ceil().to_int_clamped() {
    along = F32(piece) / 4
    (from, to) = (walk.place_at(along), walk.place_at(min(along + 0.25, walk.along)))
    fade = strength * smoothstep(length, 0, walk.along - along)

    // Swellings run along it, to show which way it goes.
    width = 0.085 + 0.05 * fract(along / 4 - scene.time * 1.2).powi(3)
    scene.glows.push(Glow { from, to, width, color, strength: fade })
    if piece % 4 == 0 {
      scene.lamps.push(Lamp { at: from, reach: 3, color: color * (fade * scene.sky.night * 0.3) })
    }
  }
}

fn add_beacon(edit scene: Scene, at: Vec2, color: Rgb, strength: F32) {
  ripple = fract(scene.time * 0.8)
  scene.glows.push(Glow.ring(at, 0.6, color, strength))
  scene.glows.push(Glow.ring(at, 0.6 + ripple, color, strength * (1 - ripple)))
}
