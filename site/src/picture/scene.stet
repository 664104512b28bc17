// Lists what there is to draw in this frame, apart from the terrain.
import shading { rgb, sin }
import ../world/world { Pointer, World }
import ./building
import ./figures { Figure }
import ./glows { Glow, Lamp }
import ./journeys
import ./life
import ./props { Prop }
import ./scenery
import ./sky { Sky }

pub data Scene {
  time: F32,
  sky: Sky,
  props: List<Prop> = [],
  glows: List<Glow> = [],
  lamps: List<Lamp> = [],
  figures: List<Figure> = [],
}

pub fn Scene.of(world: World) -> Scene {
  var scene = Scene { time: world.time(), sky: Sky.at(world.time()) }
  scenery.add_trees(edit scene, world.tiles)
  life.add_night_lights(edit scene, world.tiles)
  garden = world.garden else return scene
  for i, around in garden.loops { scenery.add_court(edit scene, world.tiles, around, i == 0) }

  // The crowd is left out of a trial, so that the person who's steering can find herself.
  if world.trial is some(trial) {
    journeys.add_trial(edit scene, trial)
  } else {
    for visitor in world.crowd.visitors { life.add_visitor(edit scene, visitor) }
  }

  scenery.add_gate(edit scene, garden.maze.survey.entrance.square)
  if world.puzzle is some(puzzle) { journeys.add_flag(edit scene, puzzle.flag) }
  building.add_works(edit scene, world.works, garden.maze.pile)
  for lantern in world.fleet.lanterns { journeys.add_journey(edit scene, lantern) }
  scene
}

// A ring shows the size of a brush, or that the maze is being pulled.
pub fn Scene.add_pointer(edit self, pointer: Pointer) {
  if pointer.brush is some(brush) {
    @glows.push(Glow.ring(pointer.at, F32(brush.radius) + 0.5, rgb(1.5, 1.5, 1.5), 0.5))
  } else if pointer.is_pulling {
    @glows.push(Glow.ring(pointer.at, 2 + sin(@time * 7) * 0.25, rgb(1.5, 0.8, 0.1), 1))
  }
}
