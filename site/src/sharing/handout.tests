import shading { vec2 }
import ../garden/island
import ../garden/loops { Loop }
import ../garden/shapes { Shape }
import ../rules/maze { Refusal }
import ../world { World, rested_cloud }

fn handout_of(take world: World) -> Handout {
  world.start_puzzle()
  world.handout() else panic("a puzzle is set")
}

// The garden of seed 1, with one order of stones and its flag on (-10, -18).
pub fn sound_blueprint() -> Blueprint {
  var world = rested_cloud(1)
  world.order_stones()
  Blueprint { ..handout_of(world).blueprint(), flag: Square { x: -10, y: -18 } }
}

fn opened(blueprint: Blueprint) -> Handout? { Handout.from_link(link.write(blueprint)) }

test "a link opens with the same island, paths, pile, loops and flag" {
  set_time_limit(120s)
  (garden, blueprint) = (rested_cloud(1).garden else panic("it's planted"), sound_blueprint())
  handout = opened(blueprint) else panic("it's sound")
  expect handout.garden.maze.survey.paved == garden.maze.survey.paved
  expect (handout.garden.maze.pile, handout.garden.loops.size) == (1028, 101)
  expect handout.puzzle.distance.steps == 39 and handout.blueprint() == blueprint
}

// The page's address goes before it, and this leaves 200 characters for that.
test "the link of a ready-made garden is short, even in the largest window" {
  set_time_limit(1200s)
  var world = World(each(Shape.cloud, Shape.heart, Shape.atoll), vec2(48, 36), each(1, 2))
  while world.phase == :growing { world.step(0.1, none) }
  expect handout_of(world).to_link().size < 1800
}

// ## Unsound gardens

// A garden of these loops and the first, on a broad island, with stones that add up.
fn laid_out(added: [Loop]) -> Blueprint {
  loops = [Loop { left: -2, top: -2, right: 4, bottom: 4 }] + added
  Blueprint {
    gate: Square { x: -2, y: 1 },
    flag: Square { x: 4, y: 2 },
    pile: 1500 - Set.of(loops.flat_map(it => it.path())).size,
    loops,
    land: Island(_ => true).is_land,
  }
}

const fair_wing = Loop { left: -6, top: -2, right: -2, bottom: 4 }
const whirlpool = Loop { left: 4, top: -2, right: 6, bottom: 0 }
const treadmill = Loop { left: -4, top: 0, right: -2, bottom: 4 }
const islet = Loop { left: 10, top: 10, right: 12, bottom: 12 }

fn add_to_first(added: Loop) {
  var garden = (opened(laid_out([])) else panic("one loop is sound")).garden
  garden.add([added])
}

expect add_to_first(fair_wing) succeeds
expect add_to_first(whirlpool) fails Refusal.trap(_)
expect add_to_first(treadmill) fails Refusal.trap(_)
expect add_to_first(islet) fails Refusal.out_of_reach(_)

fn with_land(blueprint: Blueprint, x: Int, y: Int, is_land: Bool) -> Blueprint {
  var land = copy blueprint.land
  land[island.index_of(Square { x, y }) else panic("it's on the lake")] = is_land
  Blueprint { ..blueprint, land }
}

// Each is well formed, and breaks one rule.
pub fn unsound_blueprints() -> List<Blueprint> {
  sound = laid_out([fair_wing])
  [
    laid_out([whirlpool]),
    laid_out([islet]),
    Blueprint { ..sound, pile: sound.pile + 1 },
    with_land(sound, 4, 0, false),
    Blueprint { ..sound, flag: Square { x: 3, y: 1 } },
    Blueprint { ..sound, flag: sound.gate },
  ]
}

test "a garden that breaks any rule of the maze, the stones or the flag isn't opened" {
  sound = laid_out([fair_wing])
  expect opened(sound) is not none
  expect opened(Blueprint { ..sound, pile: sound.pile + 300 }) is not none
  others = [
    laid_out([treadmill]),
    laid_out([fair_wing, fair_wing]),
    laid_out([Loop { ..fair_wing, left: -5 }]),
    laid_out([Loop { ..fair_wing, left: -50 }]),
    laid_out([Loop { ..fair_wing, left: -2 }]),
    Blueprint { ..sound, loops: [] },
    Blueprint { ..sound, loops: sound.loops.reversed() },
    Blueprint { ..sound, gate: Square { x: -2, y: 3 } },
    Blueprint { ..sound, gate: Square { x: -2, y: 0 } },
    Blueprint { ..sound, pile: sound.pile - 1 },
    Blueprint { ..sound, pile: sound.pile - 300 },
    Blueprint { ..sound, pile: sound.pile - 1500 },
    Blueprint { ..sound, pile: sound.pile + (Int.max_value() - 1500) / 300 * 300 },
    with_land(sound, 5, 0, false),
    with_land(sound, 56, 0, true),
  ]
  for blueprint in unsound_blueprints() + others { expect opened(blueprint) is none }
}

test "no numbers panic the check" (gate: Square?, flag: Square?, pile: Int?, added: Loop?) {
  sound = laid_out([])
  _ = opened(Blueprint {
    ..sound,
    gate: gate else sound.gate,
    flag: flag else sound.flag,
    pile: pile else sound.pile,
    loops: if added is some(it) { sound.loops + [it] } else { sound.loops },
  })
}
