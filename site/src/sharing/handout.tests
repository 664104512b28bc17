import shading { vec2 }
import ../garden/loops { Loop }
import ../garden/shapes { Shape }
import ../rules/maze { Refusal }
import ../testing/blueprints {
  fair_wing, islet, laid_out, sound_blueprint, treadmill, unsound_blueprints, whirlpool, with_land,
}
import ../testing/worlds { garden_of, handout_of, rested_cloud, run_to_rest }
import ../world/world { World }

fn opened(blueprint: Blueprint) -> Handout? { Handout.from_link(link.write(blueprint)) }

test "a link opens with the same island, paths, pile, loops and flag" {
  set_time_limit(120s)
  (garden, blueprint) = (garden_of(rested_cloud(1)), sound_blueprint())
  handout = opened(blueprint) else panic("it's sound")
  expect handout.garden.maze.survey.paved == garden.maze.survey.paved
  expect (handout.garden.maze.pile, handout.garden.loops.size) == (1028, 101)
  expect handout.puzzle.distance.steps == 39 and handout.blueprint() == blueprint
}

// The page's address goes before it, and this leaves 200 characters for that.
test "the link of a ready-made garden is short, even in the largest window" {
  set_time_limit(1200s)
  var world = World(each(Shape.cloud, Shape.heart, Shape.atoll), vec2(48, 36), each(1, 2))
  run_to_rest(edit world)
  expect handout_of(world).to_link().size < 1800
}

// ## Unsound gardens

fn add_to_first(added: Loop) {
  var garden = (opened(laid_out([])) else panic("one loop is sound")).garden
  garden.add([added])
}

expect add_to_first(fair_wing) succeeds
expect add_to_first(whirlpool) fails Refusal.trap(_)
expect add_to_first(treadmill) fails Refusal.trap(_)
expect add_to_first(islet) fails Refusal.out_of_reach(_)

test "a garden that breaks any rule of the maze, the stones or the flag isn't opened" {
  sound = laid_out([fair_wing])
  expect opened(sound) is not none
  expect opened(Blueprint { ..sound, pile: sound.pile + 300 }) is not none
  others = [
    laid_out([treadmill]),
    laid_out([fair_wing, fair_wing]),
    laid_out([Loop { ..fair_wing, left: -5 }]),
    laid_out([Loop { ..fair_wing, left: -50 }]),
    laid_out([Loop { ..fair_wing, left: -2 }]),
    Blueprint { ..sound, loops: [] },
    Blueprint { ..sound, loops: sound.loops.reversed() },
    Blueprint { ..sound, gate: Square { x: -2, y: 3 } },
    Blueprint { ..sound, gate: Square { x: -2, y: 0 } },
    Blueprint { ..sound, pile: sound.pile - 1 },
    Blueprint { ..sound, pile: sound.pile - 300 },
    Blueprint { ..sound, pile: sound.pile - 1500 },
    Blueprint { ..sound, pile: sound.pile + (Int.max_value() - 1500) / 300 * 300 },
    with_land(sound, 5, 0, false),
    with_land(sound, 56, 0, true),
  ]
  for blueprint in unsound_blueprints() + others { expect opened(blueprint) is none }
}

test "no numbers panic the check" (gate: Square?, flag: Square?, pile: Int?, added: Loop?) {
  sound = laid_out([])
  _ = opened(Blueprint {
    ..sound,
    gate: gate else sound.gate,
    flag: flag else sound.flag,
    pile: pile else sound.pile,
    loops: if added is some(it) { sound.loops + [it] } else { sound.loops },
  })
}
