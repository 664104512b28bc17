// What the tests put in links, both sound and unsound.
import ../garden/island { Island }
import ../garden/loops { Loop }
import ../rules/grid { Square }
import ../sharing/link { Blueprint }
import ./worlds { handout_of, rested_cloud }

// The garden of seed 1, with one order of stones and its flag on (-10, -18).
pub fn sound_blueprint() -> Blueprint {
  var world = rested_cloud(1)
  world.order_stones()
  Blueprint { ..handout_of(world).blueprint(), flag: Square { x: -10, y: -18 } }
}

// What Copy link puts after the #, for the rested Cloud of seed 1 and its hardest flag.
pub fn rested_link(pile: Int = 728) -> Text {
  link.write(Blueprint { ..sound_blueprint(), pile, flag: Square { x: -27, y: -8 } })
}

// ## Gardens that are laid out by hand

// A garden of these loops and the first, on a broad island, with stones that add up.
pub fn laid_out(added: [Loop]) -> Blueprint {
  loops = [Loop { left: -2, top: -2, right: 4, bottom: 4 }] + added
  Blueprint {
    gate: Square { x: -2, y: 1 },
    flag: Square { x: 4, y: 2 },
    pile: 1500 - Set.of(loops.flat_map(it => it.path())).size,
    loops,
    land: Island(_ => true).is_land,
  }
}

pub const fair_wing = Loop { left: -6, top: -2, right: -2, bottom: 4 }
pub const whirlpool = Loop { left: 4, top: -2, right: 6, bottom: 0 }
pub const treadmill = Loop { left: -4, top: 0, right: -2, bottom: 4 }
pub const islet = Loop { left: 10, top: 10, right: 12, bottom: 12 }

pub fn with_land(blueprint: Blueprint, x: Int, y: Int, is_land: Bool) -> Blueprint {
  var land = copy blueprint.land
  land[island.index_of(Square { x, y }) else panic("it's on the lake")] = is_land
  Blueprint { ..blueprint, land }
}

// Each is well formed, and breaks one rule.
pub fn unsound_blueprints() -> List<Blueprint> {
  sound = laid_out([fair_wing])
  [
    laid_out([whirlpool]),
    laid_out([islet]),
    Blueprint { ..sound, pile: sound.pile + 1 },
    with_land(sound, 4, 0, false),
    Blueprint { ..sound, flag: Square { x: 3, y: 1 } },
    Blueprint { ..sound, flag: sound.gate },
  ]
}
