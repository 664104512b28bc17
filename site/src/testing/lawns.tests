// How the tests measure a maze.
import ../rules/grid { Square }
import ../garden/garden { Garden }
import ../garden/island { Island }

// The plots that are far enough from the shore for a maze to be expected there.
pub fn lawn_of(ground: Island) -> List<Square> {
  island.disc(Square { x: 0, y: 0 }, 40)
    .filter(it => it.x % 2 != 0 and it.y % 2 != 0 and ground.inland_at(it) > 3.6)
}

pub fn percent_filled(lawn: [Square], garden: Garden) -> Int {
  100 * lawn.count(it => garden.encloses(it)) / lawn.size
}
