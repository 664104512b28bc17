// Finds broad lawn that the maze has left behind.
import ../rules/grid { Heading, Square }
import ./garden { Garden, least_clearance }
import ./island { Island }

const least_steps_from_path = 9
const least_inland: F32 = 4.5

// The nearest square that's far from both the paths and the shore, and can be walked to over land.
pub fn find_meadow(garden: Garden, ground: Island) -> Square? {
  var seen = copy garden.maze.survey.paved
  var frontier = garden.loops.flat_map(it => it.path()), steps = 0
  while not frontier.is_empty() {
    steps += 1
    for square in replace(edit frontier, []) {
      for heading in Heading.all {
        next = square.toward(heading)
        inland = ground.inland_at(next)
        if inland < least_clearance or seen.has(next) { continue }
        if steps >= least_steps_from_path and inland >= least_inland { return next }
        seen.add(next)
        frontier.push(next)
      }
    }
  }

  none
}
