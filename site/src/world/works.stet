// The building work that's on show: the barge that holds the pile, the stones that are in the air,
// and the loop that was last turned down.
import shading { Vec2, vec2 }
import ../garden/island { Island }
import ../garden/loops { Loop }
import ../picture/tiles { Tiles }
import ../places { square_under }
import ../rules/grid { Square }

pub const flight_seconds: F32 = 1.0
pub const rejection_seconds: F32 = 1.8

// A stone lands this much later for each square between it and its bud.
const seconds_per_square: F32 = 0.04

pub data Flight { to: Square, lands_at: F32 }
pub data Rejection { loops: List<Loop>, trap: Square, made_at: F32 }

pub data Works {
  barge: Vec2,
  flights: List<Flight> = [],
  rejection: Rejection? = none,
  traps_refused: Int = 0,
}

// The northeast corner of the island's bounds, which is water unless the island is very square.
pub fn mooring_off(ground: Island) -> Vec2 {
  var east = -island.half_width, north = island.half_height
  for index, is_land in ground.is_land {
    square = island.square_at(index)
    if is_land { (east, north) = (max(east, square.x), min(north, square.y)) }
  }

  vec2(F32(east - 4), F32(north + 2))
}

// The stones of new loops land one after another, spreading from where they sprouted.
pub fn Works.lay(edit self, edit tiles: Tiles, added: [Loop], from: Square, time: F32) {
  for it in added { tiles.clear(it, time) }
  for square in added.flat_map(it => it.path()) {
    if tiles.is_paved(square) { continue }
    lands_at = time + flight_seconds + F32(square.distance_to(from)) * seconds_per_square
    tiles.pave(square, lands_at)
    @flights.push(Flight { to: square, lands_at })
  }
}

// Several loops may be refused in a moment, and only the first of them is shown.
pub fn Works.reject(edit self, rejection: Rejection) {
  @traps_refused += 1
  if @rejection is none { @rejection = rejection }
}

pub fn Works.step(edit self, time: F32, seconds: F32, ground: Island) {
  @flights.retain(flight => flight.lands_at > time)
  if @rejection is some(shown) and time > shown.made_at + rejection_seconds { @rejection = none }

  // The barge moves north, away from land that's painted near it.
  hull = [@barge - vec2(3, 0), @barge, @barge + vec2(3, 0)]
  if hull.any(part => ground.inland_at(square_under(part)) > -2) { @barge.y -= seconds * 9 }
}
