// What a brush has done, from press to lift.
import ../rules/grid { Square }
import ./island

// `was_land` has each square that the stroke changed, as it found it. A stroke can both paint and
// flood, since the keyboard or a second finger can change the tool in the middle of it.
pub type Stroke { pub readonly was_land: Map<Square, Bool> = Map() }
  claim every square, _ in @was_land { island.can_be_land(square) }

pub fn Stroke.new() -> Stroke { Stroke {} }

// Notes that these squares have just become land, or water.
pub fn Stroke.note(edit self, changed: [Square], is_land: Bool) {
  proved require every square in changed { island.can_be_land(square) }
  claim every square: Square {
    if changed.has(square) and not (old @was_land).has(square) {
      @was_land.get(square) == (not is_land)
    } else {
      @was_land.get(square) == (old @was_land).get(square)
    }
  }

  for square in changed {
    if not @was_land.has(square) { @was_land[square] = not is_land }
  }
}

// The squares that it found as land, or those that it found as water.
pub fn Stroke.found_as(self, is_land: Bool) -> List<Square> {
  claim every square: Square { result.has(square) == (@was_land.get(square) == is_land) }

  @was_land.keys().filter(square => @was_land.get(square) == is_land)
}
