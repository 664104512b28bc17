// What Paint and Flood cover.
import shading { Vec2 }
import ../places { square_under }
import ../rules/grid { Square }
import ./island

const squares_between_dabs: F32 = 2
const most_extra_dabs = 200

pub table Brush | radius: Int {
  land          | 7
  water         | 3
}

// One straight piece of a stroke.
pub data Line { brush: Brush, from: Vec2, to: Vec2 }

pub fn Line.new(brush: Brush, from: Vec2, to: Vec2) -> Line { Line { brush, from, to } }

// A square is listed once for each dab that covers it.
pub fn Line.squares(self) -> List<Square> {
  dabs = ((@to - @from).length() / squares_between_dabs).to_int_clamped(0, most_extra_dabs) + 1
  var covered = List<Square>()
  for dab in 0..=dabs {
    covered.extend(island.disc(square_under(@from.mix(@to, F32(dab) / F32(dabs))), @brush.radius))
  }

  covered
}
