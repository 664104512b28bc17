// Islands to start from.
import shading { Vec2, cos, sin, sqrt, vec2 }
import ../rules/grid { Square }
import ./island { Island }

pub table Shape | label: Str {
  cloud         | "Cloud"
  heart         | "Heart"
  atoll         | "Atoll"
  open_water    | "Open water"
}

// The island reaches about this many squares from the middle of the lake, across and down.
pub fn Shape.island(self, reach: Vec2) -> Island {
  Island(square => @covers(vec2(F32(square.x), F32(square.y)) / reach))
}

// The atoll's entrance was found by trial. From most other places on its ring, the maze is more
// often shut in early.
pub fn Shape.place_for_entrance(self, reach: Vec2) -> Square {
  if self != :atoll { return Square { x: -2, y: 1 } }
  Square { x: (reach.x * -0.6).to_int_clamped(), y: (reach.y * 0.3).to_int_clamped() }
}

// Each shape reaches from about -1 to 1.
fn Shape.covers(self, at: Vec2) -> Bool {
  angle = at.y.atan2(at.x)
  match self {
    :cloud => at.length() < 1 - 0.05 * cos(angle * 4) + 0.035 * sin(angle * 7 + 1)
    :heart => vec2(at.x, at.y * 1.25 + sqrt(at.x.abs()) * 0.7 - 0.25).length() < 1.05
    :atoll => 0.27 < at.length() < 1.03
    :open_water => false
  }
}
