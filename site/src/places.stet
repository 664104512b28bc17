// Converts between the rules' squares and the picture's points. The middle of the square (x, y) is
// the point (x, y).
import shading { Vec2, vec2 }
import ./rules/grid { Heading, Square }

pub fn middle_of(square: Square) -> Vec2 { vec2(F32(square.x), F32(square.y)) }

pub fn square_under(point: Vec2) -> Square {
  Square {
    x: point.x.round().to_int_clamped(-9999, 9999),
    y: point.y.round().to_int_clamped(-9999, 9999),
  }
}

pub fn forward(heading: Heading) -> Vec2 { vec2(F32(heading.dx), F32(heading.dy)) }
