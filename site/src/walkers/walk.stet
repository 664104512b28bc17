// A route as a smooth curve, and how far along it someone has got.
import shading { Vec2, vec2 }
import ../places { forward, middle_of }
import ../rules/grid { Pose }

// Walkers keep this far to the right, so a route that doubles back doesn't hide itself.
const lane: F32 = 0.17

// `along` is in steps, and is a whole number in the middle of each square.
pub data Walk { route: List<Pose>, along: F32 = 0.0 }

pub fn Walk.steps(self) -> Int { @route.size - 1 }

pub fn Walk.turns(self) -> Int {
  var turns = 0
  for i in 1..@route.size {
    if @route[i].heading != @route[i - 1].heading { turns += 1 }
  }

  turns
}

pub fn Walk.end(self) -> Pose { @route[@steps()] }

pub fn Walk.steps_left(self) -> F32 { F32(@steps()) - @along }

pub fn Walk.is_done(self) -> Bool { @steps_left() <= 0 }

pub fn Walk.advance(edit self, steps: F32) { @along = min(@along + steps, F32(@steps())) }

pub fn Walk.place(self) -> Vec2 { @place_at(@along) }

// Within a square, the curve bends from the side that it came in by to the side that it leaves by.
pub fn Walk.place_at(self, along: F32) -> Vec2 {
  index = along.round().to_int_clamped(0, @steps())
  t = along - F32(index) + 0.5
  (coming, going) =
    (forward(@route[index].heading), forward(@route[min(index + 1, @steps())].heading))
  facing = coming.mix(going, t).normalize_or_zero()
  bend = (going * t * t - coming * (1 - t) * (1 - t)) / 2
  middle_of(@route[index].square) + bend + vec2(-facing.y, facing.x) * lane
}
