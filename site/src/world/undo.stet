// Strokes and orders of stones, and the Undo that takes back whichever came last.
part of world

type Change = stroke(Stroke) | order

// `stroke` is the one that's under way, and `last_change` is what Undo would take back.
type History { stroke: Stroke? = none, last_change: Change? = none }

spec fn History.is_empty(self) -> Bool { @stroke is none and @last_change is none }

// Undo can't reach back past the entrance, not even to a stroke that was still under way.
spec fn World.starts_afresh_at_entrance(self, earlier: World) -> Bool {
  if earlier.garden is none and @garden is not none { @history.is_empty() }
}

// ## Strokes

pub fn World.is_in_stroke(self) -> Bool { @history.stroke is not none }

// A stroke is everything from the first call of this until `end_stroke`. There's no line if the
// brush is down, but has yet to draw.
pub fn World.paint(edit self, line: Line?) {
  claim @history.stroke is not none
  claim if line is none {
    identical(@ground, old @ground) and @is_worked_on == old @is_worked_on
  }

  // A stroke has every square that it changed, as it found it, and no other.
  claim every square: Square {
    was_land = (old @ground).has_land(square)
    is_new = (old self).found_by_stroke(square) is none and @ground.has_land(square) != was_land
    if is_new {
      @found_by_stroke(square) == was_land
    } else {
      @found_by_stroke(square) == (old self).found_by_stroke(square)
    }
  }

  var stroke = @history.stroke.take() else Stroke()
  if line is some(drawn) and @puzzle is none {
    changed = @reshape(drawn.squares(), drawn.brush == :land)
    if not changed.is_empty() { @is_worked_on = true }
    stroke.note(changed, drawn.brush == :land)
  }

  @history.stroke = stroke
}

// Whether a square was land before the stroke that's under way, or none if that hasn't changed it.
spec fn World.found_by_stroke(self, square: Square) -> Bool? {
  stroke = @history.stroke else return none
  stroke.was_land.get(square)
}

pub fn World.end_stroke(edit self) {
  claim @history.stroke is none
  claim if old @history.stroke is some(stroke) and not stroke.was_land.is_empty() {
    @history.last_change is some(:stroke(last)) and identical(last, stroke)
  } else {
    identical(@history.last_change, old @history.last_change)
  }

  stroke = @history.stroke.take() else return
  if not stroke.was_land.is_empty() { @history.last_change = :stroke(stroke) }
}

// Whether this square isn't yet land, or water, and may become so.
fn World.can_reshape(self, square: Square, is_land: Bool) -> Bool {
  @ground.would_change(square, is_land) and (is_land or @garden?.stands_on(square) != true)
}

// Makes land or water of some squares, and returns those that changed.
fn World.reshape(edit self, squares: [Square], is_land: Bool) -> List<Square> {
  proved require @puzzle is none
  claim identical(@garden, old @garden) and identical(@fleet, old @fleet)
  claim every square: Square {
    is_changed = squares.has(square) and (old self).can_reshape(square, is_land)
    result.has(square) == is_changed
      and @ground.has_land(square)
        == if is_changed { is_land } else { (old @ground).has_land(square) }
  }

  changed = squares.filter(square => @can_reshape(square, is_land))
  if not @ground.paint(changed, is_land) { return [] }
  @tiles.reshape(@ground)
  if @garden is some(garden) { @growth.follow_shore(garden, @ground) }
  changed
}

// ## Orders

pub fn World.order_stones(edit self) {
  claim @stones() == if old @garden is none { 0 } else { old @stones() + stones_per_delivery }
  claim @is_worked_on == (old @is_worked_on or @garden is not none)
  claim if @garden is not none { @history.last_change is some(:order) }

  edit garden = @garden else return
  garden.deliver(stones_per_delivery)
  @growth.follow_pile(garden)
  (@is_worked_on, @history.last_change) = (true, :order)
}

// All the stones that there are, whether they're in the pile or in a path.
pub spec fn World.stones(self) -> Int {
  garden = @garden else return 0
  garden.maze.pile + garden.maze.survey.paved.size
}

// They come to the first 1,500 and 300 for each order, counting any that Undo could take back.
pub spec fn World.stones_add_up(self) -> Bool {
  if @garden is none {
    @history.last_change is not some(:order)
  } else {
    @stones() % 300 == 0
      and @stones() >= if @history.last_change is some(:order) { 1800 } else { 1500 }
  }
}

// However orders and Undos are mixed, no stones go back that weren't ordered.
spec fn World.sends_back_only_orders(self, earlier: World) -> Bool {
  if earlier.stones_add_up() { @stones_add_up() }
}

// ## Undo

// A stroke goes back wherever the maze doesn't stand on it. An order goes back whole or not at all,
// so that the stones still add up.
pub fn World.can_undo(self) -> Bool {
  if @holds_still() or @is_in_stroke() { return false }
  match @history.last_change {
    none => false
    some(:stroke(stroke)) =>
      stroke.was_land.any((square, was_land) => @can_reshape(square, was_land))
    some(:order) => @garden is some(garden) and garden.maze.pile >= stones_per_delivery
  }
}

pub fn World.undo(edit self) {
  claim @has_undone(old self)
  claim if old @holds_still() or old @history.stroke is not none { identical(self, old self) }

  // There's one step, and the button is never enabled in vain.
  claim not @can_undo() and identical(@fleet, old @fleet)
  claim if (old self).can_undo() {
    @history.last_change is none
      and (@stones() != old @stones()
        or any square: Square { @ground.has_land(square) != (old @ground).has_land(square) })
  } else {
    identical(self, old self)
  }

  // No path or hedge is left in the lake.
  claim if @garden is some(garden) {
    every square: Square {
      if garden.has_path_near(square) and (old @ground).has_land(square) {
        @ground.has_land(square)
      }
    }
  }

  if not @can_undo() { return }
  match @history.last_change.take() else panic("there's something to undo") {
    :stroke(stroke) => {
      _ = @reshape(stroke.found_as(true), true)
      _ = @reshape(stroke.found_as(false), false)
    }
    :order => {
      edit garden = @garden else panic("an order needs a garden")
      garden.send_back(stones_per_delivery)
      @growth.follow_pile(garden)
    }
  }
}

// The last change has gone back as far as the maze allows, and no other square or stone has moved.
pub spec fn World.has_undone(self, earlier: World) -> Bool {
  is_free = earlier.trial is none and earlier.puzzle is none and earlier.history.stroke is none
  match earlier.history.last_change {
    some(:stroke(stroke)) if is_free => @stones() == earlier.stones() and every square: Square {
      @ground.has_land(square) == match stroke.was_land.get(square) {
        some(true) => true
        some(false) if not earlier.has_path_near(square) => false
        else => earlier.ground.has_land(square)
      }
    }
    some(:order) if is_free and earlier.garden is some(garden) and garden.maze.pile >= 300 =>
      @stones() == earlier.stones() - 300 and identical(@ground, earlier.ground)
    else => identical(self, earlier)
  }
}

spec fn World.has_path_near(self, square: Square) -> Bool {
  @garden is some(garden) and garden.has_path_near(square)
}
