// Sets a puzzle, moves its flag and hands it out.
part of world

// A puzzle's figures are those of this world's maze, and a trial goes to its flag.
spec fn flag_is_sound(set: Puzzle?, planted: Garden?, trial: Trial?) -> Bool {
  if set is some(puzzle) {
    planted is some(garden)
      and puzzle.is_in(garden.maze.survey)
      and if trial is some(it) { it.goal == puzzle.flag }
  }
}

// A puzzle holds the maze and its island still.
spec fn World.has_held_still_for_puzzle(self, earlier: World) -> Bool {
  if earlier.puzzle is not none and earlier.garden is some(before) {
    @garden is some(garden)
      and identical(garden.maze.survey, before.maze.survey)
      and identical(@ground, earlier.ground)
  }
}

// Whether there's a flag that may be moved.
pub fn World.is_setting_puzzle(self) -> Bool { @puzzle is not none and @trial is none }

pub fn World.start_puzzle(edit self) {
  claim @tapped_flag == old @tapped_flag
  claim if @garden is some(garden) and @trial is none {
    @fleet.lanterns.is_empty() and @puzzle is some(puzzle) and match @tapped_flag {
      some(flag) => puzzle.flag == flag
      none => puzzle.is_hardest(garden.maze.survey)
    }
  }

  if @trial is not none { return }
  garden = @garden else return
  @puzzle = match @tapped_flag {
    some(flag) => Puzzle.at(garden.maze, flag) else panic("paths are never removed")
    none => Puzzle.hardest(garden.maze)
  }

  @fleet.put_out()
}

pub fn World.choose_hardest(edit self) {
  claim if (old self).is_setting_puzzle() { @has_hardest_flag() } else { identical(self, old self) }

  if not @is_setting_puzzle() { return }
  garden = @garden else return
  (@puzzle, @tapped_flag) = (Puzzle.hardest(garden.maze), none)
}

pub spec fn World.has_hardest_flag(self) -> Bool {
  @tapped_flag is none
    and @garden is some(garden)
    and @puzzle is some(puzzle)
    and puzzle.is_hardest(garden.maze.survey)
}

// Sends a lantern, and moves the flag to its square. Returns false if that would be the gate.
pub fn World.move_flag(edit self, spot: Square) -> Bool {
  proved require @is_setting_puzzle()
  claim if result { @has_moved_flag_to(spot) } else { identical(self, old self) }
  claim result == not (old self).is_at_gate(spot)

  garden = @garden else panic("a puzzle has a maze")
  puzzle = Puzzle.at(garden.maze, garden.nearest_path(spot)) else return false
  (@tapped_flag, @is_worked_on) = (puzzle.flag, true)
  @puzzle = puzzle
  @send_lantern(spot)
  true
}

pub spec fn World.has_moved_flag_to(self, spot: Square) -> Bool {
  @has_sent_lantern_to(spot)
    and @is_worked_on
    and @puzzle is some(puzzle)
    and @tapped_flag == puzzle.flag
    and @fleet.lanterns.last() is some(sent)
    and sent.out.route.last()?.square == puzzle.flag
}

// Whether a lantern that's sent to this spot would stay at the gate.
pub spec fn World.is_at_gate(self, spot: Square) -> Bool {
  @garden is some(garden) and garden.nearest_path(spot) == garden.maze.survey.entrance.square
}

pub fn World.end_puzzle(edit self) {
  claim @tapped_flag == old @tapped_flag and not @is_setting_puzzle()

  if @is_setting_puzzle() { @puzzle = none }
}

pub fn World.handout(self) -> Handout? {
  claim (result is none) == (@puzzle is none)
  claim if result is some(it) {
    identical(it.ground, @ground) and identical(some(it.garden), @garden) and it.puzzle == @puzzle
  }

  Handout(@ground, try @garden, try @puzzle)
}
