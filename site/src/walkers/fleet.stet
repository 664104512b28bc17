// The lanterns that are out. When nobody has sent one for a while, the garden sends its own.
import random { Rng }
import ../rules/grid { Square }
import ../rules/maze { Maze }
import ../rules/survey { Survey }
import ./lanterns { Lantern, Sender, find_detour }

const most_lanterns = 12
const seconds_until_first: F32 = 10.0
const seconds_between_lanterns: F32 = 5.0

// The oldest lantern is first.
pub type Fleet {
  pub readonly lanterns: List<Lantern> = [],
  sent: Int = 0,
  next_at: F32 = seconds_until_first,
}

pub fn Fleet.new() -> Fleet { Fleet {} }

pub spec fn Fleet.is_in(self, paths: Survey) -> Bool {
  every lantern in @lanterns { lantern.is_in(paths) }
}

pub fn Fleet.send(edit self, maze: Maze, goal: Square, sender: Sender) {
  proved require maze.is_paved(goal) and @is_in(maze.survey)
  claim @is_in(maze.survey)
  claim @lanterns.last() is some(newest) and newest.is_shortest_trip(maze, goal)

  @lanterns.push(Lantern.send(maze, goal, @sent, sender))
  @sent += 1
  if @lanterns.size > most_lanterns { _ = @lanterns.remove(0) }
}

pub fn Fleet.put_out(edit self) { @lanterns.clear() }

pub fn Fleet.step(edit self, maze: Maze, time: F32, seconds: F32, may_send: Bool, edit rng: Rng) {
  proved require @is_in(maze.survey)
  claim @is_in(maze.survey)

  for edit lantern in @lanterns { lantern.step(seconds) }
  @lanterns.retain(lantern => not lantern.is_home())
  if not may_send or @lanterns.any(lantern => not lantern.out.is_done()) {
    @next_at = time + seconds_between_lanterns
  } else if time > @next_at {
    @send(maze, find_detour(maze, edit rng), :garden)
  }
}
