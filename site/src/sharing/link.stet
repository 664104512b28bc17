// Writes a garden down as text for an address, and reads it back. The text is a list of varints and
// their checksum, in base64.
import codec
import crc
import leb128
import ../garden/island
import ../garden/loops { Loop }
import ../rules/grid { Square }

// What a link says, which needn't be a sound garden. `land` goes in rows from the top.
pub data Blueprint { gate: Square, flag: Square, pile: Int, loops: List<Loop>, land: List<Bool> }

// Links are kept, so a new format needs a new number, and this one still has to be read.
const version = 1

const squares_on_lake = island.width * island.height

pub fn write(blueprint: Blueprint) -> Text {
  (gate, flag) = (blueprint.gate, blueprint.flag)
  var numbers: List<Int> = [
    version,
    gate.x,
    gate.y,
    flag.x,
    flag.y,
    blueprint.pile,
    blueprint.loops.size,
  ]
  for it in blueprint.loops { numbers.extend([it.left, it.top, it.right, it.bottom]) }
  pack(numbers + runs_of(blueprint.land))
}

pub fn read(text: Str) -> Blueprint? {
  numbers = try unpack(text)
  [format, gate_x, gate_y, flag_x, flag_y, pile, loop_count, ..] = numbers else return none
  rest = numbers[7..]
  if format != version or not (0 <= loop_count <= rest.size / 4) { return none }
  Blueprint {
    gate: Square { x: gate_x, y: gate_y },
    flag: Square { x: flag_x, y: flag_y },
    pile,
    loops: rest[..4 * loop_count].chunks(4)
      .map(it => Loop { left: it[0], top: it[1], right: it[2], bottom: it[3] }),
    land: try land_of(rest[4 * loop_count..]),
  }
}

// How many squares are water, then how many are land, and so on by turns.
fn runs_of(land: [Bool]) -> List<Int> {
  var runs = List<Int>(), run = 0, is_on_land = false
  for is_land in land {
    if is_land != is_on_land {
      runs.push(run)
      (run, is_on_land) = (0, is_land)
    }

    run += 1
  }

  runs + [run]
}

fn land_of(runs: [Int]) -> List<Bool>? {
  var land = List<Bool>()
  for i, run in runs {
    if not (0 <= run <= squares_on_lake - land.size) { return none }
    land.grow_by(run, i % 2 == 1)
  }

  if land.size == squares_on_lake { land } else { none }
}

// Without the checksum, a slip in one letter could move the flag and leave the garden sound.
fn pack(numbers: [Int]) -> Text {
  var bytes = List<u8>()
  for number in numbers { leb128.put_zigzag(edit bytes, number) }
  bytes.put_be32(crc.crc32(0, bytes))
  codec.base64_url(bytes)
}

fn unpack(text: Str) -> List<Int>? {
  bytes = try codec.from_base64_exact(text, codec.base64_url_safe)
  if bytes.size < 4 { return none }
  body = bytes[..bytes.size - 4]
  if bytes.be32(body.size) != crc.crc32(0, body) { return none }
  var numbers = List<Int>(), at = 0
  while at < body.size {
    numbers.push(leb128.from_zigzag(try leb128.read(body, edit at)))
  }

  numbers
}
