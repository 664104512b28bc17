type Index = Int where 0 <= it < squares_on_lake

test "whatever is written reads back the same" (
  gate: Square,
  flag: Square,
  pile: Int,
  loops: List<Loop>,
  shores: List<Index>,
) {
  land = List.filled_by(squares_on_lake, i => shores.count(it => it <= i) % 2 == 1)
  blueprint = Blueprint { gate, flag, pile, loops, land }
  expect read(write(blueprint)) == blueprint
}

fn small_blueprint() -> Blueprint {
  Blueprint {
    gate: Square { x: -2, y: 1 },
    flag: Square { x: 4, y: 2 },
    pile: 1476,
    loops: [Loop { left: -2, top: -2, right: 4, bottom: 4 }],
    land: List.filled_by(
      squares_on_lake,
      i => island.square_at(i).distance_to(Square { x: 1, y: 1 }) < 10,
    ),
  }
}

test "a link that was made by the first version still reads" {
  text = "AgMCCASIFwIDAwgIukAC3gEG2gEK1gEO0gESzgEWygEaxgEewgEivgEmvgEiwgEexgEaygEWzgES0gEO1gEK2gEG3gEC8jwqw-W7"
  expect read(text) == small_blueprint()
}

test "a link that's cut short, added to or changed in any letter isn't read" {
  text = write(small_blueprint())
  for end in 0..text.size {
    expect read(text.first_bytes(end)) is none
    for letter in ["A", "b", "7", "_", "é"] {
      changed = text.first_bytes(end) + letter + (text.bytes[end + 1..].utf8() else "")
      expect changed == text or read(changed) is none
    }
  }

  expect read(text + each("A", "AAAA", "=", " ")) is none
}

test "no list of numbers panics the reader, whatever it says of its sizes" (numbers: List<Int>) {
  _ = read(pack([version] + numbers))
  _ = read(pack([version, 0, 0, 0, 0, 0, 0] + numbers))
}

expect read(pack([version, 0, 0, 0, 0, 0, 0, squares_on_lake])) is not none
expect read(pack([version + 1, 0, 0, 0, 0, 0, 0, squares_on_lake])) is none
expect read(pack([version, 0, 0, 0, 0, 0, 0, squares_on_lake - 1])) is none
expect read(pack([version, 0, 0, 0, 0, 0, 0, squares_on_lake, 1])) is none
expect read(pack([version, 0, 0, 0, 0, 0, 1, squares_on_lake])) is none
