import ../world { rested_cloud }

fn grown(seed: Int) -> Garden { rested_cloud(seed).garden else panic("it's planted") }

// The outline of the shape that has this id.
fn outline_in(svg: Str, id: Str) -> Text {
  (_, some(element)) = svg.cut_text(`id="` + id + `"`) else panic("there's such a shape")
  (_, some(rest)) = element.cut_text(` d="`) else panic("it has an outline")
  rest.cut('"').0
}

// Each piece of a shape begins at the middle of its square.
pub fn squares_in(svg: Str, id: Str) -> List<Square> {
  outline_in(svg, id).split('M').list()[1..].map(piece => {
    [x, y] = piece.cut('m').0.words().list() else panic("it's a point")
    Square { x: x.to_int() else panic("it's whole"), y: y.to_int() else panic("it's whole") }
  })
}

test "a sheet has each square of path once, the gate, the flag and the instructions" {
  set_time_limit(120s)
  garden = grown(5)
  svg = sheet(garden, Square { x: 16, y: 13 })
  for id in ["paths", "walls"] {
    expect squares_in(svg, id).size == 666
      and Set.of(squares_in(svg, id)) == garden.maze.survey.paved
  }

  expect squares_in(svg, "arrow") == [Square { x: -2, y: 1 }]
  expect squares_in(svg, "flag") == [Square { x: 16, y: 13 }]
  expect svg.contains(
    ">Start at the arrow and reach the flag. Never turn left or turn back. A bend counts as a turn.<"
  )
}

test "moving the flag changes nothing else on a sheet, so it has no trace of a route" {
  set_time_limit(120s)
  garden = grown(5)
  (far, near) = (sheet(garden, Square { x: 16, y: 13 }), sheet(garden, Square { x: -2, y: 0 }))
  expect far.replace(outline_in(far, "flag"), outline_in(near, "flag")) == near
}

test placement {
  Loop { left: -2, top: -2, right: 4, bottom: 4 }     => "translate(105 136) scale(12.000) translate(-1 -1)"
  Loop { left: -48, top: -36, right: 48, bottom: 36 } => "translate(105 136) scale(1.829) translate(0 0)"
  Loop { left: 10, top: -36, right: 16, bottom: 30 }  => "translate(105 136) scale(3.450) translate(-13 3)"
}
