// Reads the shapes of a sheet or an answer back from its SVG.
import ../rules/grid { Square }

// The outline of the shape that has this id.
pub fn outline_in(svg: Str, id: Str) -> Text {
  (_, some(element)) = svg.cut_text(`id="` + id + `"`) else panic("there's such a shape")
  (_, some(rest)) = element.cut_text(` d="`) else panic("it has an outline")
  rest.cut('"').0
}

// Each piece of a shape begins at the middle of its square.
pub fn squares_in(svg: Str, id: Str) -> List<Square> {
  outline_in(svg, id).split('M').list()[1..].map(piece => {
    [x, y] = piece.cut('m').0.words().list() else panic("it's a point")
    Square { x: x.to_int() else panic("it's whole"), y: y.to_int() else panic("it's whole") }
  })
}
