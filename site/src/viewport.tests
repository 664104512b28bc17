import ./garden/garden { Garden }
import ./garden/shapes { Shape }

test "zooming keeps the same point under the pointer" {
  var viewport = Viewport(1000.0, 400.0)
  expect viewport.point_under(700.0, 100.0) == vec2(20, -10)
  viewport.follow(Motion { x: 700.0, y: 100.0, scale: 2.0 })
  expect viewport.point_under(700.0, 100.0) == vec2(20, -10)
  expect viewport.camera().size == vec2(50, 20)
}

test "the lake can't be dragged out of sight" {
  var viewport = Viewport(1000.0, 400.0)
  viewport.follow(Motion { x: 0.0, y: 0.0, dx: 1e6, dy: -1e6 })
  expect viewport.point_under(500.0, 200.0) == vec2(-56, 44)
}

test "a larger window shows the same garden, larger" {
  var viewport = Viewport(1000.0, 400.0)
  viewport.resize(2000.0, 800.0)
  expect viewport.camera() == Viewport(1000.0, 400.0).camera()
}

test "a page that opens in a tiny window isn't blown up past the closest zoom" {
  var viewport = Viewport(1.0, 1.0)
  viewport.resize(1120.0, 560.0)
  expect viewport.camera().size == vec2(20, 10)
}

fn expect_room_for_an_entrance(width: Int, height: Int) {
  reach = Viewport(F64(width), F64(height)).island_reach()
  for shape in [Shape.cloud, :heart, :atoll] {
    expect Garden.plant(shape.island(reach), shape.place_for_entrance(reach), 100) is not none
  }
}

test "every ready-made island has room for its entrance on a small phone" {
  (width, height) = each((320, 568), (280, 653), (340, 400), (568, 320), (1, 1))
  expect_room_for_an_entrance(width, height)
}

type Pixels = Int where 1 <= it <= 4000

test "every ready-made island has room for its entrance in any window" (
  width: Pixels,
  height: Pixels,
) {
  expect_room_for_an_entrance(width, height)
}
