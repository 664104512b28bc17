import ./garden/garden { Garden }
import ./garden/shapes { Shape }

test "zooming keeps the same point under the pointer" {
  var viewport = Viewport(1000.0, 400.0)
  expect viewport.point_under(700.0, 100.0) == vec2(20, -10)
  viewport.follow(Motion { x: 700.0, y: 100.0, scale: 2.0 })
  expect viewport.point_under(700.0, 100.0) == vec2(20, -10)
  expect viewport.camera().size == vec2(50, 20)
}

test "the lake can't be dragged out of sight" {
  var viewport = Viewport(1000.0, 400.0)
  viewport.follow(Motion { x: 0.0, y: 0.0, dx: 1e6, dy: -1e6 })
  expect viewport.point_under(500.0, 200.0) == vec2(-56, 44)
}

test "a larger window shows the same garden, larger" {
  var viewport = Viewport(1000.0, 400.0)
  viewport.resize(2000.0, 800.0)
  expect viewport.camera() == Viewport(1000.0, 400.0).camera()
}

test "a page that opens in a tiny window isn't blown up past the closest zoom" {
  var viewport = Viewport(1.0, 1.0)
  viewport.resize(1120.0, 560.0)
  expect viewport.camera().size == vec2(20, 10)
}

fn expect_room_for_an_entrance(width: Int, height: Int) {
  reach = Viewport(F64(width), F64(height)).island_reach()
  for shape in [Shape.cloud, :heart, :atoll] {
    expect Garden.plant(shape.island(reach), shape.place_for_entrance(reach), 100) is not none
  }
}

test "every ready-made island has room for its entrance on a small phone" {
  (width, height) = each((320, 568), (280, 653), (340, 400), (568, 320), (1, 1))
  expect_room_for_an_entrance(width, height)
}

type Pixels = Int where 1 <= it <= 4000

test "every ready-made island has room for its entrance in any window" (
  width: Pixels,
  height: Pixels,
) {
  expect_room_for_an_entrance(width, height)
}

test "a fitted maze fills the room between the words and the buttons" {
  var viewport = Viewport(1000.0, 400.0)
  viewport.fit(Bounds { left: 10, top: -10, right: 30, bottom: 10 }, 100.0, 350.0)
  expect viewport.point_under(500.0, 100.0) == vec2(20, -12.5)
  expect viewport.point_under(600.0, 350.0) == vec2(30, 12.5)
}

type Reach = Int where 2 <= it <= 48

test "any maze fits any window, and stays as small until it's zoomed" (
  width: Pixels,
  room: Pixels,
  left: Reach,
  top: Reach,
  right: Reach,
  bottom: Reach,
) {
  (across, end) = (F64(width), F64(room) + 100.0)
  var viewport = Viewport(across, end + 80.0)
  viewport.fit(Bounds { left: -left, top: -top, right, bottom }, 100.0, end)
  viewport.resize(across, end + 80.0)
  (first, last) = (viewport.point_under(0.0, 100.0), viewport.point_under(across, end))
  expect first.x < F32(-left - 2) and first.y < F32(-top - 2)
  expect last.x > F32(right + 2) and last.y > F32(bottom + 2)
}
