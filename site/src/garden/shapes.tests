test "each island has room for an entrance, in a wide window or a tall one" {
  (shape, reach) = (each(Shape.cloud, Shape.heart, Shape.atoll), each(vec2(36, 20), vec2(18, 30)))
  expect shape.island(reach).inland_at(shape.place_for_entrance(reach)) > 5
}

expect Shape.open_water.island(vec2(36, 20)).inland.all(distance => distance < 0)
