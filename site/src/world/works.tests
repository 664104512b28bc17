test "a barge that has land painted under it moves out to open water" {
  ground = Island(square => square.y > -20)
  var works = Works { barge: vec2(0, -10) }
  for _ in 0..100 { works.step(0, 0.05, ground) }
  expect -23 < works.barge.y < -21
}

test "every trap is counted, and one is shown for a while" {
  var works = Works { barge: vec2(0, -10) }
  for x in 0..3 {
    works.reject(Rejection { loops: [], trap: Square { x, y: 0 }, made_at: 5 })
  }

  works.step(6, 1, Island(_ => false))
  expect works.traps_refused == 3 and works.rejection?.trap.x == 0
  works.step(7, 1, Island(_ => false))
  expect works.rejection is none
}
