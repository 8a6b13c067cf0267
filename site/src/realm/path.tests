import shading { vec2 }

test "a walker turns corners without losing ground, and stops at the end" {
  var walker = Walker(vec2(4, 0))
  walker.follow([vec2(0, 0), vec2(0, 8)])
  walker.advance(6)
  expect walker.at == vec2(0, 2) and walker.faces_west and not walker.has_arrived()
  walker.advance(100)
  expect walker.at == vec2(0, 8) and walker.has_arrived()
}

test "smoothing keeps a sketch's ends and its shape, and rounds its corner" {
  points = smoothed(vec2(0, 0), [vec2(20, 20)], vec2(40, 0))
  expect points.first() == vec2(0, 0) and points.last() == vec2(40, 0)
  expect points.any(point => point.y > 15) and points.all(point => point.y < 19)
}
