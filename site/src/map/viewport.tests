test "the whole map shows in any window, and a point on it maps back to itself" {
  for aspect in [F32(0.45), 0.89, 1, 2, 3.5] {
    viewport = Viewport(aspect)
    for corner in [Vec2.zero(), map_size, vec2(map_size.x, 0)] {
      point = viewport.to_canvas(corner)
      expect -0.001 < point.x < 1.001 and -0.001 < point.y < 1.001
      expect (viewport.to_map(point) - corner).length() < 0.01
    }
  }
}

test "in a tall window, the sea is at the bottom" {
  expect Viewport(0.5).to_canvas(vec2(1600, 400)) == vec2(0.5, 1)
}
