test "every place gets one dot, and no two on a level overlap" (drawn: List<u8>) {
  dots = piled(drawn.map(x => F64(x)), 10.0)
  expect dots.map(dot => dot.x) == drawn.sorted().map(x => F64(x))
  for i, dot in dots {
    expect dots[..i].all(other => other.level != dot.level or dot.x - other.x >= 10.0)
  }
}

expect piled([12.0, 0.0, 0.0, 5.0], 10.0).map(dot => dot.level) == [0, 1, 2, 0]
