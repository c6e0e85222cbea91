test "an edge stops at the side of the room, and short of the opposite edge" {
  var frame = Frame(Rect { left: 100, top: 100, right: 300, bottom: 250 })
  frame.move(:left, -50)
  frame.move(:bottom, 9000)
  expect frame.rect == Rect { left: 0, top: 100, right: 300, bottom: 336 }
  frame.move(:right, -50)
  frame.move(:top, 9000)
  expect frame.rect == Rect { left: 0, top: 308, right: 28, bottom: 336 }
}
