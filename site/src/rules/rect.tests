const square = Rect.sized(10, 10, 10, 10)

test "taking away a rectangle leaves the rest, in pieces" {
  expect square.without(square) == []
  expect square.without(square.grown(3)) == []
  expect square.without(Rect.sized(40, 40, 5, 5)) == [square]
  expect square.without(Rect.sized(15, 0, 30, 30)) == [Rect.sized(10, 10, 5, 10)]
  expect square.without(square.grown(-2)).map(piece => piece.area()) == [20, 12, 12, 20]
}

test "rectangles that only touch don't overlap" {
  expect not square.overlaps(Rect.sized(20, 10, 5, 5))
  expect square.overlaps(Rect.sized(19, 19, 5, 5))
  expect square.shared_with(Rect.sized(40, 40, 5, 5)).area() == 0
}

test "an edge overshoots by lying outside the truth, on whichever side" {
  guess = Rect { left: 7, top: 12, right: 25, bottom: 19 }
  expect Side.all.map(side => guess.overshoot(square, side)) == [3, -2, 5, -1]
}
