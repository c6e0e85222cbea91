// Rectangles on a kitchen's wall. Every length is in whole centimeters, from the room's top left.

pub table Side | title: Str {
  left         | "Left"
  top          | "Top"
  right        | "Right"
  bottom       | "Bottom"
}

pub fn Side.is_upright(self) -> Bool { self is :left | :right }

// The sign of a step that takes this edge away from the middle of its rectangle.
pub fn Side.outward(self) -> Int {
  if self is :left | :top { -1 } else { 1 }
}

pub data Rect { left: Int, top: Int, right: Int, bottom: Int }

pub fn Rect.sized(left: Int, top: Int, width: Int, height: Int) -> Rect {
  Rect { left, top, right: left + width, bottom: top + height }
}

pub fn Rect.width(self) -> Int { @right - @left }
pub fn Rect.height(self) -> Int { @bottom - @top }
pub fn Rect.is_empty(self) -> Bool { @right <= @left or @bottom <= @top }

pub fn Rect.area(self) -> Int {
  claim result == shared_area(self, self)

  if @is_empty() { 0 } else { @width() * @height() }
}

pub fn Rect.edge(self, side: Side) -> Int {
  match side {
    :left => @left
    :top => @top
    :right => @right
    :bottom => @bottom
  }
}

pub fn Rect.with_edge(self, side: Side, at: Int) -> Rect {
  match side {
    :left => Rect { ..self, left: at }
    :top => Rect { ..self, top: at }
    :right => Rect { ..self, right: at }
    :bottom => Rect { ..self, bottom: at }
  }
}

// One edge, as a rectangle that has no thickness.
pub fn Rect.line(self, side: Side) -> Rect {
  at = @edge(side)
  if side.is_upright() {
    Rect { ..self, left: at, right: at }
  } else {
    Rect { ..self, top: at, bottom: at }
  }
}

// Moves every edge outward, or inward if `margin` is negative.
pub fn Rect.grown(self, margin: Int) -> Rect {
  Rect {
    left: @left - margin,
    top: @top - margin,
    right: @right + margin,
    bottom: @bottom + margin,
  }
}

// Whether it covers the square centimeter whose top left corner is at (x, y).
pub fn Rect.covers(self, x: Int, y: Int) -> Bool { @left <= x < @right and @top <= y < @bottom }

pub fn Rect.contains(self, inner: Rect) -> Bool {
  @left <= inner.left and @top <= inner.top and inner.right <= @right and inner.bottom <= @bottom
}

// The part that both cover, which is empty if they're apart.
pub fn Rect.shared_with(self, other: Rect) -> Rect {
  claim every x: Int, y: Int {
    result.covers(x, y) == (@covers(x, y) and other.covers(x, y))
  }

  Rect {
    left: max(@left, other.left),
    top: max(@top, other.top),
    right: min(@right, other.right),
    bottom: min(@bottom, other.bottom),
  }
}

// The smallest rectangle that holds both.
pub fn Rect.joined_with(self, other: Rect) -> Rect {
  Rect {
    left: min(@left, other.left),
    top: min(@top, other.top),
    right: max(@right, other.right),
    bottom: max(@bottom, other.bottom),
  }
}

pub fn Rect.overlaps(self, other: Rect) -> Bool { not @shared_with(other).is_empty() }

// How many square centimeters both cover.
pub spec fn shared_area(a: Rect, b: Rect) -> Int {
  max(0, min(a.right, b.right) - max(a.left, b.left))
    * max(0, min(a.bottom, b.bottom) - max(a.top, b.top))
}

// What's left once `other` is taken away, in pieces that don't overlap.
pub fn Rect.without(self, other: Rect) -> List<Rect> {
  claim every x: Int, y: Int {
    result.count(piece => piece.covers(x, y))
      == if @covers(x, y) and not other.covers(x, y) { 1 } else { 0 }
  }

  claim @is_empty() or result.is_empty() == other.contains(self)
  claim result.sum(piece => shared_area(piece, piece))
    == shared_area(self, self) - shared_area(self, other)

  hole = @shared_with(other)
  if hole.is_empty() { return [self] }

  pieces: List<Rect> = [
    Rect { ..self, bottom: hole.top },
    Rect { ..hole, left: @left, right: hole.left },
    Rect { ..hole, left: hole.right, right: @right },
    Rect { ..self, top: hole.bottom },
  ]

  // The four pieces and the hole make up the whole, and an empty piece adds nothing.
  prove shared_area(self, other) == (hole.right - hole.left) * (hole.bottom - hole.top)
  prove shared_area(self, self) == (@right - @left) * (@bottom - @top)
  prove shared_area(pieces[0], pieces[0]) == (@right - @left) * (hole.top - @top)
  prove shared_area(pieces[1], pieces[1]) == (hole.left - @left) * (hole.bottom - hole.top)
  prove shared_area(pieces[2], pieces[2]) == (@right - hole.right) * (hole.bottom - hole.top)
  prove shared_area(pieces[3], pieces[3]) == (@right - @left) * (@bottom - hole.bottom)
  prove pieces.sum(piece => shared_area(piece, piece))
    == shared_area(self, self) - shared_area(self, other)
  proof filter_sum(pieces, piece => not piece.is_empty(), piece => shared_area(piece, piece))
  proof sum_same(
    pieces,
    piece => if not piece.is_empty() { shared_area(piece, piece) } else { 0 },
    piece => shared_area(piece, piece),
  )
  pieces.filter(piece => not piece.is_empty())
}

// How far one edge lies outside the same edge of `truth`. It's negative if it lies inside.
pub fn Rect.overshoot(self, truth: Rect, side: Side) -> Int {
  claim result.abs() == (@edge(side) - truth.edge(side)).abs()

  // Moving only this edge of the truth here makes it larger just when the result is positive.
  claim (result >= 0) == truth.with_edge(side, @edge(side)).contains(truth)

  match side {
    :left => truth.left - @left
    :top => truth.top - @top
    :right => @right - truth.right
    :bottom => @bottom - truth.bottom
  }
}
