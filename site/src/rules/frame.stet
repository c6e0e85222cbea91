// The frame that the player adjusts.
import ./rect { Rect, Side }
import ./room

// Opposite edges stay this far apart, so that each can always be picked up again.
pub const least_size = 28

pub fn fits(rect: Rect) -> Bool {
  room.whole.contains(rect) and rect.width() >= least_size and rect.height() >= least_size
}

pub type Frame { pub readonly rect: Rect }
  claim fits(@rect)

pub fn Frame.new(rect: Rect) -> Frame {
  require fits(rect)
  claim result.rect == rect

  Frame { rect }
}

// The least and the greatest place that an edge can be moved to.
pub fn Frame.reach(self, side: Side) -> (Int, Int) {
  match side {
    :left => (0, @rect.right - least_size)
    :top => (0, @rect.bottom - least_size)
    :right => (@rect.left + least_size, room.width)
    :bottom => (@rect.top + least_size, room.height)
  }
}

// Whether `after` is `before` with one edge as near to `at` as any frame that fits has it.
pub spec fn is_moved(before: Rect, after: Rect, side: Side, at: Int) -> Bool {
  after == before.with_edge(side, after.edge(side)) and every place in 0..=room.width {
    if fits(before.with_edge(side, place)) { (after.edge(side) - at).abs() <= (place - at).abs() }
  }
}

// Moves one edge as near to `at` as it can go.
pub fn Frame.move(edit self, side: Side, at: Int) {
  claim every other: Side { other == side or @rect.edge(other) == old @rect.edge(other) }
  claim if 0 <= at <= room.width and fits(old @rect.with_edge(side, at)) { @rect.edge(side) == at }
  claim is_moved(old @rect, @rect, side, at)

  (least, greatest) = @reach(side)
  @rect = @rect.with_edge(side, at.clamp(least, greatest))
}
