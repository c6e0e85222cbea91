// Chooses the view of a kitchen that the doors will show.
import random { Rng }
import ./rect { Rect, Side }
import ./room
import ./things { Thing }

// What an edge of a view runs across. An edge that only grazes something is neither.
pub type EdgeKind = cutting | clear

// Every edge can be put this far wrong, outward or inward.
pub const leeway = 40

// An edge that cuts a thing leaves at least this much of it on both sides.
const least_depth = 8

// It also runs through the thing for at least this far, which is less than a shelf is thick.
const least_run = 4

// A clear edge stays this far from everything.
const clearance = 5

// A view shows at least this many things, so that there's something to remember.
const least_things = 6

pub fn cuts(view: Rect, side: Side, thing: Thing) -> Bool {
  solid = thing.solid()
  at = view.edge(side)
  seen = view.shared_with(solid)
  if side.is_upright() {
    solid.left + least_depth <= at <= solid.right - least_depth and seen.height() >= least_run
  } else {
    solid.top + least_depth <= at <= solid.bottom - least_depth and seen.width() >= least_run
  }
}

fn is_clear(view: Rect, side: Side, things: [Thing]) -> Bool {
  strip = view.line(side).grown(clearance)
  room.wall.contains(strip) and not things.any(thing => thing.box().overlaps(strip))
}

pub fn has_kind(view: Rect, side: Side, kind: EdgeKind, things: [Thing]) -> Bool {
  match kind {
    :cutting => things.any(thing => cuts(view, side, thing))
    :clear => is_clear(view, side, things)
  }
}

// The two edges of a view that cut. The other two are clear.
pub table Pattern  | first: Side | second: Side {
  left_and_top     | :left       | :top
  right_and_bottom | :right      | :bottom
  top_and_right    | :top        | :right
  bottom_and_left  | :bottom     | :left
  left_and_right   | :left       | :right
  top_and_bottom   | :top        | :bottom
}

pub fn Pattern.kind_of(self, side: Side) -> EdgeKind {
  if side == @first or side == @second { :cutting } else { :clear }
}

// The pattern that cuts where this one is clear.
pub table opposite(pattern: Pattern) -> Pattern {
  :left_and_top     => :right_and_bottom
  :right_and_bottom => :left_and_top
  :top_and_right    => :bottom_and_left
  :bottom_and_left  => :top_and_right
  :left_and_right   => :top_and_bottom
  :top_and_bottom   => :left_and_right
}

// All views have the doorway's shape, which is four across to three down. This is a quarter of the
// width.
const least_unit = 36
const greatest_unit = 62

pub fn is_fair(view: Rect, pattern: Pattern, things: [Thing]) -> Bool {
  view.width() * 3 == view.height() * 4
    and view.height() >= 3 * least_unit
    and room.whole.contains(view.grown(leeway))
    and has_kind(view, :bottom, pattern.kind_of(:bottom), things)
    and has_kind(view, :top, pattern.kind_of(:top), things)
    and has_kind(view, :left, pattern.kind_of(:left), things)
    and has_kind(view, :right, pattern.kind_of(:right), things)
    and things.any(
      thing => thing.kind.is_landmark()
        and (cuts(view, pattern.first, thing) or cuts(view, pattern.second, thing))
    )
    and things.count(thing => thing.box().overlaps(view)) >= least_things
}

// Tries views at random. Some kitchens have no fair view with this pattern, so it may give up.
pub fn find(edit rng: Rng, pattern: Pattern, things: [Thing]) -> Rect? {
  claim if result is some(view) { is_fair(view, pattern, things) }

  for _ in 0..3000 {
    unit = rng.between(least_unit, greatest_unit)
    (width, height) = (4 * unit, 3 * unit)
    left = rng.between(leeway, room.width - leeway - width)
    top = rng.between(leeway, room.height - leeway - height)
    view = Rect.sized(left, top, width, height)
    if is_fair(view, pattern, things) { return view }
  }

  none
}

// These say what the two kinds of edge mean to a player, without the margins above.

// A thing that's cut is partly in the view and partly beyond that edge.
pub proof fn a_cut_thing_runs_past_the_edge(view: Rect, side: Side, thing: Thing) {
  require room.whole.contains(view) and not view.is_empty()
  require cuts(view, side, thing)
  claim thing.solid().overlaps(view) and thing.solid().overshoot(view, side) > 0
}

// Nothing is drawn on a clear edge, so it can't be cutting too.
pub proof fn nothing_touches_a_clear_edge(view: Rect, side: Side, things: [Thing]) {
  require room.whole.contains(view) and not view.is_empty()
  require has_kind(view, side, :clear, things)
  claim every thing in things { not thing.box().overlaps(view.line(side).grown(1)) }
  claim not has_kind(view, side, :cutting, things)
}
