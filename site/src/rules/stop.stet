// One stop of the elevator: a kitchen, the view that the doors show, and where the frame starts.
import random { Rng }
import ./decor { Decor }
import ./frame { Frame }
import ./kitchen
import ./rect { Rect, Side }
import ./things { Thing }
import ./view { EdgeKind, Pattern }

pub table Start | sign: Int {
  wide          | 1
  tight         | -1
}

// How far an edge of the frame starts from the truth. Each edge has its own distance, so the frame
// doesn't give away the view's middle or its shape.
pub type Distance = Int where 12 <= it <= 30
pub data Distances { left: Distance, top: Distance, right: Distance, bottom: Distance }

pub fn Distances.random(edit rng: Rng) -> Distances {
  Distances {
    left: rng.between(12, 30),
    top: rng.between(12, 30),
    right: rng.between(12, 30),
    bottom: rng.between(12, 30),
  }
}

pub fn Distances.of(self, side: Side) -> Distance {
  match side {
    :left => @left
    :top => @top
    :right => @right
    :bottom => @bottom
  }
}

pub type Stop {
  pub readonly things: List<Thing>,
  pub readonly decor: Decor,
  pub readonly shown: Rect,
  pub readonly pattern: Pattern,
  pub readonly start: Start,
  pub readonly distances: Distances,
}
  claim view.is_fair(@shown, @pattern, @things)

// Makes up kitchens until one has a fair view with this pattern, as about one in four does.
pub fn Stop.new(
  edit rng: Rng,
  decor: Decor,
  pattern: Pattern,
  start: Start,
  distances: Distances,
) -> Stop {
  claim result.pattern == pattern and result.start == start and result.distances == distances

  loop {
    things = kitchen.furnish(edit rng)
    shown = view.find(edit rng, pattern, things) else continue
    return Stop { things, decor, shown, pattern, start, distances }
  }
}

pub fn Stop.first_frame(self) -> Frame {
  claim if @start == :wide {
    result.rect.contains(@shown.grown(12))
  } else {
    @shown.grown(-12).contains(result.rect)
  }

  claim every side: Side {
    result.rect.overshoot(@shown, side)
      == if @start == :wide { @distances.of(side) } else { -@distances.of(side) }
  }

  Frame(Rect {
    left: @shown.left - @start.sign * @distances.left,
    top: @shown.top - @start.sign * @distances.top,
    right: @shown.right + @start.sign * @distances.right,
    bottom: @shown.bottom + @start.sign * @distances.bottom,
  })
}

// Two edges cut through something and two cross bare wall, as the pattern says. A table, a shelf or
// a curtain is among the things that are cut.
pub proof fn has_both_kinds_of_edge(stop: Stop) {
  claim every side: Side {
    view.has_kind(stop.shown, side, stop.pattern.kind_of(side), stop.things)
  }

  claim any thing in stop.things {
    thing.kind is :table | :long_shelf | :short_shelf | :curtain
      and any side: Side { view.cuts(stop.shown, side, thing) }
  }

  claim every kind: EdgeKind {
    Side.all.count(side => stop.pattern.kind_of(side) == kind) == 2
  }
}

// An edge is of the kind that the pattern says, and never of the other kind as well.
pub proof fn has_one_kind(stop: Stop, side: Side) {
  claim view.has_kind(stop.shown, side, :cutting, stop.things)
    == (stop.pattern.kind_of(side) == :cutting)
  claim view.has_kind(stop.shown, side, :clear, stop.things)
    == (stop.pattern.kind_of(side) == :clear)

  if view.has_kind(stop.shown, side, :clear, stop.things) {
    view.nothing_touches_a_clear_edge(stop.shown, side, stop.things)
  }
}

type Error = Int where -40 <= it <= 40

// Neither the room's sides nor the frame's least size keeps a player from being wrong by 40 cm,
// outward or inward, on all four edges at once.
pub proof fn leaves_room_to_err(stop: Stop, left: Error, top: Error, right: Error, bottom: Error) {
  claim frame.fits(Rect {
    left: stop.shown.left + left,
    top: stop.shown.top + top,
    right: stop.shown.right + right,
    bottom: stop.shown.bottom + bottom,
  })
}
