// Compares what a player remembered with what the doors showed.
import ./game { Game }
import ./rect { Rect, Side, shared_area }
import ./stop { Stop }
import ./things { Thing }
import ./view { EdgeKind }

pub data Recall { key floor: Int, stop: Stop, answer: Rect }

pub fn recalls(played: Game) -> List<Recall> {
  claim result.size == played.answers.size
  claim every i, recall in result {
    recall == Recall { floor: i + 1, stop: played.ride.stops[i], answer: played.answers[i] }
  }

  List.filled_by(played.answers.size, i => Recall {
    floor: i + 1,
    stop: played.ride.stops[i],
    answer: played.answers[i],
  })
}

// What's in the player's frame, and was never shown.
pub fn Recall.imagined(self) -> List<Rect> {
  claim every x: Int, y: Int {
    result.count(piece => piece.covers(x, y))
      == if @answer.covers(x, y) and not @stop.shown.covers(x, y) { 1 } else { 0 }
  }

  @answer.without(@stop.shown)
}

// What was shown, and isn't in the player's frame.
pub fn Recall.lost(self) -> List<Rect> {
  claim every x: Int, y: Int {
    result.count(piece => piece.covers(x, y))
      == if @stop.shown.covers(x, y) and not @answer.covers(x, y) { 1 } else { 0 }
  }

  @stop.shown.without(@answer)
}

pub fn Recall.imagined_things(self) -> List<Thing> { only_in(@answer, @stop.shown, @stop.things) }
pub fn Recall.lost_things(self) -> List<Thing> { only_in(@stop.shown, @answer, @stop.things) }

// The things that are at least half inside one rectangle, and wholly outside the other.
fn only_in(inside: Rect, outside: Rect, things: [Thing]) -> List<Thing> {
  things.filter(thing => {
    box = thing.box()
    2 * box.shared_with(inside).area() >= box.area() and not box.overlaps(outside)
  })
}

// One edge of one answer. Its overshoot is positive if it takes in more than was shown.
pub data Edge { floor: Int, side: Side, kind: EdgeKind, overshoot: Int }

// What an edge's overshoot has to be. It's written out here so that it shares nothing with the
// code.
pub spec fn true_error(recall: Recall, side: Side) -> Int {
  (answer, shown) = (recall.answer, recall.stop.shown)
  match side {
    :left => shown.left - answer.left
    :top => shown.top - answer.top
    :right => answer.right - shown.right
    :bottom => answer.bottom - shown.bottom
  }
}

// The numbers can't contradict the tints. Something is tinted as imagined just when an edge is
// called too wide, and as lost just when one is called too tight.
pub proof fn errors_agree_with_tints(recall: Recall) {
  require not recall.answer.is_empty()
  claim recall.imagined().is_empty() == every side: Side { true_error(recall, side) <= 0 }
  claim recall.lost().is_empty() == every side: Side { true_error(recall, side) >= 0 }
}

pub fn Recall.edge(self, side: Side) -> Edge {
  claim result.floor == @floor and result.side == side
  claim result.overshoot == true_error(self, side)

  // Its kind is what the doorway's edge really ran across, and that isn't also the other kind.
  claim every kind: EdgeKind {
    (result.kind == kind) == view.has_kind(@stop.shown, side, kind, @stop.things)
  }

  proof stop.has_one_kind(@stop, side)
  Edge {
    floor: @floor,
    side,
    kind: @stop.pattern.kind_of(side),
    overshoot: @answer.overshoot(@stop.shown, side),
  }
}

pub fn Recall.things_cut(self, side: Side) -> List<Thing> {
  // A cutting edge always has something to name, and all that it names was cut.
  claim result.is_empty() == (@stop.pattern.kind_of(side) == :clear)
  claim every thing in result {
    @stop.things.has(thing) and view.cuts(@stop.shown, side, thing)
  }

  proof stop.has_one_kind(@stop, side)
  @stop.things.filter(thing => view.cuts(@stop.shown, side, thing))
}

// In square centimeters.
pub data Areas { shown: Int, imagined: Int, lost: Int }

pub spec fn shown_area(recall: Recall) -> Int { shared_area(recall.stop.shown, recall.stop.shown) }

pub spec fn imagined_area(recall: Recall) -> Int {
  shared_area(recall.answer, recall.answer) - shared_area(recall.answer, recall.stop.shown)
}

pub spec fn lost_area(recall: Recall) -> Int {
  shown_area(recall) - shared_area(recall.stop.shown, recall.answer)
}

pub fn areas(all: [Recall]) -> Areas {
  claim result.shown == all.sum(recall => shown_area(recall))
  claim result.imagined == all.sum(recall => imagined_area(recall))
  claim result.lost == all.sum(recall => lost_area(recall))

  Areas {
    shown: all.sum(recall => recall.stop.shown.area()),
    imagined: all.sum(recall => total_area(recall.imagined())),
    lost: all.sum(recall => total_area(recall.lost())),
  }
}

fn total_area(pieces: [Rect]) -> Int {
  claim result == pieces.sum(piece => shared_area(piece, piece))

  pieces.sum(piece => piece.area())
}

// Whether `whole` is the nearest whole number to amount / divisor. Halves are rounded away from
// zero, so that rounding favors neither outward nor inward.
pub spec fn is_rounded(whole: Int, amount: Int, divisor: Int) -> Bool {
  excess = 2 * (whole * divisor - amount)
  if amount < 0 { -divisor <= excess < divisor } else { -divisor < excess <= divisor }
}

pub fn divide_rounded(amount: Int, divisor: Int) -> Int {
  require divisor > 0
  claim -divisor <= 2 * (result * divisor - amount) <= divisor
  claim is_rounded(result, amount, divisor)

  size = (2 * amount.abs() + divisor) / (2 * divisor)
  if amount < 0 { -size } else { size }
}
