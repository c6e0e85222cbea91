// Compares what a player remembered with what the doors showed.
import ./game { Game }
import ./rect { Rect, Side }
import ./stop { Stop }
import ./things { Thing }
import ./view { EdgeKind }

pub data Recall { key floor: Int, stop: Stop, answer: Rect }

pub fn recalls(played: Game) -> List<Recall> {
  claim result.size == played.answers.size
  claim every i, recall in result {
    recall == Recall { floor: i + 1, stop: played.ride.stops[i], answer: played.answers[i] }
  }

  List.filled_by(played.answers.size, i => Recall {
    floor: i + 1,
    stop: played.ride.stops[i],
    answer: played.answers[i],
  })
}

// What's in the player's frame, and was never shown.
pub fn Recall.imagined(self) -> List<Rect> {
  claim every x: Int, y: Int {
    result.count(piece => piece.covers(x, y))
      == if @answer.covers(x, y) and not @stop.shown.covers(x, y) { 1 } else { 0 }
  }

  @answer.without(@stop.shown)
}

// What was shown, and isn't in the player's frame.
pub fn Recall.lost(self) -> List<Rect> {
  claim every x: Int, y: Int {
    result.count(piece => piece.covers(x, y))
      == if @stop.shown.covers(x, y) and not @answer.covers(x, y) { 1 } else { 0 }
  }

  @stop.shown.without(@answer)
}

pub fn Recall.imagined_things(self) -> List<Thing> { only_in(@answer, @stop.shown, @stop.things) }
pub fn Recall.lost_things(self) -> List<Thing> { only_in(@stop.shown, @answer, @stop.things) }

// The things that are at least half inside one rectangle, and wholly outside the other.
fn only_in(inside: Rect, outside: Rect, things: [Thing]) -> List<Thing> {
  things.filter(thing => {
    box = thing.box()
    2 * box.shared_with(inside).area() >= box.area() and not box.overlaps(outside)
  })
}

// One edge of one answer. Its overshoot is positive if it takes in more than was shown.
pub data Edge { floor: Int, side: Side, kind: EdgeKind, overshoot: Int }

pub fn Recall.edge(self, side: Side) -> Edge {
  Edge {
    floor: @floor,
    side,
    kind: @stop.pattern.kind_of(side),
    overshoot: @answer.overshoot(@stop.shown, side),
  }
}

pub fn Recall.things_cut(self, side: Side) -> List<Thing> {
  @stop.things.filter(thing => view.cuts(@stop.shown, side, thing))
}

// In square centimeters.
pub data Areas { shown: Int, imagined: Int, lost: Int }

pub fn areas(all: [Recall]) -> Areas {
  Areas {
    shown: all.sum(recall => recall.stop.shown.area()),
    imagined: all.sum(recall => recall.imagined().sum(piece => piece.area())),
    lost: all.sum(recall => recall.lost().sum(piece => piece.area())),
  }
}

// Halves are rounded away from zero, so that rounding favors neither outward nor inward.
pub fn divide_rounded(amount: Int, divisor: Int) -> Int {
  require divisor > 0
  claim -divisor <= 2 * (result * divisor - amount) <= divisor

  size = (2 * amount.abs() + divisor) / (2 * divisor)
  if amount < 0 { -size } else { size }
}
