// A ride visits four kitchens. They're planned together, so that the cutting edges and the clear
// ones are alike in which sides they're on and in where the frame starts.
import random
import ./decor { Decor }
import ./rect { Side }
import ./stop { Distances, Start, Stop }
import ./view { EdgeKind, Pattern }

pub const floors = 4

// A ride's number is all that it's made from, so a friend can take the same ride.
pub type RideNumber = Int where 1 <= it <= 999_999

pub type Ride { pub readonly number: RideNumber, pub readonly stops: List<Stop> }
  claim @stops.size == floors
  // The frame starts too wide and too tight equally often.
  claim @stops.count(stop => stop.start == :wide) == 2
  claim @stops.count(stop => stop.start == :tight) == 2
  // Each side is tried once in each combination of kind and start.
  claim every side: Side, kind: EdgeKind, start: Start {
    @stops.count(stop => stop.pattern.kind_of(side) == kind and stop.start == start) == 1
  }
  // The starts cancel out, so they can't make either kind of edge seem to lean.
  claim every side: Side, kind: EdgeKind { @stops.sum(stop => head_start(stop, side, kind)) == 0 }

// How far outside the truth an edge starts, if it's of this kind.
spec fn head_start(stop: Stop, side: Side, kind: EdgeKind) -> Int {
  if stop.pattern.kind_of(side) == kind { stop.start.sign * stop.distances.of(side) } else { 0 }
}

// The same, as it would be scored if the player left the frame alone.
spec fn untouched_error(stop: Stop, side: Side, kind: EdgeKind) -> Int {
  if stop.pattern.kind_of(side) != kind { return 0 }
  stop.first_frame().rect.overshoot(stop.shown, side)
}

// Someone who leaves every frame where it starts is wrong by as much inward as outward.
pub proof fn untouched_frames_lean_neither_way(ride: Ride, side: Side, kind: EdgeKind) {
  claim ride.stops.sum(stop => untouched_error(stop, side, kind)) == 0

  sum_same(
    ride.stops,
    stop => untouched_error(stop, side, kind),
    stop => head_start(stop, side, kind),
  )
}

pub fn Ride.new(number: RideNumber) -> Ride {
  claim result.number == number

  var rng = random.new(number)
  decors = decor.pick(edit rng, floors)
  for_wide = Pattern.all[rng.below(Pattern.all.size)]
  for_tight = Pattern.all[rng.below(Pattern.all.size)]
  cutting = Distances.random(edit rng)
  clear = Distances.random(edit rng)

  var stops: List<Stop> = [
    plan(edit rng, decors[0], for_wide, :wide, cutting, clear),
    plan(edit rng, decors[1], view.opposite(for_wide), :wide, cutting, clear),
    plan(edit rng, decors[2], for_tight, :tight, cutting, clear),
    plan(edit rng, decors[3], view.opposite(for_tight), :tight, cutting, clear),
  ]

  // On each side, one stop of each pair cuts and the other is clear, so the two pairs cancel.
  prove every side: Side, kind: EdgeKind {
    head_start(stops[0], side, kind) + head_start(stops[1], side, kind)
      == if kind == :cutting { cutting.of(side) } else { clear.of(side) }
  }

  prove every side: Side, kind: EdgeKind {
    head_start(stops[2], side, kind) + head_start(stops[3], side, kind)
      == if kind == :cutting { -cutting.of(side) } else { -clear.of(side) }
  }

  rng.shuffle(edit stops)
  Ride { number, stops }
}

// An edge's distance depends only on its side and its kind, so each wide start has a tight one that
// cancels it.
fn plan(
  edit rng: random.Rng,
  scheme: Decor,
  pattern: Pattern,
  start: Start,
  cutting: Distances,
  clear: Distances,
) -> Stop {
  claim result.pattern == pattern and result.start == start
  claim every side: Side {
    result.distances.of(side)
      == if pattern.kind_of(side) == :cutting { cutting.of(side) } else { clear.of(side) }
  }

  distances = Distances {
    left: if pattern.kind_of(:left) == :cutting { cutting.left } else { clear.left },
    top: if pattern.kind_of(:top) == :cutting { cutting.top } else { clear.top },
    right: if pattern.kind_of(:right) == :cutting { cutting.right } else { clear.right },
    bottom: if pattern.kind_of(:bottom) == :cutting { cutting.bottom } else { clear.bottom },
  }

  Stop(edit rng, scheme, pattern, start, distances)
}
