// A whole ride's figures, as the logbook and the class page both keep them.
import json { Json }
import ./comparison
import ./score { Recall }

// Each of a ride's four kitchens has two edges of each kind.
pub const edges_of_a_kind = 8

// These are wider than any ride can give. They keep a damaged logbook from being read.
pub type Area = Int where 0 <= it <= 1_000_000
pub type ShownArea = Int where 1 <= it <= 1_000_000
pub type Total = Int where -10_000 <= it <= 10_000

// The areas are in square centimeters. `cutting` and `clear` are the overshoots of that kind of
// edge, added up.
pub data Figures { shown: ShownArea, imagined: Area, lost: Area, cutting: Total, clear: Total }

pub Figures is Json

pub spec fn are_true_of(found: Figures, all: [Recall]) -> Bool {
  found.shown == all.sum(recall => score.shown_area(recall))
    and found.imagined == all.sum(recall => score.imagined_area(recall))
    and found.lost == all.sum(recall => score.lost_area(recall))
    and found.cutting == all.sum(recall => comparison.error_of_kind(recall, :cutting))
    and found.clear == all.sum(recall => comparison.error_of_kind(recall, :clear))
}

pub fn Figures.new(all: [Recall]) -> Figures {
  claim are_true_of(result, all)

  areas = score.areas(all)
  Figures {
    shown: areas.shown,
    imagined: areas.imagined,
    lost: areas.lost,
    cutting: comparison.group(all, :cutting).total(),
    clear: comparison.group(all, :clear).total(),
  }
}

// The mean overshoots of the cutting edges and of the clear ones.
pub fn means(rides: [Figures]) -> (Int, Int) {
  require not rides.is_empty()
  claim score.is_rounded(result.0, rides.sum(ride => ride.cutting), 8 * rides.size)
  claim score.is_rounded(result.1, rides.sum(ride => ride.clear), 8 * rides.size)

  count = edges_of_a_kind * rides.size
  (
    score.divide_rounded(rides.sum(ride => ride.cutting), count),
    score.divide_rounded(rides.sum(ride => ride.clear), count),
  )
}
