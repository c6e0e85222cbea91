// A ride's sixteen errors. With its number, they're all that's needed to score it again.
import ./frame { fits }
import ./game { Game }
import ./rect { Rect, Side }
import ./ride { Ride, floors }
import ./score { Recall }

// No frame is wrong by more than the room's width.
pub type Error = Int where -560 <= it <= 560

// They go left, top, right, bottom, floor by floor.
pub type Errors = List<Error> where it.size == 16

pub fn made_in(played: Game) -> Errors {
  require played.phase == :finished
  claim every i, error in result {
    error == score.true_error(score.recalls(played)[i / 4], Side.all[i % 4])
  }

  List.filled_by(16, i => {
    played.answers[i / 4].overshoot(played.ride.stops[i / 4].shown, Side.all[i % 4])
  })
}

fn frame_for(ride: Ride, errors: Errors, floor: Int) -> Rect {
  shown = ride.stops[floor].shown
  Rect {
    left: shown.left - errors[4 * floor],
    top: shown.top - errors[4 * floor + 1],
    right: shown.right + errors[4 * floor + 2],
    bottom: shown.bottom + errors[4 * floor + 3],
  }
}

// The answers that have these errors, unless one is a frame that no player could make.
pub fn answers_with(ride: Ride, errors: Errors) -> List<Recall>? {
  claim (result is none) == any floor in 0..floors { not fits(frame_for(ride, errors, floor)) }
  claim if result is some(all) {
    all.size == floors and every i, recall in all {
      recall.stop == ride.stops[i]
        and fits(recall.answer)
        and every at in 0..4 { score.true_error(recall, Side.all[at]) == errors[4 * i + at] }
    }
  }

  all = List.filled_by(floors, i => {
    Recall { floor: i + 1, stop: ride.stops[i], answer: frame_for(ride, errors, i) }
  })

  if all.all(recall => fits(recall.answer)) { all } else { none }
}

// A real ride's errors are never refused, and give back just the answers that its reveal scored.
pub proof fn errors_give_back_the_answers(played: Game) {
  require played.phase == :finished
  claim if made_in(played) returns errors {
    answers_with(played.ride, errors) == some(score.recalls(played))
  }
}
