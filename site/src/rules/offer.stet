// What there is to hand in for a ride.
import ./errors
import ./game { Game }
import ./logbook { Entry }
import ./result_line { Result }

pub type Offer = this_try(Result) | logged_try(Result) | none_logged | logged_too_early

// A first try doesn't need the logbook, which may have been full. `is_kept_out` says that another
// tab's first try got there sooner, and a browser only has one result to give.
pub fn for_game(played: Game, is_kept_out: Bool, entries: [Entry]) -> Offer {
  spec number = played.ride.number
  spec is_own = played.phase == :finished and played.attempt == :first and not is_kept_out
  claim (result is :this_try(_)) == is_own
  claim if result is :this_try(own) {
    own == Result { ride: number, doors: played.doors, errors: errors.made_in(played) }
  }

  // Any other result is all from the ride's entry, so nothing of a later try gets into it.
  claim if result is :logged_try(first) {
    first.ride == number and any entry in entries {
      entry.ride == number and entry.doors == first.doors and entry.errors == first.errors
    }
  }

  claim (result == :none_logged) == (not is_own and every entry in entries { entry.ride != number })
  claim if result == :logged_too_early {
    any entry in entries {
      entry.ride == number and (entry.errors is none or entry.doors is none)
    }
  }

  ride = played.ride.number
  if played.phase == :finished and played.attempt == :first and not is_kept_out {
    return :this_try(Result { ride, doors: played.doors, errors: errors.made_in(played) })
  }

  entry = entries.first_where(entry => entry.ride == ride) else return :none_logged
  (some(doors), some(kept)) = (entry.doors, entry.errors) else return :logged_too_early
  :logged_try(Result { ride, doors, errors: kept })
}
