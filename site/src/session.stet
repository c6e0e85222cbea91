// The game that's being played.
import router
import ./rules/game { Game }
import ./rules/rect { Side }
import ./rules/ride { Ride, RideNumber }

pub var current = Game(Ride(linked_number() else random_number()))

// A link such as ?ride=1234 gives a friend the same kitchens.
fn linked_number() -> RideNumber? { RideNumber.of(try (try router.query("ride")).to_int()) }

fn random_number() -> RideNumber { 1 + Random.below(999_999) }

pub fn start_new_ride() {
  @current = Game(Ride(random_number()))

  // Otherwise a reload would go back to the ride that a link named.
  if router.query("ride") is not none { router.replace("/") }
}

pub fn finish_glimpse() { @current.finish_glimpse() }
pub fn start_framing() { @current.start_framing() }
pub fn move_edge(side: Side, at: Int) { @current.move_edge(side, at) }
pub fn keep_frame() { @current.keep_frame() }
