// The game that's being played.
import ./link
import ./rules/door_time { DoorTime }
import ./rules/game { Game }
import ./rules/rect { Side }
import ./rules/ride { Ride, RideNumber }
import ./saved_logbook

pub var current = Game(Ride(link.ride_number() else random_number()), link.doors())

pub live is_ride_seen = saved_logbook.has_seen(@current.ride.number)

fn random_number() -> RideNumber { 1 + Random.below(999_999) }

pub fn start_new_ride() {
  @current = Game(Ride(random_number()), @current.doors)
  link.forget_ride()
}

pub fn choose_doors(choice: DoorTime) { @current.choose_doors(choice) }

// Call this as the doors begin to open.
pub fn start_glimpse() {
  if @current.attempt != :not_begun { return }
  is_first_sight = saved_logbook.see(@current.ride.number)
  @current.begin(is_first_sight)
}

pub fn finish_glimpse() { @current.finish_glimpse() }
pub fn start_framing() { @current.start_framing() }
pub fn move_edge(side: Side, at: Int) { @current.move_edge(side, at) }

pub fn keep_frame() {
  if @current.phase != :framing { return }
  @current.keep_frame()
  if @current.phase == :finished { saved_logbook.record(@current) }
}
