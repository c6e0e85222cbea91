// Steps that the rules' tests share.
import ./game { Game }
import ./rect { Rect, Side }
import ./ride { Ride, RideNumber }
import ./stop { Stop }

// Plays a ride to its end, with `answer` choosing each frame.
pub fn finished_game(number: RideNumber, answer: fn(Stop) -> Rect) -> Game {
  var played = Game(Ride(number), :usual)
  for _ in 0..4 { played.finish_glimpse() }
  played.start_framing()
  for stop in Ride(number).stops {
    wanted = answer(stop)

    // An edge may have to wait for the opposite one to get out of its way.
    for _ in 0..2 {
      for side in Side.all { played.move_edge(side, wanted.edge(side)) }
    }

    played.keep_frame()
  }

  played
}
