import ./helpers { finished_game }
import ./ride { RideNumber }
import ./room

test "even the wildest frames come back from their errors" (number: RideNumber) {
  wild = each(room.whole, Rect.sized(0, 0, 28, 28), Rect.sized(532, 308, 28, 28))
  played = finished_game(number, _ => wild)
  expect answers_with(played.ride, made_in(played))?.map(recall => recall.answer) == played.answers
}

// Ride 1's last view is 148 × 111 cm, with its top left corner at (206, 63).
test "a frame may reach each side of the room and the least size, and go no further" {
  (at, limit, step) =
    each((12, 206, 1), (13, 63, 1), (14, 206, 1), (15, 162, 1), (12, -120, -1), (15, -83, -1))
  var errors = List.filled(16, Error(0))
  errors[at] = limit
  expect answers_with(Ride(1), errors) is not none
  errors[at] = limit + step
  expect answers_with(Ride(1), errors) is none
}
