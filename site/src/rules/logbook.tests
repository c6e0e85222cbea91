import ./helpers { finished_game }
import ./rect { Rect }
import ./room

// The claims are about calls that return, and an entry that broke its limits would panic.
test "the wildest frames still make an entry, which reads back" (number: RideNumber) {
  wild = each(room.whole, Rect.sized(0, 0, 28, 28), Rect.sized(532, 308, 28, 28))
  played = finished_game(number, _ => wild)
  expect played.answers == [wild, wild, wild, wild]
  book = Logbook { entries: [entry_for(played)] }
  expect json.decode<Logbook>(json.encode(book)) == book
}
