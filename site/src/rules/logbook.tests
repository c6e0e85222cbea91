import ./figures { Total }
import ./helpers { finished_game }
import ./rect { Rect }
import ./ride { Ride }
import ./room

// The claims are about calls that return, and an entry that broke its limits would panic.
test "the wildest frames still make an entry, which reads back" (number: RideNumber) {
  wild = each(room.whole, Rect.sized(0, 0, 28, 28), Rect.sized(532, 308, 28, 28))
  played = finished_game(number, _ => wild)
  expect played.answers == [wild, wild, wild, wild]
  book = Logbook { entries: [entry_for(played)] }
  expect json.decode<Logbook>(json.encode(book)) == book
}

test "a logbook is saved in the form that it has always had" {
  saved = `{"entries":[{"ride":1,"shown":88008,"imagined":126,"lost":0,"cutting":0,"clear":1,"doors":"2s","errors":[1,0,0,0,0,0,0,0,0,0,0,0,0,0,0,0]}]}`
  played = finished_game(1, stop => {
    Rect { ..stop.shown, left: stop.shown.left - if stop == Ride(1).stops[0] { 1 } else { 0 } }
  })

  book = Logbook { entries: [entry_for(played)] }
  expect json.encode(book) == saved and json.decode<Logbook>(saved) == book
}

fn entry_of(
  ride: RideNumber,
  cutting: Total = 0,
  clear: Total = 0,
  doors: DoorTime? = none,
) -> Entry {
  found = Figures { shown: 1, imagined: 0, lost: 0, cutting, clear }
  Entry { ride, figures: format.Flat(found), doors }
}

test "the averages come in the order 1, 2, 4 seconds and not recorded, however the rides came" {
  times: List<DoorTime?> = [
    none,
    DoorTime.long,
    DoorTime.glance,
    DoorTime.usual,
    DoorTime.glance,
    none,
  ]
  entries = List.filled_by(times.size, i => {
    entry_of(i + 1, cutting: 8 * i, clear: -8 * i * i, doors: times[i])
  })

  expect averages(entries) == [
    Average { doors: :glance, rides: 2, cutting: 3, clear: -10 },
    Average { doors: :usual, rides: 1, cutting: 3, clear: -9 },
    Average { doors: :long, rides: 1, cutting: 1, clear: -1 },
    Average { doors: none, rides: 2, cutting: 3, clear: -13 },
  ]
  expect averages([]) == []
}

test "removing an entry leaves the others in their order, though their figures are the same" {
  (ride, left) = each((9, [3, 7, 5]), (3, [9, 7, 5]), (5, [9, 3, 7]))
  var book = Logbook { entries: [entry_of(9), entry_of(3), entry_of(7), entry_of(5)] }
  expect book.remove(entry_of(ride))
  expect not book.remove(entry_of(ride))
  expect book.entries == left.map(number => entry_of(number))
}

test "a ride that was logged again, with another result, isn't the entry that was chosen" {
  var book = Logbook { entries: [entry_of(9, cutting: 8)] }
  expect not book.remove(entry_of(9))
  expect book.entries == [entry_of(9, cutting: 8)]
}
