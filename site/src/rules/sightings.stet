// The rides whose doors have opened in this browser, whether or not they were finished.
import json { Json }
import ./logbook { Entry, Logbook }
import ./ride { RideNumber }

pub data Sightings { rides: List<RideNumber> = [] }
pub Sightings is Json

// A logbook may have rides from before sightings were kept.
pub fn Sightings.has_seen(self, number: RideNumber, book: Logbook) -> Bool {
  claim result == (@rides.has(number) or any entry in book.entries { entry.ride == number })

  @rides.has(number) or book.has(number)
}

// Returns whether this is the first sight of the ride.
pub fn Sightings.see(edit self, number: RideNumber, book: Logbook) -> Bool {
  claim result == not old @has_seen(number, book)
  claim every other: RideNumber {
    @has_seen(other, book) == (other == number or old @has_seen(other, book))
  }

  if @has_seen(number, book) { return false }
  @rides.push(number)
  true
}

fn is_seen_after_removal(
  seen: Sightings,
  book: Logbook,
  chosen: Entry,
  number: RideNumber,
) -> Bool {
  var seen_after = seen, book_after = book
  if book_after.remove(chosen) { _ = seen_after.see(chosen.ride, book_after) }
  seen_after.has_seen(number, book_after)
}

// Removing an entry and then noting its ride leaves just the same rides seen, so a removal never
// earns anyone a second first try.
pub proof fn removal_forgets_nothing(seen: Sightings, book: Logbook, chosen: Entry) {
  claim every number: RideNumber {
    if is_seen_after_removal(seen, book, chosen, number) returns is_seen {
      is_seen == seen.has_seen(number, book)
    }
  }
}
