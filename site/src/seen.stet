// The rides that this browser has seen. They're saved apart from the logbook, so that a glimpse
// never writes to that.
import storage
import ./rules/logbook { Logbook }
import ./rules/ride { RideNumber }
import ./rules/sightings { Sightings }

// This is saved just as the doors open, when a notice that it couldn't be would spoil the glimpse.
live saved = storage.slot("seen", Sightings {}, shows_notice: false)

pub fn has(number: RideNumber, book: Logbook) -> Bool { @saved.value.has_seen(number, book) }

// Returns whether this is the first sight of the ride.
pub fn add(number: RideNumber, book: Logbook) -> Bool { @saved.change(it => it.see(number, book)) }

pub fn forget_all() { @saved.set(Sightings {}) }
