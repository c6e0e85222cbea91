// The logbook that this browser keeps. A ride that's in it counts as seen, so what was seen is
// asked about and changed from here.
import storage
import ./rules/game { Game }
import ./rules/logbook { Entry, Logbook }
import ./rules/ride { RideNumber }
import ./seen

live saved = storage.slot("logbook", Logbook {})
pub live entries = @saved.value.entries

// Whether the ride that was just finished was kept out of the logbook.
pub var is_kept_out = false

pub fn has_seen(number: RideNumber) -> Bool { seen.has(number, @saved.value) }

// Notes a ride as seen, and returns whether this is the first sight of it.
pub fn see(number: RideNumber) -> Bool {
  // A tab that was frozen hasn't heard what the others saved.
  @saved.read_again()
  seen.add(number, @saved.value)
}

pub fn record(played: Game) { @is_kept_out = not @saved.change(it => it.record(played)) }

// The ride has to stay seen, and an old entry may be the only record of that. It's noted second,
// since the removal makes room for it.
pub fn remove(entry: Entry) {
  if @saved.change(it => it.remove(entry)) { _ = seen.add(entry.ride, @saved.value) }
}

pub fn clear() {
  @saved.set(Logbook {})
  seen.forget_all()
  @is_kept_out = false
}
