// The rides that someone has finished. One ride has few edges, so a lean only shows over several.
import format
import json { Json }
import ./comparison
import ./door_time { DoorTime }
import ./errors { Errors }
import ./figures { Figures, edges_of_a_kind }
import ./game { Game }
import ./hands { Shows }
import ./ride { RideNumber }
import ./score
import ./view { EdgeKind }

// The figures are saved as fields of the entry itself. `doors` and `errors` are each none in an
// entry from before they were kept.
pub data Entry {
  ride: RideNumber,
  figures: format.Flat<Figures>,
  doors: DoorTime?,
  errors: Errors? = none,
}

pub Entry is Json

pub fn entry_for(played: Game) -> Entry {
  require played.phase == :finished
  claim result.ride == played.ride.number and result.doors == played.doors
  claim result.errors == errors.made_in(played)
  claim figures.are_true_of(result.figures.value, score.recalls(played))

  Entry {
    ride: played.ride.number,
    figures: format.Flat(Figures(score.recalls(played))),
    doors: played.doors,
    errors: errors.made_in(played),
  }
}

// An entry keeps only totals, and `figures.means` takes each to be of eight edges. That's how many
// there are, so the logbook gives a ride the same averages as its chart did.
pub proof fn agrees_with_the_chart(played: Game, kind: EdgeKind) {
  require played.phase == :finished

  claim if comparison.group(score.recalls(played), kind) returns edges {
    edges.edges.size == edges_of_a_kind
      and if figures.means([entry_for(played).figures.value]) returns both {
        edges.mean_overshoot() == if kind == :cutting { both.0 } else { both.1 }
      }
  }
}

// The mean overshoots of the rides that were played at one time.
pub data Average { doors: DoorTime?, rides: Int, cutting: Int, clear: Int }

const listed_times: List<DoorTime?> = [DoorTime.glance, DoorTime.usual, DoorTime.long, none]

spec fn comes_before(earlier: DoorTime?, later: DoorTime?) -> Bool {
  first = earlier else return false
  second = later else return true
  first.time < second.time
}

// What `figures_at` has to give. It's written out again so that the claims share nothing with the
// code.
spec fn rides_at(entries: [Entry], doors: DoorTime?) -> [Figures] {
  entries.filter(entry => entry.doors == doors).map(entry => entry.figures.value)
}

fn figures_at(entries: [Entry], doors: DoorTime?) -> List<Figures> {
  entries.filter(entry => entry.doors == doors).map(entry => entry.figures.value)
}

pub fn averages(entries: [Entry]) -> List<Average> {
  // Each is of all the rides at its time, and of no others.
  claim every average in result {
    alike = rides_at(entries, average.doors)
    average.rides == alike.size > 0
      and score.is_rounded(average.cutting, alike.sum(ride => ride.cutting), 8 * alike.size)
      and score.is_rounded(average.clear, alike.sum(ride => ride.clear), 8 * alike.size)
  }

  claim every entry in entries {
    any average in result { average.doors == entry.doors }
  }

  claim every i in 1..result.size { comes_before(result[i - 1].doors, result[i].doors) }

  var found = List<Average>()
  for at, doors in listed_times {
    invariant every entry in entries {
      not listed_times[..at].has(entry.doors)
        or any average in found { average.doors == entry.doors }
    }

    alike = figures_at(entries, doors)
    if alike.is_empty() { continue }
    (cutting, clear) = figures.means(alike)
    found.push(Average { doors, rides: alike.size, cutting, clear })
  }

  found
}

// The shows of hands that go with one time's average.
pub fn shows_at(entries: [Entry], doors: DoorTime?) -> Shows {
  // They count all the rides at that time, and no others.
  spec alike = rides_at(entries, doors)
  claim result.lean.above == alike.count(ride => ride.cutting + ride.clear > 0)
  claim result.lean.below == alike.count(ride => ride.cutting + ride.clear < 0)
  claim result.lean.tied == alike.count(ride => ride.cutting + ride.clear == 0)
  claim result.cut.above == alike.count(ride => ride.cutting > ride.clear)
  claim result.cut.below == alike.count(ride => ride.cutting < ride.clear)
  claim result.cut.tied == alike.count(ride => ride.cutting == ride.clear)

  hands.shows(figures_at(entries, doors))
}

pub data Logbook { entries: List<Entry> = [] }
pub Logbook is Json

pub fn Logbook.has(self, number: RideNumber) -> Bool { @entries.any(entry => entry.ride == number) }

// Only the try that first showed a ride counts, since a later one has seen its kitchens before.
pub fn Logbook.record(edit self, played: Game) -> Bool {
  require played.phase == :finished

  spec is_new = every earlier in old @entries { earlier.ride != played.ride.number }
  claim result == (played.attempt == :first and is_new)
  claim @entries == if result { old @entries + [entry_for(played)] } else { old @entries }

  if played.attempt != :first or @has(played.ride.number) { return false }
  @entries.push(entry_for(played))
  true
}

// Returns whether the entry was there. It goes by the whole entry, since another tab may have moved
// it, or cleared the logbook and logged the same ride again.
pub fn Logbook.remove(edit self, chosen: Entry) -> Bool {
  spec earlier = old @entries
  claim result == earlier.has(chosen)
  claim if result {
    any at in 0..earlier.size {
      earlier[at] == chosen and @entries == earlier[..at] + earlier[at + 1..]
    }
  } else {
    identical(self, old self)
  }

  // No other ride is ever lost.
  claim every entry in earlier { entry.ride == chosen.ride or @entries.has(entry) }

  at = @entries.find(chosen) else return false
  @entries.remove(at)
  true
}
