// The rides that someone has finished. One ride has few edges, so a lean only shows over several.
import json { Json }
import ./comparison
import ./door_time { DoorTime }
import ./errors { Errors }
import ./game { Game }
import ./hands { Shows, Totals }
import ./ride { RideNumber }
import ./score
import ./view { EdgeKind }

const edges_of_a_kind = 8

// These are wider than any ride can give. They keep a damaged logbook from being read.
type Area = Int where 0 <= it <= 1_000_000
type ShownArea = Int where 1 <= it <= 1_000_000
type Total = Int where -10_000 <= it <= 10_000

// `cutting` and `clear` are the overshoots of that kind of edge, added up. `doors` and `errors` are
// each none in an entry from before they were kept.
pub data Entry {
  ride: RideNumber,
  shown: ShownArea,
  imagined: Area,
  lost: Area,
  cutting: Total,
  clear: Total,
  doors: DoorTime?,
  errors: Errors? = none,
}

pub Entry is Json

pub fn entry_for(played: Game) -> Entry {
  require played.phase == :finished

  spec all = score.recalls(played)
  claim result.ride == played.ride.number and result.doors == played.doors
  claim result.errors == errors.made_in(played)
  claim result.shown == all.sum(recall => score.shown_area(recall))
  claim result.imagined == all.sum(recall => score.imagined_area(recall))
  claim result.lost == all.sum(recall => score.lost_area(recall))
  claim result.cutting == all.sum(recall => comparison.error_of_kind(recall, :cutting))
  claim result.clear == all.sum(recall => comparison.error_of_kind(recall, :clear))

  recalls = score.recalls(played)
  areas = score.areas(recalls)
  Entry {
    ride: played.ride.number,
    shown: areas.shown,
    imagined: areas.imagined,
    lost: areas.lost,
    cutting: comparison.group(recalls, :cutting).total(),
    clear: comparison.group(recalls, :clear).total(),
    doors: played.doors,
    errors: errors.made_in(played),
  }
}

// The mean overshoots of the cutting edges and of the clear ones.
pub fn means(entries: [Entry]) -> (Int, Int) {
  require not entries.is_empty()
  claim score.is_rounded(result.0, entries.sum(entry => entry.cutting), 8 * entries.size)
  claim score.is_rounded(result.1, entries.sum(entry => entry.clear), 8 * entries.size)

  count = edges_of_a_kind * entries.size
  (
    score.divide_rounded(entries.sum(entry => entry.cutting), count),
    score.divide_rounded(entries.sum(entry => entry.clear), count),
  )
}

// An entry keeps only totals, and `means` takes each to be of eight edges. That's how many there
// are, so the logbook gives a ride the same averages as its chart did.
pub proof fn agrees_with_the_chart(played: Game, kind: EdgeKind) {
  require played.phase == :finished

  claim if comparison.group(score.recalls(played), kind) returns edges {
    edges.edges.size == edges_of_a_kind
      and if means([entry_for(played)]) returns both {
        edges.mean_overshoot() == if kind == :cutting { both.0 } else { both.1 }
      }
  }
}

// The mean overshoots of the rides that were played at one time.
pub data Average { doors: DoorTime?, rides: Int, cutting: Int, clear: Int }

const listed_times: List<DoorTime?> = [DoorTime.glance, DoorTime.usual, DoorTime.long, none]

spec fn comes_before(earlier: DoorTime?, later: DoorTime?) -> Bool {
  first = earlier else return false
  second = later else return true
  first.time < second.time
}

pub fn averages(entries: [Entry]) -> List<Average> {
  // Each is of all the rides at its time, and of no others.
  claim every average in result {
    alike = entries.filter(entry => entry.doors == average.doors)
    average.rides == alike.size > 0
      and score.is_rounded(average.cutting, alike.sum(entry => entry.cutting), 8 * alike.size)
      and score.is_rounded(average.clear, alike.sum(entry => entry.clear), 8 * alike.size)
  }

  claim every entry in entries {
    any average in result { average.doors == entry.doors }
  }

  claim every i in 1..result.size { comes_before(result[i - 1].doors, result[i].doors) }

  var found = List<Average>()
  for doors in listed_times {
    alike = entries.filter(entry => entry.doors == doors)
    if alike.is_empty() { continue }
    (cutting, clear) = means(alike)
    found.push(Average { doors, rides: alike.size, cutting, clear })
  }

  found
}

// The shows of hands that go with one time's average.
pub fn shows_at(entries: [Entry], doors: DoorTime?) -> Shows {
  // They count all the rides at that time, and no others.
  spec alike = entries.filter(entry => entry.doors == doors)
  claim result.lean.above == alike.count(entry => entry.cutting + entry.clear > 0)
  claim result.lean.below == alike.count(entry => entry.cutting + entry.clear < 0)
  claim result.lean.tied == alike.count(entry => entry.cutting + entry.clear == 0)
  claim result.cut.above == alike.count(entry => entry.cutting > entry.clear)
  claim result.cut.below == alike.count(entry => entry.cutting < entry.clear)
  claim result.cut.tied == alike.count(entry => entry.cutting == entry.clear)

  rides = entries.filter(entry => entry.doors == doors)
  hands.shows(rides.map(entry => Totals { cutting: entry.cutting, clear: entry.clear }))
}

pub data Logbook { entries: List<Entry> = [] }
pub Logbook is Json

pub fn Logbook.has(self, number: RideNumber) -> Bool { @entries.any(entry => entry.ride == number) }

// Only the try that first showed a ride counts, since a later one has seen its kitchens before.
pub fn Logbook.record(edit self, played: Game) -> Bool {
  require played.phase == :finished

  spec is_new = every earlier in old @entries { earlier.ride != played.ride.number }
  claim result == (played.attempt == :first and is_new)
  claim @entries == if result { old @entries + [entry_for(played)] } else { old @entries }

  if played.attempt != :first or @has(played.ride.number) { return false }
  @entries.push(entry_for(played))
  true
}

// Returns whether the entry was there. It goes by the whole entry, since another tab may have moved
// it, or cleared the logbook and logged the same ride again.
pub fn Logbook.remove(edit self, chosen: Entry) -> Bool {
  spec earlier = old @entries
  claim result == earlier.has(chosen)
  claim if result {
    any at in 0..earlier.size {
      earlier[at] == chosen and @entries == earlier[..at] + earlier[at + 1..]
    }
  } else {
    identical(self, old self)
  }

  // No other ride is ever lost.
  claim every entry in earlier { entry.ride == chosen.ride or @entries.has(entry) }

  at = @entries.find(chosen) else return false
  @entries.remove(at)
  true
}
