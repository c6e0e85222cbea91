// Pools the people who took one ride at one time.
import ./door_time { DoorTime }
import ./figures { Figures, edges_of_a_kind }
import ./hands { Shows }
import ./person { Person }
import ./ride { RideNumber }
import ./score

pub type Pool {
  pub readonly ride: RideNumber,
  pub readonly doors: DoorTime,
  pub readonly people: List<Person>,
}
  claim not @people.is_empty()
  // Nothing pooled mixes times, or rides.
  claim every one in @people { one.result.ride == @ride and one.result.doors == @doors }

spec fn comes_before(a: Pool, b: Pool) -> Bool {
  a.ride < b.ride or (a.ride == b.ride and a.doors.time < b.doors.time)
}

pub fn pools(people: [Person]) -> List<Pool> {
  claim every pool in result {
    pool.people
      == people.filter(one => one.result.ride == pool.ride and one.result.doors == pool.doors)
  }

  claim every one in people {
    any pool in result {
      pool.ride == one.result.ride and pool.doors == one.result.doors
    }
  }

  claim every i in 1..result.size { comes_before(result[i - 1], result[i]) }

  var found = List<Pool>()
  in_order = people.sorted_by(one => (one.result.ride, one.result.doors.time))
  for at, next in in_order {
    invariant every one in in_order[..at] {
      any pool in found {
        pool.ride == one.result.ride and pool.doors == one.result.doors
      }
    }

    invariant if found.last() is some(last) {
      at > 0
        and last.ride == in_order[at - 1].result.ride
        and last.doors == in_order[at - 1].result.doors
    }

    (ride, doors) = (next.result.ride, next.result.doors)
    if found.last() is some(last) and last.ride == ride and last.doors == doors { continue }
    alike = people.filter(one => one.result.ride == ride and one.result.doors == doors)
    found.push(Pool { ride, doors, people: alike })
  }

  found
}

pub fn Pool.shows(self) -> Shows { hands.shows(@people.map(one => one.figures)) }

// A person's average is her total over this many edges.
pub table Measure | title: Str            | edges: Int {
  all_edges       | "All edges"           | 2 * edges_of_a_kind
  cutting         | "Cutting edges"       | edges_of_a_kind
  clear           | "Clear edges"         | edges_of_a_kind
  difference      | "Cutting minus clear" | edges_of_a_kind
}

pub fn Measure.total(self, ride: Figures) -> Int {
  match self {
    :all_edges => ride.cutting + ride.clear
    :cutting => ride.cutting
    :clear => ride.clear
    :difference => ride.cutting - ride.clear
  }
}

pub fn Pool.totals(self, measure: Measure) -> List<Int> {
  @people.map(one => measure.total(one.figures))
}

pub fn Pool.middle(self, measure: Measure) -> Int { median(@totals(measure), measure.edges) }

// Whether `total` would be at this position if they were put in order. It only counts, so it
// doesn't depend on the order that they're in.
spec fn has_rank(total: Int, rank: Int, totals: [Int]) -> Bool {
  totals.count(other => other < total) <= rank < totals.count(other => other <= total)
}

// The median of the averages, which are only rounded once that's been found.
fn median(totals: [Int], edges: Int) -> Int {
  require not totals.is_empty() and edges > 0
  claim any low in totals {
    any high in totals {
      has_rank(low, (totals.size - 1) / 2, totals)
        and has_rank(high, totals.size / 2, totals)
        and score.is_rounded(result, low + high, 2 * edges)
    }
  }

  in_order = totals.sorted()
  (low, high) = (in_order[(totals.size - 1) / 2], in_order[totals.size / 2])
  proof sorting_ranks(totals, in_order, (totals.size - 1) / 2)
  proof sorting_ranks(totals, in_order, totals.size / 2)
  score.divide_rounded(low + high, 2 * edges)
}

proof fn sorting_ranks(totals: [Int], in_order: [Int], rank: Int) {
  require is_permutation(in_order, totals) and 0 <= rank < in_order.size
  require every later in 0..in_order.size {
    every earlier in 0..later { in_order[earlier] <= in_order[later] }
  }

  claim totals.has(in_order[rank]) and has_rank(in_order[rank], rank, totals)
}
