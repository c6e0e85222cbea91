// Sorts a class's pasted lines into the people who count, and the lines that are left out.
import ./person { Person }
import ./result_line { Result, Signed }
import ./ride { Ride, RideNumber }

pub const most_lines = 500

pub type Reason = not_in_form | impossible | clashing | repeats(first_line: Int)

// `number` is the line's place in the box, where blank lines are numbered too.
pub data LeftOut { key number: Int, line: Text, reason: Reason }

pub type Roll { pub readonly people: List<Person>, pub readonly left_out: List<LeftOut> }
  claim has_nobody_twice(@people)
  claim has_no_result_twice(@people)

pub fn Roll.empty() -> Roll { Roll { people: [], left_out: [] } }

// A name counts at most once for a ride.
spec fn has_nobody_twice(people: [Person]) -> Bool {
  every later in 0..people.size {
    every earlier in 0..later {
      people[earlier].result.ride != people[later].result.ride
        or people[earlier].name_key != people[later].name_key
    }
  }
}

// One result counts once, under however many names.
spec fn has_no_result_twice(people: [Person]) -> Bool {
  every later in 0..people.size {
    every earlier in 0..later { people[earlier].result != people[later].result }
  }
}

// Making a ride is too slow to do again at each key that's pressed in the box, so they're kept.
pub type KnownRides { by_number: Map<RideNumber, Ride> }
  claim every number, ride in @by_number { ride.number == number }

pub fn KnownRides.new() -> KnownRides { KnownRides { by_number: Map() } }

fn KnownRides.score(edit self, signed: Signed) -> Person? {
  number = signed.result.ride
  if not @by_number.has(number) { @by_number[number] = Ride(number) }
  person.scored(signed, @by_number[number])
}

// This is none if there are too many different lines.
pub fn read_box(box: Str, edit rides: KnownRides) -> Roll? {
  lines = box.lines().map(line => result_line.tidied(line))
  different = Set.of(lines.filter(line => not line.is_empty()))
  if different.size > most_lines { return none }

  var reasons = Map<Text, Reason>(), remaining = Map<Text, Person>()
  for line in different {
    match result_line.parse(line) {
      :not_in_form => reasons[line] = :not_in_form
      :too_far => reasons[line] = :impossible
      :signed(signed) => match rides.score(signed) {
        some(found) => remaining[line] = found
        none => reasons[line] = :impossible
      }
    }
  }

  all = remaining.values()
  for line, one in remaining {
    if clashes(one, all) { reasons[line] = :clashing }
  }

  var left_out = List<LeftOut>(), firsts = Map<Result, (Int, Text)>()
  for i, line in lines {
    number = i + 1
    if reasons.get(line) is some(reason) {
      left_out.push(LeftOut { number, line, reason })
    } else if remaining.get(line) is some(one) {
      (first_line, first_name) = firsts.get_or_insert(one.result, (number, one.name_key))
      if one.name_key != first_name {
        left_out.push(LeftOut { number, line, reason: :repeats(first_line) })
      }
    }
  }

  Roll { people: counted(all), left_out }
}

fn is_same_person(a: Person, b: Person) -> Bool {
  a.result.ride == b.result.ride and a.name_key == b.name_key
}

fn clashes(one: Person, all: [Person]) -> Bool {
  claim result == any other in all {
    other.result.ride == one.result.ride
      and other.name_key == one.name_key
      and (other.result.doors != one.result.doors or other.result.errors != one.result.errors)
  }

  all.any(other => is_same_person(other, one) and other.result != one.result)
}

spec fn has_result_of(people: [Person], one: Person) -> Bool {
  any other in people { other.result == one.result }
}

fn counted(all: [Person]) -> List<Person> {
  claim has_nobody_twice(result) and has_no_result_twice(result)
  claim every one in result { all.has(one) and not clashes(one, all) }

  // No result is dropped but for a clash.
  claim every one in all { clashes(one, all) or has_result_of(result, one) }

  // It counts under the name that came first.
  claim every at, one in all {
    result.has(one)
      or clashes(one, all)
      or any earlier in all[..at] { earlier.result == one.result and not clashes(earlier, all) }
  }

  var people = List<Person>()
  for one in all {
    if not clashes(one, all) and not people.any(other => other.result == one.result) {
      people.push(one)
    }
  }

  people
}

// Lists with the same members count the same results, in any order and with any repeats.
pub proof fn order_and_repeats_dont_matter(pasted: [Person], again: [Person]) {
  require every one in pasted { again.has(one) }
  require every one in again { pasted.has(one) }
  claim every one in counted(pasted) { has_result_of(counted(again), one) }
}
