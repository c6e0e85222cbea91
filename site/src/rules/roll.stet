// Sorts a class's pasted lines into the people who count, and the lines that are left out.
import ./person { Person }
import ./result_line { Signed }
import ./ride { Ride, RideNumber }

pub const most_lines = 500

// README.md gives these in the same order, and a line gets the first that fits.
pub type Reason = not_in_form | impossible | clashing | repeats(first_line: Int)

// `number` is the line's place in the box, where blank lines are numbered too.
pub data LeftOut { key number: Int, line: Text, reason: Reason }

pub type Roll { pub readonly people: List<Person>, pub readonly left_out: List<LeftOut> }
  claim has_nobody_twice(@people)
  claim has_no_result_twice(@people)

pub fn Roll.empty() -> Roll { Roll { people: [], left_out: [] } }

// A name counts at most once for a ride.
spec fn has_nobody_twice(people: [Person]) -> Bool {
  every later in 0..people.size {
    every earlier in 0..later {
      people[earlier].result.ride != people[later].result.ride
        or people[earlier].name_key != people[later].name_key
    }
  }
}

// One result counts once, under however many names.
spec fn has_no_result_twice(people: [Person]) -> Bool {
  every later in 0..people.size {
    every earlier in 0..later { people[earlier].result != people[later].result }
  }
}

// Making a ride is too slow to do again at each key that's pressed in the box, so they're kept.
pub type KnownRides { by_number: Map<RideNumber, Ride> }
  claim every number, ride in @by_number { ride.number == number }

pub fn KnownRides.new() -> KnownRides { KnownRides { by_number: Map() } }

fn KnownRides.score(edit self, signed: Signed) -> Person? {
  number = signed.result.ride
  if not @by_number.has(number) { @by_number[number] = Ride(number) }
  person.scored(signed, @by_number[number])
}

// This is none if there are too many different lines.
pub fn read_box(box: Str, edit rides: KnownRides) -> Roll? {
  lines = box.lines().map(line => result_line.tidied(line))
  different = first_copies(lines)
  if different.size > most_lines { return none }

  (scored, unscored) = score_each(different, edit rides)
  (people, uncounted) = settle(scored)
  Roll { people, left_out: with_copies(unscored + uncounted, lines) }
}

// Each different line is judged once, at the place where it first comes in the box.
data Line { number: Int, text: Text }

fn first_copies(lines: [Text]) -> List<Line> {
  var met = Set<Text>(), firsts = List<Line>()
  for i, text in lines {
    if text.is_empty() or met.has(text) { continue }
    met.add(text)
    firsts.push(Line { number: i + 1, text })
  }

  firsts
}

data Scored { line: Line, person: Person }
data Refused { line: Line, reason: Reason }

// The first two reasons, which a line earns by itself.
fn score_each(lines: [Line], edit rides: KnownRides) -> (List<Scored>, List<Refused>) {
  var scored = List<Scored>(), refused = List<Refused>()
  for line in lines {
    match result_line.parse(line.text) {
      :not_in_form => refused.push(Refused { line, reason: :not_in_form })
      :too_far => refused.push(Refused { line, reason: :impossible })
      :signed(signed) => match rides.score(signed) {
        some(person) => scored.push(Scored { line, person })
        none => refused.push(Refused { line, reason: :impossible })
      }
    }
  }

  (scored, refused)
}

fn is_same_person(a: Person, b: Person) -> Bool {
  a.result.ride == b.result.ride and a.name_key == b.name_key
}

fn clashes(one: Person, all: [Scored]) -> Bool {
  claim result == any other in all {
    other.person.result.ride == one.result.ride
      and other.person.name_key == one.name_key
      and (other.person.result.doors != one.result.doors
        or other.person.result.errors != one.result.errors)
  }

  all.any(other => is_same_person(other.person, one) and other.person.result != one.result)
}

spec fn has_result_of(people: [Person], one: Person) -> Bool {
  any other in people { other.result == one.result }
}

spec fn has_person(lines: [Scored], one: Person) -> Bool {
  any line in lines { line.person == one }
}

spec fn is_preceded(one: Scored, earlier: [Scored], all: [Scored]) -> Bool {
  any other in earlier {
    other.person.result == one.person.result and not clashes(other.person, all)
  }
}

// The last two reasons, which depend on the other lines. `all` is in the box's order.
fn settle(all: [Scored]) -> (List<Person>, List<Refused>) {
  spec people = result.0
  claim has_nobody_twice(people) and has_no_result_twice(people)
  claim every one in people { has_person(all, one) and not clashes(one, all) }

  // No result is dropped but for a clash.
  claim every one in all {
    clashes(one.person, all) or has_result_of(people, one.person)
  }

  // It counts under the name that came first.
  claim every at, one in all {
    people.has(one.person) or clashes(one.person, all) or is_preceded(one, all[..at], all)
  }

  var counted = List<Scored>(), refused = List<Refused>()
  for done, one in all {
    invariant every kept in counted { all[..done].has(kept) and not clashes(kept.person, all) }
    invariant every at, other in all[..done] {
      counted.has(other) or clashes(other.person, all) or is_preceded(other, all[..at], all)
    }

    if clashes(one.person, all) {
      refused.push(Refused { line: one.line, reason: :clashing })
    } else if counted.first_where(it => it.person.result == one.person.result) is some(first) {
      // Another spelling of the first name is the same person, so there's nothing to list.
      if one.person.name_key != first.person.name_key {
        refused.push(Refused { line: one.line, reason: :repeats(first.line.number) })
      }
    } else {
      counted.push(one)
    }
  }

  (counted.map(one => one.person), refused)
}

// Lists with the same people count the same results, in any order and with any repeats.
pub proof fn order_and_repeats_dont_matter(pasted: [Scored], again: [Scored]) {
  require every one in pasted { has_person(again, one.person) }
  require every one in again { has_person(pasted, one.person) }
  claim every one in settle(pasted).0 { has_result_of(settle(again).0, one) }
}

// Lists every copy of each refused line, in the box's order.
fn with_copies(refused: [Refused], lines: [Text]) -> List<LeftOut> {
  reasons = Map.of(refused, one => (one.line.text, one.reason))
  var left_out = List<LeftOut>()
  for i, line in lines {
    if reasons.get(line) is some(reason) { left_out.push(LeftOut { number: i + 1, line, reason }) }
  }

  left_out
}
