// Puts a ride's numbers into words.
import ./door_time { DoorTime }
import ./score
import ./things { Thing }

pub type Lean = outward | inward | level

pub fn lean_of(overshoot: Int) -> Lean {
  if overshoot > 0 { :outward } else if overshoot < 0 { :inward } else { :level }
}

// Only an exact nothing is called 0%.
pub fn percent(part: Int, whole: Int) -> Text {
  rounded = score.divide_rounded(100 * part, whole)
  if rounded == 0 and part > 0 { "under 1%" } else { "{rounded}%" }
}

table sign_of(lean: Lean) -> Str {
  :outward => "+"
  :inward  => "−"
  :level   => ""
}

pub fn signed_cm(length: Int) -> Text { "{sign_of(lean_of(length))}{length.abs()} cm" }

pub fn miss(overshoot: Int) -> Text {
  match lean_of(overshoot) {
    :outward => "{overshoot} cm too wide"
    :inward => "{-overshoot} cm too tight"
    :level => "exact"
  }
}

// Follows the rides that it describes, as in "2 rides at 1 second".
pub fn at_time(doors: DoorTime?) -> Text {
  if doors is some(time) { "at {time.title}" } else { "whose time was not recorded" }
}

// Counts things by name, as in "jar ×2, clock".
pub fn inventory(things: [Thing]) -> Text {
  var counts = Map<Text, Int>()
  for thing in things { counts.get_or_insert(thing.kind.noun, 0) += 1 }
  counts.map((noun, count) => if count == 1 { noun } else { "{noun} ×{count}" }).join(", ")
}

// Names each thing once, as in "sink, table and stove".
pub fn names(things: [Thing]) -> Text {
  var nouns = List<Text>()
  for thing in things {
    if not nouns.has(thing.kind.noun) { nouns.push(thing.kind.noun) }
  }

  last = nouns.pop() else return ""
  if nouns.is_empty() { last } else { "{nouns.join(", ")} and {last}" }
}
