import random
import ./helpers { line_for, roll_from }

fn roll_of(lines: [Text]) -> Roll {
  roll_from(lines.join("\n")) else panic("it's over the limit")
}

fn names(found: Roll) -> List<Text> { found.people.map(one => "{one.name}") }

fn reasons_in(found: Roll) -> List<(Int, Reason)> {
  found.left_out.map(out => (out.number, out.reason))
}

expect line_for("Ann", 12, 4) == "1,2,4,12,4,12,4,4,12,12,12,12,4,4,12,4,12,4,Ann"

test "blank lines are numbered and ignored, however lines end" {
  found = roll_from(["", " \u{a0}\t", "oops", line_for("Ann", 1, 1), ""].join(each("\n", "\r\n")))
  expect found.map(it => (names(it), reasons_in(it))) == some((["Ann"], [(3, :not_in_form)]))
}

test "capitals are ignored in any alphabet, and accents aren't" {
  (one, other) = each(("Zoë", "ZOË"), ("Zoë", "zoe\u{308}"), ("Οδυσσέας", "ΟΔΥΣΣΈΑΣ"))
  expect names(roll_of([line_for(one, 1, 1), line_for(other, 1, 1)])) == [one]
  expect names(roll_of([line_for(one, 1, 1), line_for(other, 1, 2)])) == []
  expect names(roll_of([line_for("Zoë", 1, 1), line_for("Zoe", 1, 2)])) == ["Zoë", "Zoe"]
}

test "lines clash over any error, even if their totals agree" {
  ann = line_for("Ann", 0, 0)
  swapped = ann.replace("1,2,0,0,0,", "1,2,1,0,-1,")
  expect reasons_in(roll_of([ann, ann, swapped]))
    == [(1, :clashing), (2, :clashing), (3, :clashing)]
}

test "the limit counts each different line once, whatever its spaces and whether or not it's good" {
  lines = List.filled_by(499, i => line_for("P{i}", 1, 1)) + ["oops"]
  found = roll_of(lines + [""] + lines.map(line => " {line.replace(",", " , ")} "))
  expect found.people.size == 499
  expect reasons_in(found) == [(500, :not_in_form), (1001, :not_in_form)]
  expect roll_from((lines + [each("Oops", line_for("p0", 1, 1))]).join("\n")) is none
}

type Spelling = ann | loud_ann | bo
type Slip = exact | wide | too_small | outside | far_outside | garbled
type Drawn { name: Spelling, slip: Slip, is_second_ride: Bool, is_long: Bool, is_spaced: Bool }

table error_text(slip: Slip) -> Str {
  :exact       => "0"
  :wide        => "40"
  :too_small   => "-230"
  :outside     => "400"
  :far_outside => "99999999999999999999"
  :garbled     => "x"
}

table name_text(name: Spelling) -> Str {
  :ann      => "Ann"
  :loud_ann => "ANN"
  :bo       => "Bo"
}

fn Drawn.line(self) -> Text {
  ride = if @is_second_ride { 2 } else { 1 }
  seconds = if @is_long { 4 } else { 2 }
  line = "{ride},{seconds},{error_text(@slip)},{"0,".repeat(15)}{name_text(@name)}"
  if @is_spaced { line.replace(",", ", ") } else { line }
}

fn Drawn.who(self) -> (Bool, Bool) { (@is_second_ride, @name == :bo) }

// The ticket's three reasons, in its order.
fn model_reason(one: Drawn, all: [Drawn]) -> Reason? {
  if one.slip == :garbled { return :not_in_form }
  if one.slip is not :exact | :wide { return :impossible }
  rivals = all.filter(other => other.slip is :exact | :wide and other.who() == one.who())
  if rivals.all(other => other.slip == one.slip and other.is_long == one.is_long) { return none }
  :clashing
}

fn results_in(found: Roll) -> List<Text> {
  found.people.map(one => Signed { result: one.result, name: one.name_key }.line()).sorted()
}

test "who counts matches a model, in any order and with any repeats" (
  drawn: List<Drawn>,
  seed: u16,
) {
  set_time_limit(120s)
  var expected = List<(Int, Reason)>(), counting = Set<Text>()
  for i, one in drawn {
    match model_reason(one, drawn) {
      some(reason) => expected.push((i + 1, reason))
      none => counting.add(Drawn { ..one, is_spaced: false }.line().lower_ascii())
    }
  }

  var lines = drawn.map(one => one.line())
  found = roll_of(lines)
  expect reasons_in(found) == expected
  expect results_in(found) == counting.keys().sorted()

  var rng = random.new(seed)
  lines += lines.filter(_ => rng.below(2) == 0)
  rng.shuffle(edit lines)
  expect results_in(roll_of(lines)) == results_in(found)
}
