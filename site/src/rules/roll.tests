import random
import ./hands { Shows }
import ./helpers { line_for, nth_line, roll_from }
import ./pool { Measure }

fn roll_of(lines: [Text]) -> Roll {
  roll_from(lines.join("\n")) else panic("it's over the limit")
}

fn names(found: Roll) -> List<Text> { found.people.map(one => "{one.name}") }

fn reasons_in(found: Roll) -> List<(Int, Reason)> {
  found.left_out.map(out => (out.number, out.reason))
}

expect line_for("Ann", 12, 4) == "1,2,4,12,4,12,4,4,12,12,12,12,4,4,12,4,12,4,Ann"

test "blank lines are numbered and ignored, however lines end" {
  found = roll_from(["", " \u{a0}\t", "oops", line_for("Ann", 1, 1), ""].join(each("\n", "\r\n")))
  expect found.map(it => (names(it), reasons_in(it))) == some((["Ann"], [(3, :not_in_form)]))
}

test "capitals are ignored in any alphabet, and accents aren't" {
  (one, other) = each(("Zoë", "ZOË"), ("Zoë", "zoe\u{308}"), ("Οδυσσέας", "ΟΔΥΣΣΈΑΣ"))
  expect names(roll_of([line_for(one, 1, 1), line_for(other, 1, 1)])) == [one]
  expect names(roll_of([line_for(one, 1, 1), line_for(other, 1, 2)])) == []
  expect names(roll_of([line_for("Zoë", 1, 1), line_for("Zoe", 1, 2)])) == ["Zoë", "Zoe"]
}

test "lines clash over any error, even if their totals agree" {
  ann = line_for("Ann", 0, 0)
  swapped = ann.replace("1,2,0,0,0,", "1,2,1,0,-1,")
  expect reasons_in(roll_of([ann, ann, swapped]))
    == [(1, :clashing), (2, :clashing), (3, :clashing)]
}

test "each repeat under another name gives the first line with its result that didn't clash" {
  (bob, ann, cy) = (line_for("Bob", 1, 1), line_for("Ann", 1, 1), line_for("Cy", 1, 1))
  found = roll_of([bob, "", ann, cy, line_for("Bob", 2, 2), ann, cy])
  expect names(found) == ["Ann"]
  expect reasons_in(found) == [(1, :clashing), (4, :repeats(3)), (5, :clashing), (7, :repeats(3))]
}

test "results with the same totals, but other errors, both count" {
  expect names(roll_of([nth_line(0, 1, 1), nth_line(1, 1, 1)])) == ["P0", "P1"]
}

test "the limit counts each different line once, whatever its spaces and whether or not it's good" {
  lines = List.filled_by(499, i => nth_line(i, 1, 1)) + ["oops"]
  found = roll_of(lines + [""] + lines.map(line => " {line.replace(",", " , ")} "))
  expect found.people.size == 499
  expect reasons_in(found) == [(500, :not_in_form), (1001, :not_in_form)]
  expect roll_from((lines + [each("Oops", lines[0].lower_ascii())]).join("\n")) is none
}

type Spelling = ann | loud_ann | bo | cy
type Slip = exact | wide | too_small | outside | far_outside | garbled
type Drawn { name: Spelling, slip: Slip, is_second_ride: Bool, is_long: Bool, is_spaced: Bool }

table error_text(slip: Slip) -> Str {
  :exact       => "0"
  :wide        => "40"
  :too_small   => "-230"
  :outside     => "400"
  :far_outside => "99999999999999999999"
  :garbled     => "x"
}

table name_text(name: Spelling) -> Str {
  :ann      => "Ann"
  :loud_ann => "ANN"
  :bo       => "Bo"
  :cy       => "Cy"
}

fn Drawn.line(self) -> Text {
  ride = if @is_second_ride { 2 } else { 1 }
  seconds = if @is_long { 4 } else { 2 }
  line = "{ride},{seconds},{error_text(@slip)},{"0,".repeat(15)}{name_text(@name)}"
  if @is_spaced { line.replace(",", ", ") } else { line }
}

fn Drawn.who(self) -> (Bool, Text) { (@is_second_ride, name_text(@name).lower_ascii()) }
fn Drawn.what(self) -> (Bool, Bool, Slip) { (@is_second_ride, @is_long, @slip) }

// README.md's first three reasons, in its order.
fn model_reason(one: Drawn, all: [Drawn]) -> Reason? {
  if one.slip == :garbled { return :not_in_form }
  if one.slip is not :exact | :wide { return :impossible }
  rivals = all.filter(other => other.slip is :exact | :wide and other.who() == one.who())
  if rivals.all(other => other.slip == one.slip and other.is_long == one.is_long) { return none }
  :clashing
}

fn results_in(found: Roll) -> List<Text> {
  found.people.map(one => Signed { result: one.result, name: "Anyone" }.line()).sorted()
}

fn figures_in(found: Roll) -> List<(List<Int>, Shows)> {
  pool.pools(found.people)
    .map(one => (Measure.all.map(measure => one.middle(measure)), one.shows()))
}

test "who counts matches a model, in any order and with any repeats" (
  drawn: List<Drawn>,
  seed: u16,
) {
  set_time_limit(120s)
  var expected = List<(Int, Reason)>(), counting = List<Text>()
  for i, one in drawn {
    if model_reason(one, drawn) is some(reason) {
      expected.push((i + 1, reason))
      continue
    }

    first = drawn.find_where(
      other => other.what() == one.what() and model_reason(other, drawn) is none
    ) else panic("it doesn't match itself")
    if first == i { counting.push(Drawn { ..one, is_spaced: false }.line()) }
    if drawn[first].who() != one.who() { expected.push((i + 1, :repeats(first + 1))) }
  }

  var lines = drawn.map(one => one.line())
  found = roll_of(lines)
  expect reasons_in(found) == expected
  expect found.people.map(one => Signed { result: one.result, name: one.name }.line()) == counting

  var rng = random.new(seed)
  lines += lines.filter(_ => rng.below(2) == 0)
  rng.shuffle(edit lines)
  again = roll_of(lines)
  expect results_in(again) == results_in(found) and figures_in(again) == figures_in(found)
}
