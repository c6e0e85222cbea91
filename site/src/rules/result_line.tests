const ann = "1,2,32,10,5,-6,-8,0,20,14,12,9,-40,3,25,-4,18,2,Lee, Ann"

test "a line has the ride, the seconds, the errors in order and the name" {
  signed = Signed {
    result: Result {
      ride: 1,
      doors: :usual,
      errors: [32, 10, 5, -6, -8, 0, 20, 14, 12, 9, -40, 3, 25, -4, 18, 2],
    },
    name: "Lee, Ann",
  }

  expect signed.line() == ann and parse(ann) == :signed(signed)
}

test "any line that's written reads back" (
  number: RideNumber,
  doors: DoorTime,
  sixteen: [Error; 16],
  typed: Text,
) {
  name = name_from(each(typed, "{typed},", ",{typed}", "7, {typed}")) else return
  signed = Signed { result: Result { ride: number, doors, errors: sixteen.map(it => it) }, name }
  expect parse(signed.line()) == :signed(signed) and tidied(signed.line()) == signed.line()
}

test "spaces around fields are ignored, and those inside a name are kept" {
  space = each(" ", "\t", "\u{a0}", "\u{3000}")
  spaced =
    "{space}{ann.replace(",", "{space},{space}").replace("Lee{space},{space}", "Lee,")}{space}"
  expect parse(spaced) == parse(ann) and tidied(spaced) == ann
  expect tidied(ann.replace("Lee, Ann", "Lee,Ann")) != ann
}

test "a name has 1 to 30 characters once it's trimmed, however many bytes they take" {
  letter = each("a", "é", "e\u{301}", "李", "😀", "👩‍🔬")
  expect name_from(" {letter}\u{a0}") == letter
  expect name_from(" {letter.repeat(30)} ") == letter.repeat(30)
  expect name_from(letter.repeat(31)) is none
  expect name_from(each("", "  ", "\u{a0}\u{3000}")) is none
}

fn with_field(at: Int, field: Str) -> Text {
  var fields = fields_of(ann)
  fields[at] = field
  fields.join(",")
}

test "a line with any field wrong isn't in the form" {
  (at, field) = each(
    (0, "0"),
    (0, "1000000"),
    (0, "-1"),
    (0, "+1"),
    (0, ""),
    (1, "3"),
    (1, "02"),
    (1, "2s"),
    (2, "+5"),
    (2, "−5"),
    (2, "1.5"),
    (2, "1 0"),
    (2, "-"),
    (17, "--2"),
    (17, ""),
    (18, " "),
    (18, "abcdefghijklmnopqrstuvwxyzabcde"),
  )
  expect parse(with_field(at, field)) == :not_in_form
}

test "a line with too few fields isn't in the form" {
  expect parse(fields_of(ann)[..each(1..=18)].join(",")) == :not_in_form
}

test "an error of any size is in the form, unless another field isn't" {
  huge = each("561", "-561", "9223372036854775807", "-9223372036854775808", "9".repeat(40))
  line = with_field(each(2, 17), huge)
  expect parse(line) == :too_far
  expect parse(line.replace(",-40,", ",x,")) == :not_in_form
  expect parse(line.replace("Lee, Ann", "")) == :not_in_form
}
