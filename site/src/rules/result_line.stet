// The line of text in which a player hands in a ride.
import unicode
import ./door_time { DoorTime }
import ./errors { Error, Errors }
import ./ride { RideNumber }

pub const longest_name = 30

// Characters are counted as a reader would, so an accent or an emoji doesn't use up several.
pub type Name = Text where 1 <= unicode.grapheme_count(it) <= longest_name

pub fn name_from(typed: Str) -> Name? { Name.of(unicode.trim(typed)) }

pub data Result { ride: RideNumber, doors: DoorTime, errors: Errors }

pub data Signed { result: Result, name: Name }

pub fn Signed.line(self) -> Text {
  sixteen = @result.errors.map(error => "{error}").join(",")
  "{@result.ride},{@result.doors.in_link},{sixteen},{@name}"
}

// The ride, the seconds and the sixteen errors. All that follows is the name, with its commas.
const fields_before_name = 18

fn fields_of(line: Str) -> List<Str> {
  var fields = List<Str>(), rest = line
  while fields.size < fields_before_name {
    (field, some(after)) = rest.cut(',') else break
    fields.push(unicode.trim(field))
    rest = after
  }

  fields.push(unicode.trim(rest))
  fields
}

// The line without the spaces around its fields.
pub fn tidied(line: Str) -> Text { fields_of(line).join(",") }

// A line that's `too_far` is in the form, but has an error that's larger than the room.
pub type Reading = signed(Signed) | too_far | not_in_form

pub fn parse(line: Str) -> Reading {
  fields = fields_of(line)
  if fields.size <= fields_before_name { return :not_in_form }
  number = ride_number(fields[0]) else return :not_in_form
  doors = DoorTime.all.first_where(time => time.in_link == fields[1]) else return :not_in_form
  name = name_from(fields[fields_before_name]) else return :not_in_form
  sixteen = fields[2..fields_before_name]
  if not sixteen.all(is_whole_number) { return :not_in_form }

  all = Errors.of(sixteen.filter_map(field => Error.of(try field.to_int()))) else return :too_far
  :signed(Signed { result: Result { ride: number, doors, errors: all }, name })
}

fn ride_number(field: Str) -> RideNumber? { RideNumber.of(try field.bytes.parse_digits(10)) }

fn is_whole_number(field: Str) -> Bool {
  digits = field.strip_prefix("-") else field
  not digits.is_empty() and digits.bytes.all(byte => byte.is_digit())
}
