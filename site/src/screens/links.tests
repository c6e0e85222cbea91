// A link gives the ride that it names, or says that it can't.
import test_tabs { open_blank_tab, open_tab }
import ../helpers { follow_link, glimpse_next, keep_every_frame, logged }

with test_tabs

const notice =
  "This link names no ride, so these kitchens are picked at random. Please check the link."

test "the lobby says when a link names no ride" {
  expect open_tab("/?ride={each("1234567", "1234.", "0", "abc", "")}").is_visible(notice)
}

test "the lobby says nothing of a good link, or of one that asks for no ride" {
  expect not open_tab(each("/?ride=1", "/?ride=999999", "/?doors=4", "/")).is_visible(notice)
}

test "a bad link's ride plays and is logged as usual, and the next lobby says nothing of it" {
  set_time_limit(120s)
  tab = open_blank_tab()
  follow_link(tab, "/?ride=1234.")
  expect tab.is_visible(notice)
  expect tab.attribute("Start the ride", "aria-describedby") == "link-warning"
  glimpse_next(tab)
  expect not tab.is_visible(notice)
  for _ in 0..4 { glimpse_next(tab) }
  keep_every_frame(tab)
  [entry] = logged(tab) else panic("it wasn't logged once")
  expect entry.ride != 1234
  tab.click("Ride again, with new kitchens")
  expect tab.is_visible("Start the ride") and not tab.is_visible(notice)
}

table Piece   | in_link: Str | digits: Str? {
  zero        | "0"          | "0"
  seven       | "7"          | "7"
  nines       | "999"        | "999"
  escaped_one | "%31"        | "1"
  plus        | "%2B"        | none
  minus       | "-"          | none
  space       | "%20"        | none
  period      | "."          | none
  letter      | "e"          | none
  question    | "?"          | none
  percent     | "%"          | none
  not_utf8    | "%FF"        | none
}

type Pieces = List<Piece> where it.size <= 4

// Links with a plus sign or zeros in front have always worked.
fn ride_named(pieces: [Piece]) -> Int? {
  var digits = "0"
  for i, piece in pieces {
    if i > 0 or piece != :plus { digits.add(try piece.digits) }
  }

  number = try digits.to_int()
  if 1 <= number <= 999_999 { number } else { none }
}

test "any link gives the ride that it names, or says that it can't" (pieces: Pieces) {
  set_time_limit(120s)
  tab = open_blank_tab()
  follow_link(tab, "/?ride={pieces.map(piece => piece.in_link).join("")}&doors=1")
  expect tab.is_visible(notice) == (ride_named(pieces) is none)
  if ride_named(pieces) is some(number) {
    glimpse_next(tab)
    expect tab.stored(:local, "seen") == "\{\"rides\":[{number}]}"
  }
}
