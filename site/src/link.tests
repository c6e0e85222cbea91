// A link gives the ride that it names, or says that it can't, and picks the doors' time.
import test_tabs { css, open_blank_tab, open_tab, wait }
import ./helpers {
  expect_things, follow_link, glimpse_next, hand_in, keep_every_frame, lobby_warning, logged,
  tenths_open, things_drawn, time_picked,
}
import ./rules/ride { Ride }

with test_tabs

const notice =
  "This link names no ride, so these kitchens are picked at random. Please check the link."

test "the lobby says when a link names no ride" {
  expect open_tab("/?ride={each("1234567", "1234.", "0", "abc", "")}").is_visible(notice)
}

test "the lobby says nothing of a good link, or of one that asks for no ride" {
  expect not open_tab(each("/?ride=1", "/?ride=999999", "/?doors=4", "/")).is_visible(notice)
}

test "a link with no such ride still gets a ride" {
  tab = open_tab("/?ride={each("0", "1000000", "soup", "")}")
  tab.click("Bell")
  glimpse_next(tab)
  expect tab.is_visible("1 of 4 seen")
}

test "a bad link's ride plays and is logged as usual, and the next lobby says nothing of it" {
  set_time_limit(120s)
  tab = open_blank_tab()
  follow_link(tab, "/?ride=1234.")
  expect tab.is_visible(notice)
  expect tab.attribute("Start the ride", "aria-describedby") == "link-warning"
  glimpse_next(tab)
  expect not tab.is_visible(notice)
  for _ in 0..4 { glimpse_next(tab) }
  keep_every_frame(tab)
  [entry] = logged(tab) else panic("it wasn't logged once")
  expect entry.ride != 1234
  tab.click("Ride again, with new kitchens")
  expect tab.is_visible("Start the ride") and not tab.is_visible(notice)
}

test "a bad link's reveal copies a good one, to the ride that was played" {
  set_time_limit(120s)
  tab = open_blank_tab()
  follow_link(tab, "/?ride=abc&doors=4")
  for _ in 0..4 {
    tab.click(css(".call"))
    wait(7s)
  }

  tab.click("Revisit the kitchens")
  wait(1s)
  keep_every_frame(tab)
  [entry] = logged(tab) else panic("it wasn't logged once")
  expect (hand_in(tab, "Ann") else "").starts_with("{entry.ride},4,")
  tab.click("Copy this ride for a friend")
  expect tab.copied() == "https://page.test/?ride={entry.ride}&doors=4"
  tab.visit("/?ride={entry.ride}&doors=4")
  expect tab.is_visible(lobby_warning) and not tab.is_visible(notice)
}

table Piece   | in_link: Str | digits: Str? {
  zero        | "0"          | "0"
  seven       | "7"          | "7"
  nines       | "999"        | "999"
  escaped_one | "%31"        | "1"
  plus        | "%2B"        | none
  minus       | "-"          | none
  space       | "%20"        | none
  period      | "."          | none
  letter      | "e"          | none
  question    | "?"          | none
  percent     | "%"          | none
  not_utf8    | "%FF"        | none
}

type Pieces = List<Piece> where it.size <= 4

// Links with a plus sign or zeros in front have always worked.
fn ride_named(pieces: [Piece]) -> Int? {
  var digits = "0"
  for i, piece in pieces {
    if i > 0 or piece != :plus { digits.add(try piece.digits) }
  }

  number = try digits.to_int()
  if 1 <= number <= 999_999 { number } else { none }
}

test "any link gives the ride that it names, or says that it can't" (pieces: Pieces) {
  set_time_limit(120s)
  tab = open_blank_tab()
  follow_link(tab, "/?ride={pieces.map(piece => piece.in_link).join("")}&doors=1")
  expect tab.is_visible(notice) == (ride_named(pieces) is none)
  if ride_named(pieces) is some(number) {
    glimpse_next(tab)
    expect tab.stored(:local, "seen") == "\{\"rides\":[{number}]}"
  }
}

test "a link picks the doors' time, with or without a ride" {
  (doors, title) = each(("1", "1 second"), ("2", "2 seconds"), ("4", "4 seconds"))
  expect time_picked(open_tab("/?{each("", "ride=7&", "ride=soup&")}doors={doors}")) == [title]
}

test "any other time in a link, or none, gives 2 seconds" {
  doors = each("", "&doors=3", "&doors=long", "&doors=", "&doors=04", "&doors=%2B4", "&doors=4s")
  expect time_picked(open_tab("/?ride=7{doors}")) == ["2 seconds"]
}

test "a link's time doesn't change its kitchens" {
  tab = open_blank_tab()
  follow_link(tab, "/?ride=7{each("", "&doors=3", "&doors=long", "&doors=4")}")
  for stop in Ride(7).stops {
    tab.click(css(".call"))
    wait(3s)
    expect_things(things_drawn(tab, ".doorway"), stop)
    wait(5s)
  }
}

test "a time that's chosen over a link's holds on each floor, in the reveal and in the copied link" {
  set_time_limit(120s)
  tab = open_blank_tab()
  follow_link(tab, "/?ride=7&doors=4")
  tab.click("1 second")
  for _ in 0..4 {
    tab.click(css(".call"))
    expect 10 <= tenths_open(tab) <= 13
  }

  tab.click("Revisit the kitchens")
  wait(1s)
  keep_every_frame(tab)
  expect tab.is_visible("The doors were open for 1 second on each floor.")
  tab.click("Copy this ride for a friend")
  expect (tab.copied() else "").ends_with("/?ride=7&doors=1")
  tab.click("Ride again, with new kitchens")
  expect time_picked(tab) == ["1 second"]
}
