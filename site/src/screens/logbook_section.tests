import test_tabs { BrowserTab, css, open_blank_tab }
import ../helpers {
  hands_shown, luck, wide_wins, mixed_errors, old_logbook, open_ride, play_by_keys, sentence,
  play_link_by_mouse,
}
import ../rules/door_time { DoorTime }

with test_tabs

fn tab_with_logbook(saved: Str) -> BrowserTab {
  tab = open_ride(1)
  tab.store(:local, "logbook", saved)
  play_by_keys(tab, 1, mixed_errors)
  tab
}

// This ride's edges add up to 102 and −10 cm, so the sixteen of each kind add up to 78 and −90.
test "the logbook lists the newest ride first, and averages over those with one time" {
  set_time_limit(120s)
  tab = tab_with_logbook(old_logbook.replace("-80", `-80,"doors":"1s"`))
  expect tab.texts(css(".rides tbody td")) == [
    "Ride 2", "1 second", "23%", "9%", "+13 cm", "−1 cm", "Remove", "Ride 1", "1 second", "5%",
    "15%", "−3 cm", "−10 cm", "Remove",
  ]
  expect tab.texts(css(".overall")) == [sentence("2 rides at 1 second", "+5 cm", "−6 cm")]
}

test "a lone ride has a logbook, and a reveal with no entry says how to start one" {
  set_time_limit(120s)
  tab = open_ride(1)
  play_by_keys(tab, 1, mixed_errors)
  expect tab.texts(css(".rides td:first-child")) == ["Ride 1"]
  expect not tab.has_text(css(".logbook"), "Ride again to start a logbook")
  tab.store(:local, "logbook", none)
  expect not tab.is_visible("Your logbook")
  expect tab.has_text(css(".logbook"), "Ride again to start a logbook")
}

test "each time has its own sentence, and an old entry keeps its figures" {
  set_time_limit(5m)
  tab = open_blank_tab()
  tab.store(:local, "logbook", old_logbook)
  for (number, doors, error) in [
    (3, DoorTime.long, 20),
    (1, DoorTime.usual, 10),
    (2, DoorTime.usual, -5),
  ] {
    play_link_by_mouse(tab, number, error, doors: doors)
  }

  expect tab.texts(css(".overall")) == [
    sentence("2 rides at 2 seconds", "+3 cm", "+3 cm"),
    sentence("1 ride at 4 seconds", "+20 cm", "+20 cm"),
    sentence("1 ride whose time was not recorded", "−3 cm", "−10 cm"),
  ]
  expect tab.texts(css(".rides th:nth-child(2)")) == ["Doors"]
  expect tab.texts(css(".rides td:nth-child(2)"))
    == ["2 seconds", "2 seconds", "4 seconds", "not recorded"]
  expect tab.texts(css(".rides tbody td"))[21..]
    == ["Ride 1", "not recorded", "5%", "15%", "−3 cm", "−10 cm", "Remove"]
  tab.visit("/?ride=77")
  expect tab.is_visible(css("#seen-warning"))
}

test "five rides that are too wide could be luck, and a sixth wins, apart from an old entry" {
  set_time_limit(5m)
  tab = open_blank_tab()
  tab.store(:local, "logbook", old_logbook)
  old_hands: List<Text> = ["0 1 0 {luck}", "1 0 0 {luck}"]
  for number in 1..=6 {
    play_link_by_mouse(tab, number, 10)
    verdict = if number < 6 { luck } else { wide_wins }
    expect hands_shown(tab, ".rides")
      == ["{number} 0 0 {verdict}", "0 0 {number} {luck}"] + old_hands
  }
}

test "old entries can show a lean to too tight, and to the clear edges" {
  set_time_limit(120s)
  entries = List.filled_by(6, i => {
    `{"ride":RIDE,"shown":9,"imagined":0,"lost":1,"cutting":-2,"clear":1}`.replace(
      "RIDE",
      "{i + 2}",
    )
  })

  tab = tab_with_logbook(`{"entries":[` + entries.join(",") + "]}")
  expect tab.texts(css(".rides .counts li"))[6..] == [
    "0 too wide", "6 too tight", "0 neither", "0 at cutting edges", "6 at clear edges",
    "0 the same",
  ]
  expect tab.texts(css(".rides .verdict")) == [
    luck,
    luck,
    "Too tight wins, by more than luck would explain.",
    "The clear edges win, by more than luck would explain.",
  ]
}

test "the Doors column doesn't cut its words short" {
  set_time_limit(120s)
  tab = tab_with_logbook(old_logbook)
  for width in [1280, 768, 660, 320] {
    tab.resize(width, 900)
    expect not tab.overflows_horizontally(css(".rides td", text: "not recorded"))
    expect not tab.overflows_horizontally(css("html"))
  }
}

test "a second try at a ride isn't logged, even if both were under way at once" {
  set_time_limit(120s)
  (first, second) = (open_ride(1), open_ride(1))
  play_by_keys(first, 1, mixed_errors)
  saved = first.stored(:local, "logbook")
  expect saved is not none and not first.has_text(css(".logbook"), "seen this ride before")
  play_by_keys(second, 1, mixed_errors.reversed())
  expect second.has_text(css(".logbook"), "seen this ride before")
  expect second.stored(:local, "logbook") == saved
}

test "the logbook is only cleared once that's confirmed" {
  set_time_limit(120s)
  tab = tab_with_logbook(old_logbook)
  tab.click("Clear the logbook")
  tab.click("Keep it")
  expect tab.is_visible("Your logbook")
  tab.click("Clear the logbook")
  tab.click("Clear it")
  expect not tab.is_visible("Your logbook") and tab.stored(:local, "logbook") == `{"entries":[]}`
}

test "the focus stays where the logbook was, once it's cleared" {
  set_time_limit(120s)
  tab = tab_with_logbook(old_logbook)
  tab.press_in("Clear the logbook", "enter")
  tab.press_in("Clear it", "enter")
  expect not tab.is_visible("Your logbook") and tab.is_focused(css(".logbook"))
}

test "a damaged logbook doesn't spoil the reveal" {
  tab = tab_with_logbook(each("[1,", old_logbook.replace("80000", "0")))
  expect tab.has_text(css("h1"), "added 23%")
  expect tab.texts(css(".overall")) == [sentence("1 ride at 1 second", "+13 cm", "−1 cm")]
}

test "a full disk doesn't spoil the reveal" {
  tab = open_ride(1)
  tab.set_storage_full(true)
  play_by_keys(tab, 1, mixed_errors)
  expect tab.has_text(css("h1"), "added 23%")
}
