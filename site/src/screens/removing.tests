// Removing one ride from the logbook.
import format
import json
import random
import test_tabs { BrowserTab, css, open_blank_tab, role, wait }
import ../helpers {
  hands_shown, lobby_warning, logged, luck, old_logbook, play_at_three_times, play_link_by_mouse,
  rect_drawn, sentence, things_drawn, wide_wins,
}
import ../rules/figures { Figures }
import ../rules/logbook { Entry, Logbook }
import ../rules/ride { RideNumber }

with test_tabs

fn play_the_three(tab: BrowserTab) {
  for (number, error) in [(11, 10), (12, -20), (13, 4)] {
    play_link_by_mouse(tab, number, error, doors: :usual)
  }
}

fn the_three() -> BrowserTab {
  tab = open_blank_tab()
  play_the_three(tab)
  tab
}

fn remove(tab: BrowserTab, name: Str) {
  tab.click("Remove {name}")
  tab.click("Remove it")
}

// Each row's name and its cutting edges, from the top.
fn rows(tab: BrowserTab) -> List<Text> {
  cells = tab.texts(css(".rides td:nth-child(1), .rides td:nth-child(5)"))
  cells.chunks(2).map(parts => parts.join(" "))
}

fn has_one_sentence(tab: BrowserTab, rides: Str, average: Str) -> Bool {
  tab.texts(css(".overall")) == [sentence("{rides} at 2 seconds", average, average)]
}

test "a removed ride leaves the rows, the sentence and the shows of hands, and stays gone" {
  set_time_limit(5m)
  tab = the_three()
  three = logged(tab)
  expect has_one_sentence(tab, "3 rides", "−2 cm")
  expect hands_shown(tab, ".rides") == ["2 1 0 {luck}", "0 0 3 {luck}"]
  remove(tab, "Ride 2")
  expect rows(tab) == ["Ride 2 +4 cm", "Ride 1 +10 cm"] and logged(tab) == [three[0], three[2]]
  expect has_one_sentence(tab, "2 rides", "+7 cm")
  expect hands_shown(tab, ".rides") == ["2 0 0 {luck}", "0 0 2 {luck}"]
  tab.close()
  next = open_blank_tab()
  play_link_by_mouse(next, 14, 1, doors: :usual)
  expect has_one_sentence(next, "3 rides", "+5 cm")
}

test "the question names the row and its time, and declining it or Escape changes nothing" {
  set_time_limit(5m)
  tab = the_three()
  saved = (tab.stored(:local, "logbook"), tab.stored(:local, "seen"))
  for by_escape in [false, true] {
    tab.click("Remove Ride 2")
    expect tab.texts(css("dialog h2, dialog p")) == [
      "Remove Ride 2, at 2 seconds?",
      "This can’t be undone. Remove a ride because it was spoiled, and never for its result.",
    ]
    if by_escape { tab.press("escape") } else { tab.click("Keep it") }
    expect rows(tab) == ["Ride 3 +4 cm", "Ride 2 −20 cm", "Ride 1 +10 cm"]
    expect (tab.stored(:local, "logbook"), tab.stored(:local, "seen")) == saved
    expect tab.is_focused("Remove Ride 2")
  }
}

test "the chosen row goes from a sorted table, which stays sorted" {
  set_time_limit(5m)
  tab = the_three()
  for _ in 0..2 { tab.click("Cutting edges") }
  expect rows(tab) == ["Ride 1 +10 cm", "Ride 3 +4 cm", "Ride 2 −20 cm"]
  remove(tab, "Ride 2")
  expect rows(tab) == ["Ride 1 +10 cm", "Ride 2 +4 cm"]
  expect tab.texts(css(`.rides th[aria-sort="descending"]`)) == ["Cutting edges"]
}

test "removing the ride that was just finished changes the verdict, and nothing of its reveal" {
  set_time_limit(5m)
  tab = open_blank_tab()
  for number in 11..=16 { play_link_by_mouse(tab, number, 10) }
  expect hands_shown(tab, ".rides")[0] == "6 0 0 {wide_wins}"
  above = css(".reveal > :not(.logbook)")
  (words, things) = (tab.texts(above), things_drawn(tab, "figure"))
  frame = rect_drawn(tab, "figure .answer")
  remove(tab, "Ride 6")
  expect hands_shown(tab, ".rides")[0] == "5 0 0 {luck}"
  expect tab.has_text(css("header .lead"), "Your edges were 10 cm too wide on average")
  expect tab.texts(above) == words and things_drawn(tab, "figure") == things
  expect not things.is_empty() and rect_drawn(tab, "figure .answer") == frame
}

test "a time with no rides left loses its sentence, and the last ride takes the logbook with it" {
  set_time_limit(5m)
  tab = open_blank_tab()
  play_link_by_mouse(tab, 11, 10, doors: :usual)
  expect rows(tab) == ["Ride 1 +10 cm"]
  play_link_by_mouse(tab, 12, -20, doors: :long)
  expect tab.count(css(".overall")) == 2
  tab.click("Remove Ride 2")
  expect tab.is_visible("Remove Ride 2, at 4 seconds?")
  tab.click("Remove it")
  expect has_one_sentence(tab, "1 ride", "+10 cm") and rows(tab) == ["Ride 1 +10 cm"]
  remove(tab, "Ride 1")
  expect tab.has_text(css(".logbook"), "Ride again to start a logbook") and logged(tab) == []
  expect tab.is_focused(css(".logbook"))
}

test "the question says if a time wasn't recorded, and the page says if a removal can't be saved" {
  set_time_limit(120s)
  tab = open_blank_tab()
  tab.store(:local, "logbook", old_logbook)
  play_link_by_mouse(tab, 11, 10)
  saved = logged(tab)
  tab.set_storage_full(true)
  tab.click("Remove Ride 1")
  expect tab.is_visible("Remove Ride 1, whose time was not recorded?")
  tab.click("Remove it")
  expect tab.has_text(role(:alert), "couldn't be saved")
  expect rows(tab) == ["Ride 1 +10 cm"] and logged(tab) == saved
}

// Ride 77 is from before sightings were kept, so only its entry says that it was seen.
test "a removed ride is still seen, so a later try isn't logged or handed in" {
  set_time_limit(120s)
  (name, number, left) = each(("Ride 1", 77, 11), ("Ride 2", 11, 77))
  tab = open_blank_tab()
  tab.store(:local, "logbook", old_logbook)
  play_link_by_mouse(tab, 11, 10)
  remove(tab, name)
  tab.visit("/?ride={number}")
  expect tab.is_visible(lobby_warning)
  play_link_by_mouse(tab, number, 1)
  expect logged(tab).map(entry => entry.ride) == [left]
  expect tab.has_text(css(".offer"), "nothing to hand in")
}

test "a yes after another tab has cleared the logbook leaves the ride forgotten" {
  set_time_limit(120s)
  (first, second) = (open_blank_tab(), open_blank_tab())
  play_link_by_mouse(first, 11, 10)
  first.click("Remove Ride 1")
  play_link_by_mouse(second, 12, -20)
  second.click("Clear the logbook")
  second.click("Clear it")
  first.click("Remove it")
  expect logged(first) == [] and first.is_focused(css(".logbook"))
  first.visit("/?ride=11")
  expect not first.is_visible(lobby_warning)
}

test "a yes removes the ride that was asked about, or nothing, whatever another tab did meanwhile" {
  set_time_limit(5m)
  (removed_there, rows_left, rides, average) = each(
    ("Ride 1", "Ride 2 +1 cm, Ride 1 +4 cm", "2 rides", "+3 cm"),
    ("Ride 2", "Ride 3 +1 cm, Ride 2 +4 cm, Ride 1 +10 cm", "3 rides", "+5 cm"),
  )
  (first, second) = (the_three(), open_blank_tab())
  first.click("Remove Ride 2")
  play_link_by_mouse(second, 14, 1, doors: :usual)
  remove(second, removed_there)
  first.click("Remove it")
  for tab in [first, second] {
    expect rows(tab).join(", ") == rows_left and has_one_sentence(tab, rides, average)
    expect has_focus_in_logbook(tab)
  }
}

fn has_focus_in_logbook(tab: BrowserTab) -> Bool { tab.count(css(".logbook:focus-within")) == 1 }

// Its edges are all as many centimeters too wide as its number.
fn entry_of(ride: RideNumber) -> Entry {
  found = Figures { shown: 9, imagined: 1, lost: 0, cutting: 8 * ride, clear: 8 * ride }
  Entry { ride, figures: format.Flat(found), doors: :usual }
}

fn save(tab: BrowserTab, entries: List<Entry>, is_heard: Bool = true) {
  tab.store(:local, "logbook", json.encode(Logbook { entries }), is_heard: is_heard)
}

test "whatever is saved behind the question, heard or not, a yes takes out just the chosen entry" {
  set_time_limit(5m)
  tab = open_blank_tab()
  play_link_by_mouse(tab, 11, 10)
  tab.click("Cutting edges")
  var rng = random.new(1)
  for _ in 0..24 {
    var drawn = List.filled_by(6, i => entry_of(i + 1))
    rng.shuffle(edit drawn)
    save(tab, drawn[..4])
    at = rng.below(4)
    tab.click("Remove Ride {at + 1}")

    // Rides come and go, and one may be logged again with another result.
    var meanwhile = drawn.filter(_ => rng.below(4) > 0)
    for edit entry in meanwhile {
      if rng.below(4) == 0 {
        entry.figures = format.Flat(Figures { ..entry.figures.value, clear: -1 })
      }
    }

    save(tab, meanwhile, is_heard: rng.below(2) == 0)
    tab.click("Remove it")
    left = meanwhile.filter(entry => entry != drawn[at])
    expect logged(tab) == left and rows(tab).size == left.size and has_focus_in_logbook(tab)
    wait(1s)
  }
}

test "declining leaves the focus in the logbook, though another tab has removed the row" {
  set_time_limit(120s)
  tab = open_blank_tab()
  play_link_by_mouse(tab, 11, 10)
  for left in [1, 0] {
    save(tab, [entry_of(1), entry_of(2)])
    tab.press_in("Remove Ride 2", "enter")
    save(tab, List.filled(left, entry_of(1)))
    tab.press("escape")
    expect logged(tab).size == left and has_focus_in_logbook(tab)
  }
}

test "on a phone, each Remove is in reach, and works by keys alone and by touch" {
  set_time_limit(5m)
  tab = open_blank_tab()
  tab.resize(390, 800)
  play_the_three(tab)
  expect are_buttons_within(tab, 390)
  for _ in 0..30 {
    if not tab.is_focused("Remove Ride 1") { tab.press("tab") }
  }

  tab.press("enter")
  expect tab.is_focused("Keep it")
  tab.press("tab")
  tab.press("enter")
  expect has_one_sentence(tab, "2 rides", "−8 cm") and has_focus_in_logbook(tab)
  tab.tap("Remove Ride 1")
  tab.tap("Remove it")
  expect rows(tab) == ["Ride 1 +4 cm"] and has_focus_in_logbook(tab)
}

fn are_buttons_within(tab: BrowserTab, width: Int) -> Bool {
  not tab.overflows_horizontally(css("html, .rides td:last-child"))
    and tab.bounding_boxes(css(".rides td button"))
      .all(box => { box.x >= 0.0 and box.x + box.width <= F64(width) })
}

test "no window needs a sideways scroll to reach Remove" {
  set_time_limit(120s)
  tab = open_blank_tab()
  play_link_by_mouse(tab, 11, 10)
  for width in [320, 660, 768, 840, 890, 928, 929, 1280] {
    tab.resize(width, 800)
    expect are_buttons_within(tab, width)
  }
}

test "the keys reach the far end of a long logbook, whose rows are only drawn in view" {
  set_time_limit(120s)
  tab = open_blank_tab()
  play_link_by_mouse(tab, 11, 10)
  entries = List.filled_by(60, i => entry_of(i + 1))
  save(tab, entries)
  tab.resize(each(390, 1280), 800)
  tab.focus("Remove Ride 60")
  for _ in 0..58 { tab.press("tab") }
  tab.press("enter")
  tab.press_in("Remove it", "enter")
  expect logged(tab) == entries.filter(entry => entry.ride != 2) and has_focus_in_logbook(tab)
}

test "a removal keeps a ride that there had been no room to save" {
  set_time_limit(120s)
  tab = open_blank_tab()
  save(tab, [entry_of(1), entry_of(2)])
  tab.set_storage_full(true)
  play_link_by_mouse(tab, 11, 10)
  tab.set_storage_full(false)
  remove(tab, "Ride 1")
  expect logged(tab).map(entry => entry.ride) == [2, 11]
}

test "a removal that couldn't be saved is saved along with the next one" {
  set_time_limit(5m)
  tab = open_blank_tab()
  play_at_three_times(tab)
  three = logged(tab)
  tab.set_storage_full(true)
  remove(tab, "Ride 1")
  expect logged(tab) == three
  tab.set_storage_full(false)
  remove(tab, "Ride 1")
  expect logged(tab) == [three[2]]
  for number in [11, 12, 13] {
    tab.visit("/?ride={number}")
    expect tab.is_visible(lobby_warning)
  }
}
