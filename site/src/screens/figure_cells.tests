// A ride's figures in the logbook's table and in the class's.
import test_tabs { BrowserTab, css, open_blank_tab }
import ../helpers {
  every_edge, hand_in, hands_shown, luck, old_logbook, open_class, open_ride, play_at_three_times,
  play_by_keys,
}
import ../rules/helpers as rules { even_line }

with test_tabs

const exact = [0, 0, 0, 0]

test "the reveal, the logbook and the class page round a ride's figures alike" {
  set_time_limit(120s)
  tab = open_ride(1)
  play_by_keys(tab, 1, [[-4, 4, 0, 0], exact, exact, exact], doors: :usual)
  figures: List<Text> = ["1%", "1%", "+1 cm", "−1 cm"]
  expect tab.texts(css("h1 b, .mean b")) == figures
  expect tab.texts(css(".rides tbody td"))[2..6] == figures
  class = open_class([hand_in(tab, "Ann") else panic("nothing was copied")])
  expect class.texts(css(".pool tbody td"))[1..] == figures
  expect class.texts(css(".middle b")) == ["0 cm", "+1 cm", "−1 cm", "+1 cm"]
}

test "a sliver is under 1% in the logbook, and still puts up a hand" {
  set_time_limit(120s)
  tab = open_ride(1)
  play_by_keys(tab, 1, [[1, 0, 0, 0], exact, exact, exact])
  expect tab.texts(css(".rides tbody td"))[2..6] == ["under 1%", "0%", "0 cm", "0 cm"]
  expect hands_shown(tab, ".rides") == ["1 0 0 {luck}", "0 1 0 {luck}"]
}

// Each row's first cell, and its cell in another column, which are counted from 1.
fn rows(tab: BrowserTab, column: Int) -> List<Text> {
  tab.texts(css("td:first-child, td:nth-child({column})")).chunks(2).map(cells => cells.join(" "))
}

test "a class is sorted by its shares as numbers, and a second press reverses it" {
  set_time_limit(120s)
  tab = open_class([even_line("Ann", 10), even_line("Bo", 2), even_line("Cy", -5)])
  tab.click("Imagined")
  expect rows(tab, 2) == ["Cy 0%", "Bo 5%", "Ann 25%"]
  tab.click("Imagined")
  expect rows(tab, 2) == ["Ann 25%", "Bo 5%", "Cy 0%"]
}

// Each has one edge 1 cm too wide. Ann's is 126 cm long, Bo's 148 and Cy's 120.
test "a class is sorted by its areas, even where their shares read the same" {
  set_time_limit(120s)
  tab = open_class([
    "1,2,1,0,0,0,0,0,0,0,0,0,0,0,0,0,0,0,Ann",
    "1,2,0,0,0,0,0,0,0,0,0,0,0,0,0,1,0,0,Bo",
    "1,2,0,0,0,0,0,0,0,0,1,0,0,0,0,0,0,0,Cy",
  ])
  tab.click("Imagined")
  expect rows(tab, 2) == ["Cy under 1%", "Ann under 1%", "Bo under 1%"]
}

test "the logbook is sorted by its times, and by its shares as numbers" {
  set_time_limit(5m)
  tab = open_blank_tab()
  play_at_three_times(tab)
  tab.click("Doors")
  expect rows(tab, 2) == ["Ride 2 1 second", "Ride 3 2 seconds", "Ride 1 4 seconds"]
  tab.click("Imagined")
  expect rows(tab, 3) == ["Ride 3 0%", "Ride 2 5%", "Ride 1 29%"]
}

test "the logbook is sorted by shares and not by areas, since its rides showed different amounts" {
  set_time_limit(120s)
  tab = open_ride(1)
  larger = `{"ride":78,"shown":160000,"imagined":6400,"lost":16000,"cutting":0,"clear":0}`
  tab.store(:local, "logbook", old_logbook.replace("]", ",{larger}]"))
  play_by_keys(tab, 1, every_edge(0))
  tab.click("Imagined")
  expect rows(tab, 3) == ["Ride 3 0%", "Ride 2 4%", "Ride 1 5%"]
  tab.click("Lost")
  expect rows(tab, 4) == ["Ride 3 0%", "Ride 2 10%", "Ride 1 15%"]
}
