import test_tabs { BrowserTab, css, open_tab }
import ../helpers {
  cutting_wins, hand_in, hands_shown, luck, mixed_errors, open_class, open_ride, paste,
  play_by_keys, wide_wins,
}
import ../rules/helpers as rules { even_line, line_for, nine_lines, nth_line }

with test_tabs

fn titles(tab: BrowserTab) -> List<Text> { tab.texts(css(".pool h2")) }
fn left_out(tab: BrowserTab) -> List<Text> { tab.texts(css(".left-out span")) }
fn tally_shown(tab: BrowserTab) -> Text { tab.texts(css(".tally")).join("") }

fn rows(tab: BrowserTab) -> List<Text> {
  tab.texts(css(".pool tbody td")).chunks(5).map(cells => cells.join(" | "))
}

// Each pool's four middle figures.
fn middles(tab: BrowserTab) -> List<Text> {
  tab.texts(css(".middle b")).chunks(4).map(figures => figures.join(", "))
}

fn clashes(line: Int) -> Text {
  "Line {line} clashes with another line that has the same ride and name."
}

fn repeats(line: Int, first: Int) -> Text { "Line {line} repeats line {first} under another name." }

const middles_of_nine = "+4 cm, +6 cm, +1 cm, +4 cm"
const hands_of_nine: List<Text> = ["8 1 0 {wide_wins}", "7 0 2 {cutting_wins}"]

test "the lobby and the reveal link to the class page, which starts empty" {
  tab = open_ride(1)
  expect tab.attribute("Pool a class’s results", "href") == "?class"
  play_by_keys(tab, 1, mixed_errors)
  expect tab.attribute("Pool a class’s results", "href") == "?class"
  class = open_tab(each("/?class", "/?ride=1&class="))
  expect class.is_visible("How to run a class") and tally_shown(class) == "There are no lines yet."
  expect class.count(css(".pool, .left-out, .scene")) == 0
}

test "a copied result gets the figures that its reveal did" {
  set_time_limit(120s)
  player = open_ride(1)
  play_by_keys(player, 1, mixed_errors, doors: :usual)
  tab = open_class([hand_in(player, " Lee, Ann ") else panic("nothing was copied")])
  expect titles(tab) == ["Ride 1 at 2 seconds: 1 person"]
  expect rows(tab) == ["Lee, Ann | 23% | 9% | +13 cm | −1 cm"]
  expect player.texts(css("h1 b, .mean b")) == ["23%", "9%", "+13 cm", "−1 cm"]
  expect hands_shown(tab, ".pool") == ["1 0 0 {luck}", "1 0 0 {luck}"]
}

test "a sliver is under 1%, as in the reveal" {
  set_time_limit(120s)
  tab = open_class(["1,2,1,0,0,0,0,0,0,0,0,0,0,0,0,0,0,0,<b>Bo</b>"])
  expect rows(tab) == ["<b>Bo</b> | under 1% | 0% | 0 cm | 0 cm"]
}

test "nine people have the same figures in any order, and with any repeats" {
  set_time_limit(120s)
  tab = open_class(nine_lines())
  listed = rows(tab)
  expect listed.map(row => row.cut(' ').0)
    == ["Ann", "Bo", "Cy", "Di", "Ed", "Flo", "Gus", "Hal", "Ivy"]
  expect listed[8] == "Ivy | 0% | 79% | −40 cm | −40 cm"
  backward = nine_lines().reversed()
  for lines in [nine_lines(), backward + backward + [line_for("ANN", 12, 4)]] {
    paste(tab, lines)
    expect titles(tab) == ["Ride 1 at 2 seconds: 9 people"] and rows(tab) == listed
    expect middles(tab) == [middles_of_nine] and hands_shown(tab, ".pool") == hands_of_nine
    expect tally_shown(tab) == "9 results are pooled." and left_out(tab) == []
  }
}

test "one name at two times clashes, and each ride and time has its own pool" {
  set_time_limit(120s)
  tab = open_class(nine_lines() + [line_for("hal", 7, 3, seconds: 4)])
  expect left_out(tab) == [clashes(8), clashes(10)]
  expect titles(tab) == ["Ride 1 at 2 seconds: 8 people"] and middles(tab) == [middles_of_nine]
  expect hands_shown(tab, ".pool") == ["7 1 0 {luck}", "6 0 2 {cutting_wins}"]

  paste(
    tab,
    nine_lines() + [
      line_for("Hal B", 7, 3, seconds: 4),
      line_for("Ann", -2, -2, ride: 2, seconds: 1),
      line_for("Jo", -3, -3, ride: 2, seconds: 1),
    ],
  )
  expect left_out(tab) == []
    and titles(tab) == [
      "Ride 1 at 2 seconds: 9 people",
      "Ride 1 at 4 seconds: 1 person",
      "Ride 2 at 1 second: 2 people",
    ]
  expect middles(tab)
    == [middles_of_nine, "+5 cm, +7 cm, +3 cm, +4 cm", "−3 cm, −3 cm, −3 cm, 0 cm"]
  expect hands_shown(tab, ".pool")
    == hands_of_nine + ["1 0 0 {luck}", "1 0 0 {luck}", "0 2 0 {luck}", "0 0 2 {luck}"]
}

test "each line that's left out has its number and its first reason" {
  set_time_limit(120s)
  tab = open_class([
    line_for("Ann", 12, 4),
    "",
    "hello",
    "1,2,4,12,4,12,4,4,12,12,12,12,4,4,12,4,12,4",
    "1,3,0,0,0,0,0,0,0,0,0,0,0,0,0,0,0,0,Bo",
    "1,2,162,0,0,0,0,0,0,0,0,0,0,0,0,0,0,0,Ann",
    "1,2,0,-49,0,-50,0,0,0,0,0,0,0,0,0,0,0,0,Kit",
    " 1, 2, 161,-49,0,-49,0,0,0,0,0,0,0,0,0,0,0,0, Jo",
  ])
  expect left_out(tab) == [
    "Line 3 isn’t in the form of a result.",
    "Line 4 isn’t in the form of a result.",
    "Line 5 isn’t in the form of a result.",
    "Line 6 has a frame that no player could make on that ride.",
    "Line 7 has a frame that no player could make on that ride.",
  ]
  expect tab.texts(css(".left-out code"))[0] == "hello"
  expect rows(tab).map(row => row.cut(' ').0) == ["Ann", "Jo"]
  expect tally_shown(tab) == "2 results are pooled, and 5 lines are left out."
}

fn names(tab: BrowserTab) -> List<Text> { tab.texts(css(".pool tbody td:first-child")) }

test "three results that are each handed in twice count as three people, in either order" {
  set_time_limit(120s)
  six = [
    even_line("Ann", 10), even_line("Bob", 10), even_line("Cy", 8), even_line("Di", 8),
    even_line("Ed", 6), even_line("Flo", 6),
  ]
  tab = open_class(six)
  expect names(tab) == ["Ann", "Cy", "Ed"]
  for lines in [six[..], six.reversed()] {
    paste(tab, lines)
    expect left_out(tab) == [repeats(2, 1), repeats(4, 3), repeats(6, 5)]
    expect tally_shown(tab) == "3 results are pooled, and 3 lines are left out."
    expect middles(tab) == ["+8 cm, +8 cm, +8 cm, 0 cm"]
    expect hands_shown(tab, ".pool") == ["3 0 0 {luck}", "0 0 3 {luck}"]
  }

  expect names(tab) == ["Bob", "Di", "Flo"]
}

test "a repeat is only listed under another name, and only once the clashes have gone" {
  set_time_limit(120s)
  tab = open_class([even_line("Ann", 10), even_line("ANN", 10), even_line("Ann.", 10)])
  expect names(tab) == ["Ann"] and left_out(tab) == [repeats(3, 1)]
  paste(tab, [even_line("Bob", 10), even_line("Ann", 10), even_line("Bob", -10)])
  expect names(tab) == ["Ann"] and left_out(tab) == [clashes(1), clashes(3)]
}

test "a name that repeats a result on one ride still counts on another, and a long line is cut short" {
  set_time_limit(120s)
  (bob, ann) = (even_line("Bob", 10), even_line("Ann", 10))
  tab = open_class([bob, ann, even_line("Ann", 10, ride: 36), "x".repeat(400)])
  expect left_out(tab) == [repeats(2, 1), "Line 4 isn’t in the form of a result."]
  expect tab.texts(css(".left-out code")) == [ann, "x".repeat(159) + "…"]
  expect titles(tab) == ["Ride 35 at 2 seconds: 1 person", "Ride 36 at 2 seconds: 1 person"]
  expect names(tab) == ["Bob", "Ann"]
}

test "lines that clash neither repeat a result nor keep it from another name" {
  set_time_limit(120s)
  tab = open_class([
    even_line("Bob", 10), even_line("Ann", 10), even_line("Ann", 8), even_line("Cy", 8),
  ])
  expect left_out(tab) == [clashes(2), clashes(3)] and names(tab) == ["Bob", "Cy"]
  expect middles(tab) == ["+9 cm, +9 cm, +9 cm, 0 cm"]
}

test "results that differ in one error, or in their time, all count" {
  set_time_limit(120s)
  bob = even_line("Bob", 10).replace("10,Bob", "11,Bob")
  tab = open_class([even_line("Ann", 10), bob, even_line("Cy", 10, seconds: 4)])
  expect left_out(tab) == []
  expect titles(tab) == ["Ride 35 at 2 seconds: 2 people", "Ride 35 at 4 seconds: 1 person"]
}

test "a line can be typed a key at a time" {
  set_time_limit(120s)
  tab = open_class([])
  tab.type(css("textarea"), line_for("Ann of the long, long name", -12, 4))
  expect titles(tab) == ["Ride 1 at 2 seconds: 1 person"] and left_out(tab) == []
  expect middles(tab) == ["−4 cm, −12 cm, +4 cm, −16 cm"]
}

fn five_hundred(wide: Int) -> List<Text> {
  List.filled_by(500, i => if i < wide { nth_line(i, 1, 1) } else { nth_line(i, -1, -1) })
}

test "five hundred different lines are pooled, and one more pools nothing" {
  set_time_limit(120s)
  tab = open_class(five_hundred(272))
  expect hands_shown(tab, ".pool") == ["272 228 0 {luck}", "0 0 500 {luck}"]
  for lines in [five_hundred(273), five_hundred(273) + five_hundred(273)] {
    paste(tab, lines)
    expect titles(tab) == ["Ride 1 at 2 seconds: 500 people"]
    expect hands_shown(tab, ".pool") == ["273 227 0 {wide_wins}", "0 0 500 {luck}"]
  }

  paste(tab, five_hundred(273) + [line_for("One more", 1, 1)])
  expect tally_shown(tab)
    == "The limit is 500 different lines. The box has more, so nothing is pooled."
  expect tab.count(css(".pool, .left-out")) == 0
}

test "nothing is cut off on a phone or a projector, even the longest name" {
  set_time_limit(120s)
  long_name = "Wolfeschlegelsteinhausenberger"
  tab = open_class(nine_lines() + [line_for(long_name, 20, -1), "x".repeat(400)])
  for (width, height) in [(320, 640), (390, 740), (740, 360), (1024, 768), (1920, 1080)] {
    tab.resize(width, height)
    expect not tab.overflows_horizontally(css("html"))
    expect not tab.overflows_horizontally(css("td", text: long_name))
    table = tab.bounding_box(css("table"))
    expect table.x + table.width <= F64(width)
  }
}
