// Steps that the page's tests share.
import json
import test_tabs { BrowserTab, css, open_blank_tab, wait }
import ./copier { Copier }
import ./rules/decor
import ./rules/door_time { DoorTime }
import ./rules/logbook { Entry, Logbook }
import ./rules/rect { Rect, Side }
import ./rules/ride { Ride, floors }
import ./rules/stop { Stop }

// The bell is turned off, since sound would move every test from the simulated browser to Chromium.
pub fn follow_link(tab: BrowserTab, link: Str) {
  tab.visit(link)
  tab.set_frame_rate(10)
  tab.click("Bell")
}

pub fn reload(tab: BrowserTab) {
  tab.reload()
  tab.click("Bell")
}

pub fn open_ride(number: Int) -> BrowserTab {
  tab = open_blank_tab()
  follow_link(tab, "/?ride={number}")
  tab
}

pub fn open_class(lines: [Text]) -> BrowserTab {
  tab = open_blank_tab()
  tab.visit("/?class")
  paste(tab, lines)
  tab
}

// Replaces what's in the class page's box.
pub fn paste(tab: BrowserTab, lines: [Text]) {
  tab.type(css("textarea"), "")
  tab.paste(css("textarea"), lines.join("\n"))
}

// As the first version of the page saved it.
pub const old_logbook =
  `{"entries":[{"ride":77,"shown":80000,"imagined":4000,"lost":12000,"cutting":-24,"clear":-80}]}`

// The entries that the browser has saved.
pub fn logged(tab: BrowserTab) -> List<Entry> {
  json.decode<Logbook>(tab.stored(:local, "logbook") else return []).entries
}

pub fn sentence(rides: Str, cutting: Str, clear: Str) -> Text {
  "Over {rides}, your edges averaged {cutting} where they cut through something, and {clear} where they crossed bare wall."
}

// Each show of hands as its three counts and its verdict, as in "5 0 0 That could be luck."
pub fn hands_shown(tab: BrowserTab, within: Str) -> List<Text> {
  tab.texts(css("{within} .counts b, {within} .verdict")).chunks(4).map(parts => parts.join(" "))
}

pub const lobby_warning = "You’ve seen this ride before, so it won’t go in your logbook."
pub const luck = "That could be luck."
pub const wide_wins = "Too wide wins, by more than luck would explain."
pub const cutting_wins = "The cutting edges win, by more than luck would explain."

pub fn time_picked(tab: BrowserTab) -> List<Text> { tab.texts(css(`[aria-pressed="true"]`)) }

// How many of the ride's kitchens are drawn. The lobby's sample kitchen is told apart by its decor,
// which no ride's kitchen has.
pub fn kitchens_showing(tab: BrowserTab) -> Int {
  tab.count(css(".scene:not(.decor-{decor.lobby.name})"))
}

pub fn is_fully_open(tab: BrowserTab) -> Bool {
  style = tab.attribute(css("#cabin > svg"), "style") else ""
  style.replace(" ", "").replace(";", "") == "--opening:1" and kitchens_showing(tab) == 1
}

// Watches the doors for eight seconds, and counts the tenths for which they stand open.
pub fn tenths_open(tab: BrowserTab) -> Int {
  var tenths = 0
  for _ in 0..80 {
    wait(100ms)
    if is_fully_open(tab) { tenths += 1 }
  }

  tenths
}

pub fn glimpse_next(tab: BrowserTab) {
  tab.click(css(".call"))
  wait(6s)
}

// Every helper here chooses this time in the lobby, unless it's given another.
const quickest = DoorTime.glance

// Takes all four glimpses, and goes on into the first whole kitchen.
pub fn reach_framing(tab: BrowserTab, doors: DoorTime = quickest) {
  tab.click(doors.title)
  for _ in 0..4 {
    tab.click(css(".call"))
    wait(3s + doors.time)
  }

  tab.click("Revisit the kitchens")
  wait(1s)
}

pub fn keep_frame(tab: BrowserTab) {
  tab.click("That’s what I saw")
  wait(1s)
}

// Answers for all four kitchens, from the first, without moving an edge.
pub fn keep_every_frame(tab: BrowserTab) {
  for _ in 0..floors { keep_frame(tab) }
}

// Reads back a rectangle that's drawn as "M1 2H3V4H1z".
pub fn rect_drawn(tab: BrowserTab, selector: Str) -> Rect {
  path = tab.attribute(css(selector), "d") else panic("it has no outline")
  numbers = path
    .replace("M", " ")
    .replace("H", " ")
    .replace("V", " ")
    .words()
    .list()
    .filter_map(word => word.to_int())
  [left, top, right, bottom] = numbers else panic("its outline has another form")
  Rect { left, top, right, bottom }
}

// What's drawn of one kitchen: each thing's kind, place, color and direction.
pub fn things_drawn(tab: BrowserTab, picture: Str) -> List<Text> {
  List.filled_by(tab.count(css("{picture} .thing")), i => {
    thing = "{picture} .scene > svg:nth-of-type({i + 1})"
    parts = ["data-kind", "x", "y", "class"].filter_map(name => tab.attribute(css(thing), name))
    "{parts.join(" ")} {tab.attribute(css("{thing} > g"), "transform") else ""}"
  })
}

// `drawn` has all of the kitchen's things and no others, each of its kind and in its place.
pub fn expect_things(drawn: [Text], stop: Stop) {
  expect drawn.size == stop.things.size
  for i, thing in stop.things {
    expect drawn[i].starts_with("{thing.kind.name} {thing.left} {thing.top} ")
  }
}

// Presses 3 cm outside the middle of an edge, and returns that point.
pub fn press_edge(tab: BrowserTab, side: Side) -> (F64, F64) {
  line = rect_drawn(tab, ".frame").grown(3).line(side)
  (x, y) = (F64(line.left + line.right) / 2.0, F64(line.top + line.bottom) / 2.0)
  area = tab.bounding_box(css(".editor"))
  tab.point_at(css(".editor"), x * area.width / 560.0, y * area.height / 336.0)
  tab.pointer_down()
  (x, y)
}

// Moves the frame's edges by the mouse, which in Chromium is much quicker than the keyboard.
pub fn drag_frame(tab: BrowserTab, wanted: Rect) {
  was = rect_drawn(tab, ".frame")
  for side in Side.all {
    (x, y) = press_edge(tab, side)
    distance = F64(wanted.edge(side) - was.edge(side))
    (across, down) = if side.is_upright() { (distance, 0.0) } else { (0.0, distance) }
    tab.point_at(css("svg.room"), x + across, y + down)
    tab.pointer_up()
  }

  expect rect_drawn(tab, ".frame") == wanted
}

// Moves the frame's edges by the keyboard.
fn key_in_frame(tab: BrowserTab, wanted: Rect) {
  for side in Side.all {
    distance = wanted.edge(side) - rect_drawn(tab, ".frame").edge(side)
    (back, forth) = if side.is_upright() { ("left", "right") } else { ("up", "down") }
    arrow = if distance < 0 { back } else { forth }
    tab.focus("{side.title} edge")
    for _ in 0..distance.abs() / 10 { tab.press("shift+{arrow}") }
    for _ in 0..distance.abs() % 10 { tab.press(arrow) }
  }
}

// How far outside the truth the left, top, right and bottom edges are put, on each floor.
pub const mixed_errors = [[32, 10, 5, -6], [-8, 0, 20, 14], [12, 9, -40, 3], [25, -4, 18, 2]]

// Those errors on ride 1 at 2 seconds.
pub const lee_line = "1,2,32,10,5,-6,-8,0,20,14,12,9,-40,3,25,-4,18,2,Lee, Ann"

// Returns what's on the clipboard afterward.
pub fn hand_in(tab: BrowserTab, name: Str) -> Text? {
  tab.type("Your name", name)
  tab.click("Copy my result")
  tab.copied()
}

pub data RefusingCopier {}

pub RefusingCopier is Copier {
  fn write(self, _text: Str) -> Copier.write { :refused }
}

pub fn every_edge(error: Int) -> [[Int; 4]; 4] { [[error; 4]; 4] }

// Plays from the lobby to the reveal. `in_room` is called in each whole kitchen, counting from 0,
// before its frame is kept.
pub fn play(tab: BrowserTab, in_room: fn(Int), doors: DoorTime = quickest) {
  reach_framing(tab, doors: doors)
  for floor in 0..floors {
    in_room(floor)
    keep_frame(tab)
  }
}

// Plays without moving an edge.
pub fn hurry_through(tab: BrowserTab, doors: DoorTime = quickest) {
  play(tab, _ => {}, doors: doors)
}

// Plays the ride whose lobby is open, with these errors.
pub fn play_by_keys(tab: BrowserTab, number: Int, errors: [[Int; 4]], doors: DoorTime = quickest) {
  stops = Ride(number).stops
  play(tab, doors: doors, floor => {
    (shown, error) = (stops[floor].shown, errors[floor])
    key_in_frame(tab, Rect {
      left: shown.left - error[0],
      top: shown.top - error[1],
      right: shown.right + error[2],
      bottom: shown.bottom + error[3],
    })
  })
}

// Follows a ride's link, and plays it with every edge `error` cm too wide.
pub fn play_link_by_mouse(tab: BrowserTab, number: Int, error: Int, doors: DoorTime = quickest) {
  follow_link(tab, "/?ride={number}")
  stops = Ride(number).stops
  play(tab, floor => drag_frame(tab, stops[floor].shown.grown(error)), doors: doors)
}

// Logs rides 11, 12 and 13, each at another time.
pub fn play_at_three_times(tab: BrowserTab) {
  for (number, doors, error) in [
    (11, DoorTime.long, 10),
    (12, DoorTime.glance, 2),
    (13, DoorTime.usual, -5),
  ] {
    play_link_by_mouse(tab, number, error, doors: doors)
  }
}
