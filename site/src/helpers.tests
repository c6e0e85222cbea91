// Steps that the page's tests share.
import test_tabs { BrowserTab, css, open_blank_tab, wait }
import ./rules/rect { Rect, Side }
import ./rules/ride { Ride }

// The bell is turned off, since sound would move every test from the simulated browser to Chromium.
pub fn open_ride(number: Int) -> BrowserTab {
  tab = open_blank_tab()
  tab.visit("/?ride={number}")
  tab.set_frame_rate(10)
  tab.click("Bell")
  tab
}

pub fn glimpse_next(tab: BrowserTab) {
  tab.click(css(".call"))
  wait(6s)
}

// Takes all four glimpses, and goes on into the first whole kitchen.
pub fn reach_framing(tab: BrowserTab) {
  tab.click("1 second")
  for _ in 0..4 {
    tab.click(css(".call"))
    wait(4s)
  }

  tab.click("Revisit the kitchens")
  wait(1s)
}

pub fn keep_frame(tab: BrowserTab) {
  tab.click("That’s what I saw")
  wait(1s)
}

// Reads back a rectangle that's drawn as "M1 2H3V4H1z".
pub fn rect_drawn(tab: BrowserTab, selector: Str) -> Rect {
  path = tab.attribute(css(selector), "d") else panic("it has no outline")
  numbers = path
    .replace("M", " ")
    .replace("H", " ")
    .replace("V", " ")
    .words()
    .list()
    .filter_map(word => word.to_int())
  [left, top, right, bottom] = numbers else panic("its outline has another form")
  Rect { left, top, right, bottom }
}

// Moves the frame's edges by the keyboard.
fn set_frame(tab: BrowserTab, wanted: Rect) {
  for side in Side.all {
    distance = wanted.edge(side) - rect_drawn(tab, ".frame").edge(side)
    (back, forth) = if side.is_upright() { ("left", "right") } else { ("up", "down") }
    arrow = if distance < 0 { back } else { forth }
    tab.focus("{side.title} edge")
    for _ in 0..distance.abs() / 10 { tab.press("shift+{arrow}") }
    for _ in 0..distance.abs() % 10 { tab.press(arrow) }
  }
}

// How far outside the truth the left, top, right and bottom edges are put, on each floor.
pub const mixed_errors = [[32, 10, 5, -6], [-8, 0, 20, 14], [12, 9, -40, 3], [25, -4, 18, 2]]

// Plays a ride from the lobby to the reveal.
pub fn play_ride(tab: BrowserTab, number: Int, errors: [[Int; 4]]) {
  reach_framing(tab)
  for floor, stop in Ride(number).stops {
    (shown, error) = (stop.shown, errors[floor])
    set_frame(tab, Rect {
      left: shown.left - error[0],
      top: shown.top - error[1],
      right: shown.right + error[2],
      bottom: shown.bottom + error[3],
    })

    keep_frame(tab)
  }
}
