import test_tabs { BrowserTab, becomes_true, css, open_blank_tab, open_tab, wait }
import ../helpers {
  follow_link, glimpse_next, keep_every_frame, open_ride, things_drawn, time_picked,
}
import ../rules/ride { Ride }

with test_tabs

fn is_fully_open(tab: BrowserTab) -> Bool {
  style = tab.attribute(css("#cabin > svg"), "style") else ""
  style.replace(" ", "").replace(";", "") == "--opening:1"
    and tab.count(css(".scene:not(.decor-cream)")) == 1
}

// Watches the doors for eight seconds, and counts the tenths for which they stand open.
fn tenths_open(tab: BrowserTab) -> Int {
  var tenths = 0
  for _ in 0..80 {
    wait(100ms)
    if is_fully_open(tab) { tenths += 1 }
  }

  tenths
}

test "each floor shows just its view, and nothing is behind the doors between floors" {
  tab = open_ride(1)
  for floor, stop in Ride(1).stops {
    tab.click(if floor == 0 { "Start the ride" } else { "Up to floor {floor + 1}" })
    expect becomes_true(4s, () => is_fully_open(tab))
    shown = stop.shown
    expect tab.attribute(css(".doorway"), "viewBox")
      == "{shown.left} {shown.top} {shown.right - shown.left} {shown.bottom - shown.top}"
    expect tab.count(css(".decor-{stop.decor.name} .thing")) == stop.things.size
    expect tab.texts(css("h1")) == ["Floor {floor + 1} of 4"]
    expect tab.texts(css(".floor-lamp.lit")) == ["{floor + 1}"]
    wait(4s)
    expect tab.count(css(".scene")) == 0 and tab.texts(css("h1")) == ["{floor + 1} of 4 seen"]
  }
}

// The doors are open for up to two frames more: one as they arrive, and one before they set off.
test "the doors stay open for as long as was chosen" {
  (choice, tenths) = each(("1 second", 10), ("2 seconds", 20), ("4 seconds", 40))
  tab = open_ride(1)
  tab.click(choice)
  tab.click("Start the ride")
  expect tenths <= tenths_open(tab) <= tenths + 3
  expect not tab.is_visible(choice)
}

test "a link picks the doors' time, with or without a ride" {
  (doors, title) = each(("1", "1 second"), ("2", "2 seconds"), ("4", "4 seconds"))
  expect time_picked(open_tab("/?{each("", "ride=7&", "ride=soup&")}doors={doors}")) == [title]
}

test "any other time in a link, or none, gives 2 seconds" {
  doors = each("", "&doors=3", "&doors=long", "&doors=", "&doors=04", "&doors=%2B4", "&doors=4s")
  expect time_picked(open_tab("/?ride=7{doors}")) == ["2 seconds"]
}

test "a link's time doesn't change its kitchens" {
  tab = open_blank_tab()
  follow_link(tab, "/?ride=7{each("", "&doors=3", "&doors=long", "&doors=4")}")
  for stop in Ride(7).stops {
    tab.click(css(".call"))
    wait(3s)
    drawn = things_drawn(tab, ".doorway")
    expect drawn.size == stop.things.size
    for i, thing in stop.things {
      expect drawn[i].starts_with("{thing.kind.name} {thing.left} {thing.top} ")
    }

    wait(5s)
  }
}

test "a time that's chosen over a link's holds on each floor, in the reveal and in the copied link" {
  set_time_limit(120s)
  tab = open_blank_tab()
  follow_link(tab, "/?ride=7&doors=4")
  tab.click("1 second")
  for _ in 0..4 {
    tab.click(css(".call"))
    expect 10 <= tenths_open(tab) <= 13
  }

  tab.click("Revisit the kitchens")
  wait(1s)
  keep_every_frame(tab)
  expect tab.is_visible("The doors were open for 1 second on each floor.")
  tab.click("Copy this ride for a friend")
  expect (tab.copied() else "").ends_with("/?ride=7&doors=1")
  tab.click("Ride again, with new kitchens")
  expect time_picked(tab) == ["1 second"]
}

test "a time that's chosen while the lobby's doors are shutting still counts" {
  tab = open_ride(1)
  tab.click("Start the ride")
  wait(200ms)
  tab.click("4 seconds")
  expect 40 <= tenths_open(tab) <= 43
}

test "pressing the button again on the way doesn't skip a floor" {
  tab = open_ride(1)
  tab.double_click(css(".call"))
  wait(2s)
  tab.press("space")
  wait(15s)
  expect tab.texts(css("h1")) == ["1 of 4 seen"]
  expect tab.is_focused("Up to floor 2")
}

test "a glimpse waits while the tab is hidden" {
  tab = open_ride(1)
  tab.click("Start the ride")
  wait(1s)
  tab.hide()
  wait(1m)
  tab.show()
  expect tenths_open(tab) >= 20
}

test "a glimpse that's interrupted halfway keeps its other half" {
  tab = open_ride(1)
  tab.click("Start the ride")
  expect becomes_true(4s, () => is_fully_open(tab))
  wait(1s)
  tab.hide()
  wait(1m)
  tab.show()
  expect 9 <= tenths_open(tab) <= 13
}

test "the elevator is larger on an upright tablet than on a phone" {
  set_time_limit(120s)
  tab = open_ride(1)
  tab.resize(390, 740)
  on_phone = tab.bounding_box(css("#cabin")).width
  tab.resize(768, 1024)
  expect tab.bounding_box(css("#cabin")).width > on_phone
}

// These lie on both sides of each size at which the layout changes.
const window_widths = [320, 390, 568, 760, 761, 820, 900, 1024, 1280]
const window_heights = [320, 390, 520, 521, 600, 740, 1024]

test "in any window, the elevator is at least half as wide as the window's shorter side, and fits" {
  set_time_limit(120s)
  tab = open_ride(1)
  var misfits = List<(Int, Int)>()
  for width in window_widths {
    for height in window_heights {
      tab.resize(width, height)
      cabin = tab.bounding_box(css("#cabin"))
      is_large = 2.0 * cabin.width >= F64(min(width, height))
      fits = cabin.height <= F64(height) and not tab.overflows_horizontally(css("html"))
      if not (is_large and fits) { misfits.push((width, height)) }
    }
  }

  expect misfits == []
}

test "a link with no such ride still gets a ride" {
  tab = open_tab("/?ride={each("0", "1000000", "soup", "")}")
  tab.click("Bell")
  glimpse_next(tab)
  expect tab.is_visible("1 of 4 seen")
}

test "the bell starts on, and the ride goes on with it or without it" {
  set_time_limit(120s)
  tab = open_tab("/")
  tab.set_frame_rate(10)
  glimpse_next(tab)
  expect tab.is_checked("Bell")
  tab.click("Bell")
  glimpse_next(tab)
  expect not tab.is_checked("Bell") and tab.is_visible("2 of 4 seen")
}
