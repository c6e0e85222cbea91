import test_tabs { BrowserTab, becomes_true, css, open_blank_tab, open_tab, wait }
import ../helpers { glimpse_next, is_fully_open, open_ride, tenths_open }
import ../rules/ride { Ride }

with test_tabs

test "each floor shows just its view, and nothing is behind the doors between floors" {
  tab = open_ride(1)
  for floor, stop in Ride(1).stops {
    tab.click(if floor == 0 { "Start the ride" } else { "Up to floor {floor + 1}" })
    expect becomes_true(4s, () => is_fully_open(tab))
    shown = stop.shown
    expect tab.attribute(css(".doorway"), "viewBox")
      == "{shown.left} {shown.top} {shown.right - shown.left} {shown.bottom - shown.top}"
    expect tab.count(css(".decor-{stop.decor.name} .thing")) == stop.things.size
    expect tab.texts(css("h1")) == ["Floor {floor + 1} of 4"]
    expect tab.texts(css(".floor-lamp.lit")) == ["{floor + 1}"]
    wait(4s)
    expect tab.count(css(".scene")) == 0 and tab.texts(css("h1")) == ["{floor + 1} of 4 seen"]
  }
}

// The doors are open for up to two frames more: one as they arrive, and one before they set off.
test "the doors stay open for as long as was chosen" {
  (choice, tenths) = each(("1 second", 10), ("2 seconds", 20), ("4 seconds", 40))
  tab = open_ride(1)
  tab.click(choice)
  tab.click("Start the ride")
  expect tenths <= tenths_open(tab) <= tenths + 3
  expect not tab.is_visible(choice)
}

test "a time that's chosen while the lobby's doors are shutting still counts" {
  tab = open_ride(1)
  tab.click("Start the ride")
  wait(200ms)
  tab.click("4 seconds")
  expect 40 <= tenths_open(tab) <= 43
}

test "pressing the button again on the way doesn't skip a floor" {
  tab = open_ride(1)
  tab.double_click(css(".call"))
  wait(2s)
  tab.press("space")
  wait(15s)
  expect tab.texts(css("h1")) == ["1 of 4 seen"]
  expect tab.is_focused("Up to floor 2")
}

test "leaving the lobby doesn't move the focus" {
  tab = open_ride(1)
  tab.click("Start the ride")
  tab.focus("Bell")
  wait(1s)
  expect tab.is_visible("Floor 1 of 4") and tab.is_focused("Bell")
}

test "a glimpse waits while the tab is hidden" {
  tab = open_ride(1)
  tab.click("Start the ride")
  wait(1s)
  tab.hide()
  wait(1m)
  tab.show()
  expect tenths_open(tab) >= 20
}

test "a glimpse that's interrupted halfway keeps its other half" {
  tab = open_ride(1)
  tab.click("Start the ride")
  expect becomes_true(4s, () => is_fully_open(tab))
  wait(1s)
  tab.hide()
  wait(1m)
  tab.show()
  expect 9 <= tenths_open(tab) <= 13
}

test "the elevator is larger on an upright tablet than on a phone" {
  set_time_limit(120s)
  tab = open_ride(1)
  tab.resize(390, 740)
  on_phone = tab.bounding_box(css("#cabin")).width
  tab.resize(768, 1024)
  expect tab.bounding_box(css("#cabin")).width > on_phone
}

// These lie on both sides of each size at which the layout changes.
const window_widths = [320, 390, 568, 760, 761, 820, 900, 1024, 1280]
const window_heights = [320, 390, 520, 521, 600, 740, 1024]

test "in any window, the elevator is at least half as wide as the window's shorter side, and fits" {
  set_time_limit(120s)
  tab = open_ride(1)
  var misfits = List<(Int, Int)>()
  for width in window_widths {
    for height in window_heights {
      tab.resize(width, height)
      cabin = tab.bounding_box(css("#cabin"))
      is_large = 2.0 * cabin.width >= F64(min(width, height))
      fits = cabin.height <= F64(height) and not tab.overflows_horizontally(css("html"))
      if not (is_large and fits) { misfits.push((width, height)) }
    }
  }

  expect misfits == []
}

test "the bell starts on, and the ride goes on with it or without it" {
  set_time_limit(120s)
  tab = open_tab("/")
  tab.set_frame_rate(10)
  glimpse_next(tab)
  expect tab.is_checked("Bell")
  tab.click("Bell")
  glimpse_next(tab)
  expect not tab.is_checked("Bell") and tab.is_visible("2 of 4 seen")
}
