import test_tabs { BrowserTab, css, wait }
import ../helpers {
  expect_things, keep_frame, open_ride, press_edge, reach_framing, rect_drawn, things_drawn,
}
import ../rules/rect { Rect, Side }
import ../rules/ride { Ride }

with test_tabs

const room_picture = css("svg.room")

fn framing_tab() -> BrowserTab {
  tab = open_ride(1)
  reach_framing(tab)
  tab
}

fn frame_of(tab: BrowserTab) -> Rect { rect_drawn(tab, ".frame") }

test "every thing is drawn in the whole room just where it was in the glimpse" {
  set_time_limit(120s)
  tab = open_ride(2)
  var glimpses = List<List<Text>>()
  for _ in 0..4 {
    tab.click(css(".call"))
    wait(3s)
    glimpses.push(things_drawn(tab, ".doorway"))
    wait(3s)
  }

  tab.click("Revisit the kitchens")
  wait(1s)
  for floor, stop in Ride(2).stops {
    expect_things(glimpses[floor], stop)
    expect things_drawn(tab, ".room") == glimpses[floor]
    expect things_drawn(tab, ".close-up") == glimpses[floor]
    expect tab.texts(css("h1")) == ["What did you see of the {stop.decor.name} kitchen?"]
    expect frame_of(tab) == stop.first_frame().rect
    keep_frame(tab)
  }
}

test "the arrow keys move an edge along its own direction, and Shift takes long steps" {
  tab = framing_tab()
  was = frame_of(tab)
  tab.press_in("Left edge", "left")
  tab.press_in("Left edge", "up")
  tab.press_in("Right edge", "shift+right")
  tab.press_in("Top edge", "down")
  tab.press_in("Bottom edge", "shift+up")
  expect frame_of(tab)
    == Rect { left: was.left - 1, top: was.top + 1, right: was.right + 10, bottom: was.bottom - 10 }
  expect tab.attribute("Left edge", "aria-valuenow") == "{was.left - 1}"
  expect tab.attribute("Top edge", "aria-valuenow") == "{336 - was.top - 1}"
}

test "a dragged edge moves as far as the pointer does, alone, until it's let go" {
  set_time_limit(120s)
  tab = framing_tab()
  tab.resize(each(1280, 390), 800)
  for side in Side.all {
    was = frame_of(tab)
    (x, y) = press_edge(tab, side)
    tab.point_at(room_picture, x + 17.0, y - 9.0)
    tab.pointer_up()
    tab.point_at(room_picture, 5.0, 5.0)
    expect frame_of(tab)
      == was.with_edge(side, was.edge(side) + if side.is_upright() { 17 } else { -9 })
  }
}

test "an edge that's dragged too far stops, and can be picked up again" {
  set_time_limit(120s)
  tab = framing_tab()
  was = frame_of(tab)
  (_, y) = press_edge(tab, :left)
  tab.point_at(room_picture, 559.0, y)
  tab.pointer_up()
  expect frame_of(tab) == Rect { ..was, left: was.right - 28 }
  _ = press_edge(tab, :left)
  tab.point_at(room_picture, -30.0, y)
  tab.pointer_up()
  expect frame_of(tab) == Rect { ..was, left: 0 }
}

test "Escape puts a dragged edge back" {
  set_time_limit(120s)
  tab = framing_tab()
  was = frame_of(tab)
  (x, y) = press_edge(tab, :right)
  tab.point_at(room_picture, x - 20.0, y)
  expect frame_of(tab).right == was.right - 20
  tab.press("escape")
  tab.point_at(room_picture, x - 30.0, y)
  tab.pointer_up()
  expect frame_of(tab) == was
}

// A context menu can swallow the button's release. The browser then only says that the edge has
// lost the pointer.
test "an edge doesn't stick to a mouse whose release was never heard" {
  set_time_limit(120s)
  tab = framing_tab()
  was = frame_of(tab)
  (x, y) = press_edge(tab, :left)
  tab.point_at(room_picture, x + 10.0, y)
  tab.fire_event("Left edge", "lostpointercapture")
  tab.point_at(room_picture, x + 50.0, y)
  expect frame_of(tab) == Rect { ..was, left: was.left + 10 }
}

table Ending | event: Str           | keeps_move: Bool {
  released   | "pointerup"          | true
  unheard    | "lostpointercapture" | true
  canceled   | "pointercancel"      | false
}

test "however a drag ends, its edge stays put afterward, and the next edge can be picked up" {
  set_time_limit(120s)
  ending = each(Ending.all)
  tab = framing_tab()
  for side in Side.all {
    was = frame_of(tab)
    (x, y) = press_edge(tab, side)
    tab.point_at(room_picture, x + 6.0, y + 6.0)
    moved = was.with_edge(side, was.edge(side) + 6)
    expect frame_of(tab) == moved
    tab.fire_event("{side.title} edge", ending.event)
    tab.point_at(room_picture, x + 20.0, y + 20.0)
    expect frame_of(tab) == if ending.keeps_move { moved } else { was }
    tab.pointer_up()
  }
}

test "a second finger doesn't take over a drag, and a canceled touch puts the edge back" {
  set_time_limit(120s)
  tab = framing_tab()
  was = frame_of(tab)
  scale = tab.bounding_box(css(".editor")).width / 560.0
  y = F64(was.top + was.bottom) / 2.0 * scale
  tab.finger_down(css(".editor"), F64(was.left) * scale, y)
  tab.finger_down(css(".editor"), F64(was.right) * scale, y, finger: 2)
  tab.finger_move(css(".editor"), F64(was.right - 30) * scale, y, finger: 2)
  expect frame_of(tab) == was
  tab.finger_move(css(".editor"), F64(was.left + 20) * scale, y)
  expect frame_of(tab) == Rect { ..was, left: was.left + 20 }
  tab.cancel_touch()
  expect frame_of(tab) == was
}

test "a double click answers for only one kitchen" {
  set_time_limit(120s)
  tab = framing_tab()
  tab.double_click("That’s what I saw")
  wait(2s)
  expect tab.texts(css(".eyebrow")) == ["Part two · Floor 2 of 4"]
}

test "on a phone, a close-up follows the frame, and the screen fits without scrolling" {
  set_time_limit(120s)
  tab = framing_tab()
  tab.resize(390, 740)
  tab.press_in("Left edge", "shift+right")
  expect tab.attribute(css(".close-up > svg"), "viewBox") == "142 99 216 167"
  expect tab.bounding_box(css(".close-up")).height > 150.0
  expect tab.bounding_box(css(".framing")).height <= 740.0
  expect not tab.overflows_horizontally(css("html"))
}

test "a kitchen can't be answered while its doors are still parting" {
  tab = framing_tab()
  tab.click("That’s what I saw")
  wait(600ms)
  tab.focus(css(".call"))
  tab.press("enter")
  expect tab.texts(css(".eyebrow")) == ["Part two · Floor 2 of 4"]
  wait(200ms)
  tab.press("enter")
  expect tab.texts(css(".eyebrow")) == ["Part two · Floor 3 of 4"]
}
