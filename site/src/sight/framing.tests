import test_tabs { BoundingBox, BrowserTab, css }
import ../helpers { drag_frame, keep_frame, open_ride, reach_framing }
import ../rules/rect { Rect, Side }
import ../rules/ride { Ride }
import ../rules/room
import ./camera {
  Picture, Screenshots, colors_along, grown, painted_box, photograph, rgb, strip, whole_rooms,
}
import ./likeness { Wash, first_difference, is_near_outline, no_wash }

with test_tabs
with Screenshots = process("screenshots.mjs")

const dimmed = Wash { ink: rgb(0x081413), least: 0.42, most: 0.42 }
const frame_line = rgb(0xffe9ad)

// Each grip lies outside the middle of its edge, and is at most 56 by 17 pixels.
fn is_near_a_grip(patch: Rect, frame: Rect, picture: Picture) -> Bool {
  Side.all.any(side => {
    edge = picture.place_of(frame.line(side))
    middle = BoundingBox {
      x: edge.x + edge.width / 2.0,
      y: edge.y + edge.height / 2.0,
      width: 0.0,
      height: 0.0,
    }

    grown(middle, 32.0).overlaps(picture.place_of(patch))
  })
}

test "the frame starts where the rules put it, and the room is bright inside it and dim outside" {
  set_time_limit(5m)
  rooms = whole_rooms(2, "framing")
  for (width, height) in [(1280, 800), (390, 740), (740, 360)] {
    tab = open_ride(2)
    tab.resize(width, height)
    reach_framing(tab)
    for floor, stop in Ride(2).stops {
      frame = stop.first_frame().rect
      picture =
        photograph(tab, "framing-{width}-{floor + 1}", painted_box(tab, ".editor"), room.whole)
      difference = first_difference(picture, rooms[floor], patch => {
        is_covered = is_near_outline(patch, frame, picture)
          or is_near_outline(patch, room.whole, picture)
          or is_near_a_grip(patch, frame, picture)
        if is_covered { return none }
        if frame.contains(patch) { no_wash } else { dimmed }
      })

      expect difference == none

      // A grip covers up to half of its edge.
      for side in Side.all { expect picture.percent_lined(frame, side, frame_line) >= 45 }
      keep_frame(tab)
    }

    tab.close()
  }
}

// The largest area of this rectangle's shape that fits in the middle of a box.
fn fitted(shape: Rect, box: BoundingBox) -> BoundingBox {
  scale = min(box.width / F64(shape.width()), box.height / F64(shape.height()))
  (width, height) = (F64(shape.width()) * scale, F64(shape.height()) * scale)
  BoundingBox {
    x: box.x + (box.width - width) / 2.0,
    y: box.y + (box.height - height) / 2.0,
    width,
    height,
  }
}

// Between them these hold all of the room. One is wider than the close-up, and one is taller.
const frames = [
  Rect { left: 0, top: 0, right: 400, bottom: 180 },
  Rect { left: 0, top: 150, right: 400, bottom: 336 },
  Rect { left: 330, top: 0, right: 560, bottom: 336 },
]

test "a phone's close-up shows all that's in the frame, and no more" {
  set_time_limit(5m)
  rooms = whole_rooms(2, "close-up")
  tab = open_ride(2)
  tab.resize(390, 800)
  reach_framing(tab)
  for floor, whole in rooms {
    for i, frame in frames {
      drag_frame(tab, frame)
      area = fitted(frame, painted_box(tab, ".close-up"))
      close_up = photograph(tab, "close-up-{floor + 1}-{i + 1}", area, frame)
      difference = first_difference(close_up, whole, patch => {
        if is_near_outline(patch, room.whole, whole) { none } else { no_wash }
      })

      expect difference == none
      for side in Side.all {
        beyond = colors_along(close_up.screenshot, strip(grown(area, 2.0), side), 50)
        expect beyond.all(color => color.distance(rgb(0)) < 60.0)
      }
    }

    keep_frame(tab)
  }
}
