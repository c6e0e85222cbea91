import test_tabs { BoundingBox, BrowserTab, css, wait }
import ../helpers { open_ride }
import ../rules/rect { Side }
import ../rules/ride { Ride }
import ./camera {
  Screenshots, colors_along, grown, painted_box, photograph, rgb, strip, whole_rooms,
}
import ./likeness { first_difference, no_wash }

with test_tabs
with Screenshots = process("screenshots.mjs")

table Device   | width: Int | height: Int | is_motion_reduced: Bool {
  desktop      | 1280       | 900         | false
  calm_desktop | 1280       | 900         | true
  phone        | 390        | 740         | false
  turned_phone | 740        | 360         | false
}

// The doorway is what's inside the jamb, which is 6 of the cabin's 560 units thick. The second
// result is the middle of the jamb.
fn doorway_and_jamb(tab: BrowserTab) -> (BoundingBox, BoundingBox) {
  (cabin, painted) = (tab.bounding_box(css("#cabin")), painted_box(tab, "#cabin"))
  jamb = tab.bounding_box(css(".jamb"))
  outside = BoundingBox { ..jamb, x: jamb.x + painted.x - cabin.x, y: jamb.y + painted.y - cabin.y }
  unit = cabin.width / 560.0
  (grown(outside, -6.0 * unit), grown(outside, -3.0 * unit))
}

test "the open doors show all of the view that's scored, as it is in the whole room, and no more" {
  set_time_limit(5m)
  rooms = whole_rooms(2, "doorway")
  for device in Device.all {
    tab = open_ride(2)
    tab.resize(device.width, device.height)
    tab.set_reduced_motion(device.is_motion_reduced)
    for floor, stop in Ride(2).stops {
      tab.click(css(".call"))
      wait(3s)
      (doorway, jamb) = doorway_and_jamb(tab)
      glimpse = photograph(tab, "doorway-{device.name}-{floor + 1}", doorway, stop.shown)
      expect first_difference(glimpse, rooms[floor], _ => no_wash) == none
      for side in Side.all {
        expect colors_along(glimpse.screenshot, strip(jamb, side), 50)
          .all(it => it.distance(rgb(0)) < 30.0)
      }

      wait(3s)
    }

    tab.close()
  }
}
