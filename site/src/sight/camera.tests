// Lets a test see what the player sees, by reading the pixels of Chromium's screenshots. They're
// left in tmp/screenshots, to look at when a test fails.
import test_tabs { BoundingBox, BrowserTab, css }
import ../helpers { drag_frame, open_ride, play }
import ../rules/rect { Rect, Side }
import ../rules/room

// screenshots.mjs answers this.
pub port Screenshots {
  // Cuts an area into a grid, and gives each cell's mean red, green and blue, a row at a time.
  sample(name: Str, area: BoundingBox, columns: Int, rows: Int) -> List<u8>
}

// Each is from 0 to 255.
pub data Color { red: F64, green: F64, blue: F64 }

pub fn rgb(hex: Int) -> Color {
  Color { red: F64(hex >> 16), green: F64((hex >> 8) & 255), blue: F64(hex & 255) }
}

pub fn Color.distance(self, other: Color) -> F64 {
  max((@red - other.red).abs(), max((@green - other.green).abs(), (@blue - other.blue).abs()))
}

// An area of the screen that ought to show `part` of a room, with a color for each square
// centimeter.
pub type Picture {
  pub readonly part: Rect,
  pub readonly screenshot: Text,
  area: BoundingBox,
  cells: List<u8>,
}

// Tests run side by side, so each has to give its screenshots names of its own.
pub fn photograph(tab: BrowserTab, name: Str, area: BoundingBox, part: Rect) -> Picture {
  tab.screenshot(name)
  cells = Screenshots.sample(name, area, part.width(), part.height())
  Picture { part, screenshot: name, area, cells }
}

// The mean color of a patch of the room.
pub fn Picture.color(self, patch: Rect) -> Color {
  require @part.contains(patch) and not patch.is_empty()

  var red = 0, green = 0, blue = 0
  for y in patch.top..patch.bottom {
    for x in patch.left..patch.right {
      at = 3 * ((y - @part.top) * @part.width() + x - @part.left)
      red += @cells[at]
      green += @cells[at + 1]
      blue += @cells[at + 2]
    }
  }

  size = F64(patch.area())
  Color { red: F64(red) / size, green: F64(green) / size, blue: F64(blue) / size }
}

fn Picture.pixels_per_cm(self) -> F64 { @area.width / F64(@part.width()) }

// How many centimeters it takes to cover this many pixels.
pub fn Picture.cm_across(self, pixels: F64) -> Int {
  (pixels / @pixels_per_cm()).ceil().to_int() else panic("the picture has no width")
}

// Where a patch of the room ought to be on the screen.
pub fn Picture.place_of(self, patch: Rect) -> BoundingBox {
  (across, down) = (@pixels_per_cm(), @area.height / F64(@part.height()))
  BoundingBox {
    x: @area.x + F64(patch.left - @part.left) * across,
    y: @area.y + F64(patch.top - @part.top) * down,
    width: F64(patch.width()) * across,
    height: F64(patch.height()) * down,
  }
}

// The colors of an area of a screenshot, in that many cells from end to end of its longer
// side.
pub fn colors_along(screenshot: Str, area: BoundingBox, count: Int) -> List<Color> {
  (columns, rows) = if area.width > area.height { (count, 1) } else { (1, count) }
  Screenshots.sample(screenshot, area, columns, rows)
    .chunks(3)
    .map(bytes => Color { red: F64(bytes[0]), green: F64(bytes[1]), blue: F64(bytes[2]) })
}

// Moves every side outward, or inward if `pixels` is negative.
pub fn grown(box: BoundingBox, pixels: F64) -> BoundingBox {
  BoundingBox {
    x: box.x - pixels,
    y: box.y - pixels,
    width: box.width + 2.0 * pixels,
    height: box.height + 2.0 * pixels,
  }
}

// The row or column of pixels that one side of a box runs through.
pub fn strip(box: BoundingBox, side: Side) -> BoundingBox {
  match side {
    :left => BoundingBox { ..box, x: box.x.floor(), width: 1.0 }
    :top => BoundingBox { ..box, y: box.y.floor(), height: 1.0 }
    :right => BoundingBox { ..box, x: (box.x + box.width).floor(), width: 1.0 }
    :bottom => BoundingBox { ..box, y: (box.y + box.height).floor(), height: 1.0 }
  }
}

// What percentage of one edge is drawn in this color. Of the two rows of pixels that a thin line
// runs between, it may fill only one.
pub fn Picture.percent_lined(self, outlined: Rect, side: Side, ink: Color) -> Int {
  [-0.5, 0.5]
      .map(offset => {
        row = strip(grown(@place_of(outlined), offset), side)
        colors_along(@screenshot, row, 100).count(color => color.distance(ink) < 24.0)
      })
      .max()
    else 0
}

// Where an element's picture is painted. Chromium rounds its corner to a whole pixel, but not its
// size.
pub fn painted_box(tab: BrowserTab, selector: Str) -> BoundingBox {
  box = tab.bounding_box(css(selector))
  BoundingBox { ..box, x: box.x.round(), y: box.y.round() }
}

// A ride's four kitchens, as they look with the frame opened out to the whole room. room.tests
// holds these to the rules, and the other tests hold each other picture to these.
pub fn whole_rooms(number: Int, name: Str) -> List<Picture> {
  tab = open_ride(number)

  // This draws the room at two pixels to the centimeter.
  tab.resize(1280, 910)
  var rooms = List<Picture>()
  play(tab, floor => {
    drag_frame(tab, room.whole)
    rooms.push(photograph(tab, "{name}-room-{floor + 1}", painted_box(tab, ".editor"), room.whole))
  })

  rooms
}
