// The rules call an edge cutting or clear by each thing's box and its solid part. These tests see
// that the drawings bear them out.
import test_tabs
import ../rules/decor { Decor }
import ../rules/rect { Rect, Side }
import ../rules/ride { Ride }
import ../rules/room
import ../rules/things { Kind, Thing }
import ./camera { Picture, Screenshots, whole_rooms }

with test_tabs
with Screenshots = process("screenshots.mjs")

const rides = [1, 4]

test "the rides that are looked at have every kind of thing, and every color of wall" {
  stops = rides.flat_map(number => Ride(number).stops)
  expect Kind.all.filter(kind => not stops.any(stop => stop.things.any(it => it.kind == kind)))
    == []
  expect Decor.all.filter(scheme => not stops.any(stop => stop.decor == scheme)) == [decor.lobby]
}

// Whether each square centimeter of a room looks like its wallpaper.
type Bareness { cells: List<Bool> }

// No kitchen has anything in its first 14 cm, so the colors of the stripes are taken from there.
fn Bareness.new(picture: Picture) -> Bareness {
  stripes = List.filled_by(10, i => picture.color(Rect.sized(3 + i, 100, 1, 100)))
  Bareness {
    cells: List.filled_by(room.width * room.height, at => {
      color = picture.color(Rect.sized(at % room.width, at / room.width, 1, 1))
      stripes.any(stripe => stripe.distance(color) <= 2.0)
    }),
  }
}

// The squares of this size in an area, of which every centimeter is bare or else none is.
fn Bareness.squares(self, area: Rect, size: Int, is_bare: Bool) -> List<Rect> {
  var found = List<Rect>()
  for top in area.top..=area.bottom - size {
    for left in area.left..=area.right - size {
      var is_even = true
      for y in top..top + size {
        for x in left..left + size {
          if @cells[y * room.width + x] != is_bare { is_even = false }
        }
      }

      if is_even { found.push(Rect.sized(left, top, size, size)) }
    }
  }

  found
}

// The frame's line covers the room's outermost centimeter, and the cornice's and the skirting
// board's outlines each spill a little onto the wall.
const open_wall = room.wall.grown(-2)

fn drawn_outside_boxes(bareness: Bareness, things: [Thing]) -> List<Rect> {
  bareness.squares(open_wall, 1, false)
    .filter(cell => not things.any(it => it.box().overlaps(cell)))
}

// Where two paints meet, a lone centimeter may happen to have the wall's color.
fn has_a_hole(bareness: Bareness, thing: Thing) -> Bool {
  not bareness.squares(thing.solid(), 2, true).is_empty()
}

// The reveal names a thing as imagined or lost by its box, so the drawing mustn't be much smaller.
fn falls_short(bareness: Bareness, thing: Thing) -> Bool {
  box = thing.box()
  Side.all.any(
    side => bareness.squares(box.line(side).grown(4).shared_with(box), 1, false).is_empty()
  )
}

test "each thing is drawn in its box and fills its solid part, and the rest of the wall is bare" {
  set_time_limit(5m)
  number = each(rides)
  for floor, picture in whole_rooms(number, "drawings-{number}") {
    (things, bareness) = (Ride(number).stops[floor].things, Bareness(picture))
    expect drawn_outside_boxes(bareness, things).first() == none
    expect things.filter(thing => has_a_hole(bareness, thing)) == []
    expect things.filter(thing => falls_short(bareness, thing)) == []
  }
}
