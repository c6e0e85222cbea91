// Compares a picture with the whole room that it ought to show a part of.
import ../rules/rect { Rect }
import ./camera { Color, Picture, rgb }

// A color that's laid over the kitchen, with an opacity between these two.
pub data Wash { ink: Color, least: F64, most: F64 }

pub const no_wash = Wash { ink: rgb(0), least: 0.0, most: 0.0 }

// How far `seen` is from the nearest color that this wash could make of `under`. That's in terms of
// what shows through, so a difference counts as much under a dark wash as in the open.
pub fn Wash.misfit(self, under: Color, seen: Color) -> F64 {
  (red, green, blue) = (@ink.red - under.red, @ink.green - under.green, @ink.blue - under.blue)
  along = red * (seen.red - under.red)
    + green * (seen.green - under.green)
    + blue * (seen.blue - under.blue)
  opacity = (along / max(red * red + green * green + blue * blue, 1.0)).clamp(@least, @most)
  nearest = Color {
    red: under.red + opacity * red,
    green: under.green + opacity * green,
    blue: under.blue + opacity * blue,
  }

  nearest.distance(seen) / (1.0 - opacity)
}

// Drawings at different scales blur their outlines differently. That comes to 29 at worst, where
// one thing stands on another in a small picture and both outlines are clipped. Moving a large
// picture by a centimeter comes to about 60.
const greatest_misfit = 34.0

// Finds a patch where the picture isn't the room under the wash that `wash_at` gives. That gives
// none for a patch that something else may cover, such as a line or a label.
pub fn first_difference(
  picture: Picture,
  whole: Picture,
  least_patch: Int = 3,
  wash_at: fn(Rect) -> Wash?,
) -> Rect? {
  size = max(least_patch, picture.cm_across(6.0))
  all = patches(picture.part, size)
  expect 2 * all.count(patch => wash_at(patch) is none) < all.size
  for patch in all {
    wash = wash_at(patch) else continue
    if wash.misfit(whole.color(patch), picture.color(patch)) > greatest_misfit { return patch }
  }

  none
}

// Whether a patch is within three pixels of a rectangle's outline, where a line may be drawn.
pub fn is_near_outline(patch: Rect, outlined: Rect, picture: Picture) -> Bool {
  reach = picture.cm_across(3.0)
  outlined.grown(reach).overlaps(patch) and not outlined.grown(-reach).contains(patch)
}

// Squares that cover an area. The last in each row and column are moved back to fit.
fn patches(area: Rect, size: Int) -> List<Rect> {
  var found = List<Rect>()
  for top in area.top..area.bottom by size {
    for left in area.left..area.right by size {
      found.push(Rect.sized(min(left, area.right - size), min(top, area.bottom - size), size, size))
    }
  }

  found
}
