import test_tabs { BoundingBox, BrowserTab, css, wait }
import ../helpers { drag_frame, open_ride, play }
import ../rules/rect { Rect, Side }
import ../rules/ride { Ride }
import ../rules/room
import ./camera {
  Picture, Screenshots, colors_along, grown, painted_box, photograph, rgb, strip, whole_rooms,
}
import ./likeness { Wash, first_difference, is_near_outline, no_wash }

with test_tabs
with Screenshots = process("screenshots.mjs")

// A hatched tint is about 40% opaque, over a patch that's as wide as its stripes are apart.
const stripe_spacing = 6
const imagined = Wash { ink: rgb(0xf0287f), least: 0.35, most: 0.45 }
const lost = Wash { ink: rgb(0x0b8bf0), least: 0.35, most: 0.45 }
const neither = Wash { ink: rgb(0x081413), least: 0.6, most: 0.6 }
const gold = rgb(0xffd76e)
const white = rgb(0xffffff)

// For ride 2. The first is 40 cm too wide on the left, 12 on the top, 30 too tight on the right and
// 20 on the bottom. The others are the whole room, too tight all round, and nowhere near.
const answers = [
  Rect { left: 204, top: 104, right: 422, bottom: 252 },
  room.whole,
  Rect { left: 330, top: 140, right: 440, bottom: 215 },
  Rect { left: 20, top: 20, right: 110, bottom: 120 },
]

// The window is tall enough for all of the reveal.
fn revealed_tab(width: Int) -> BrowserTab {
  tab = open_ride(2)
  tab.resize(width, 800)
  play(tab, floor => drag_frame(tab, answers[floor]))
  tab.resize(width, 2000)
  wait(2s)
  tab
}

// The picture chooses which part of the room to show. What's seen there is what bears that out.
fn tinted_picture(tab: BrowserTab, name: Str, selector: Str, border: F64) -> Picture {
  view_box = tab.attribute(css(selector), "viewBox") else panic("it has no viewBox")
  [left, top, width, height] = view_box.words().list().filter_map(word => word.to_int())
    else panic("its viewBox has another form")
  area = grown(painted_box(tab, selector), -border)
  photograph(tab, name, area, Rect.sized(left, top, width, height))
}

table tint_for(was_shown: Bool, is_framed: Bool) -> Wash {
  true  | true  => no_wash
  false | true  => imagined
  true  | false => lost
  false | false => neither
}

fn wash_at(patch: Rect, shown: Rect, answer: Rect, picture: Picture) -> Wash? {
  if [shown, answer, room.whole].any(rect => is_near_outline(patch, rect, picture)) { return none }
  tint_for(shown.contains(patch), answer.contains(patch))
}

test "each kitchen is revealed as it was, pink where it was imagined and blue where it was lost" {
  set_time_limit(5m)
  rooms = whole_rooms(2, "reveal")
  for width in [1280, 390] {
    tab = revealed_tab(width)
    for floor, stop in Ride(2).stops {
      (shown, answer) = (stop.shown, answers[floor])
      tab.click("Floor {floor + 1}")
      wait(2s)
      picture = tinted_picture(tab, "reveal-{width}-{floor + 1}", "figure > svg", 4.0)
      expect picture.part.contains(shown) and picture.part.contains(answer)

      // A phone leaves the labels out.
      labels = if width == 390 { [] } else { tab.bounding_boxes(css(".edge-label")) }
      difference = first_difference(picture, rooms[floor], least_patch: stripe_spacing, patch => {
        if labels.any(label => grown(label, 2.0).overlaps(picture.place_of(patch))) { return none }
        wash_at(patch, shown, answer, picture)
      })

      expect difference == none
    }

    tab.close()
  }
}

// Whether the stripes in an area rise toward the right.
fn has_rising_stripes(picture: Picture, area: Rect) -> Bool {
  var rising_change = 0.0, falling_change = 0.0
  for y in area.top + 1..area.bottom - 1 {
    for x in area.left..area.right - 1 {
      here = picture.color(Rect.sized(x, y, 1, 1))
      rising_change += here.distance(picture.color(Rect.sized(x + 1, y - 1, 1, 1)))
      falling_change += here.distance(picture.color(Rect.sized(x + 1, y + 1, 1, 1)))
    }
  }

  rising_change < falling_change
}

// The inside of the swatch that comes before a key's words, at a pixel to the centimeter.
fn swatch(tab: BrowserTab, words: Str) -> Picture {
  key = tab.bounding_box(css(".key", text: words))
  area = BoundingBox {
    x: key.x.round() + 2.0,
    y: (key.y + key.height / 2.0).round() - 5.0,
    width: 16.0,
    height: 10.0,
  }

  photograph(tab, "key-{words}", area, Rect.sized(0, 0, 16, 10))
}

test "the tints, the outlines and the labels are the ones that the key and the edges call for" {
  set_time_limit(5m)
  tab = revealed_tab(1280)
  shown = Rect { left: 244, top: 116, right: 452, bottom: 272 }
  picture = tinted_picture(tab, "key", "figure > svg", 4.0)
  for (words, tint, is_rising, piece) in [
    ("Imagined", imagined, true, Rect { left: 208, top: 120, right: 240, bottom: 248 }),
    ("Lost", lost, false, Rect { left: 426, top: 120, right: 448, bottom: 268 }),
  ] {
    sample = swatch(tab, words)
    expect Wash { ..tint, most: 0.7 }.misfit(white, sample.color(sample.part)) < 28.0
    expect has_rising_stripes(sample, sample.part) == is_rising
    expect has_rising_stripes(picture, piece) == is_rising
  }

  for side in Side.all {
    expect picture.percent_lined(shown, side, gold) >= 95
    expect 30 <= picture.percent_lined(answers[0], side, white) <= 70
  }

  both = shown.joined_with(answers[0])
  for (side, text) in [
    (Side.left, "+40 cm"),
    (Side.top, "+12 cm"),
    (Side.right, "−30 cm"),
    (Side.bottom, "−20 cm"),
  ] {
    label = tab.bounding_box(css(".edge-label", text: text))
    expect grown(label, 16.0).overlaps(picture.place_of(both.line(side).grown(1)))
  }
}

test "a bar is as long as its error, pink to the right if too wide and blue to the left if too tight" {
  set_time_limit(5m)
  tab = revealed_tab(1280)
  tab.screenshot("chart")
  for kind in ["cutting", "clear"] {
    for row in 1..=8 {
      item = ".group-{kind} li:nth-child({row})"
      text = tab.texts(css("{item} b"))[0]
      error = text.replace("−", "-").replace(" cm", "").to_int() else panic("it's not a length")
      (chart, bar) = (tab.bounding_box(css("{item} svg")), tab.bounding_box(css("{item} .bar")))

      // The worst error is 205 cm, so each half of the chart stands for 210.
      middle = chart.x + chart.width / 2.0
      end = middle + chart.width / 2.0 * F64(error) / 210.0
      expect (bar.x - min(middle, end)).abs() < 0.5
      expect (bar.x + bar.width - max(middle, end)).abs() < 0.5
      ink = if error > 0 { rgb(0xff8cb8) } else { rgb(0x72c6ff) }
      expect colors_along("chart", strip(grown(bar, -3.0), :top), 20)
        .any(color => color.distance(ink) < 8.0)
    }
  }
}
