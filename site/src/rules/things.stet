// The things that a kitchen can hold.
import ./rect { Rect }
import ./room

// A thing is drawn inside a box of this width and height. From its top down to `solid_to`, it
// fills that box from side to side, apart from a rim. That's 0 for a thing that's too small or too
// open for an edge to count as cutting it.
pub table Kind | noun: Str      | width: Int | height: Int | solid_to: Int {
  table        | "table"        | 110        | 74          | 26
  chair        | "chair"        | 38         | 90          | 0
  stove        | "stove"        | 60         | 88          | 84
  counter      | "counter"      | 56         | 88          | 84
  sink         | "sink"         | 108        | 88          | 84
  fridge       | "fridge"       | 62         | 146         | 138
  window       | "window"       | 76         | 98          | 96
  curtain      | "curtain"      | 32         | 112         | 106
  rod          | "curtain rod"  | 128        | 6           | 0
  long_shelf   | "shelf"        | 104        | 15          | 5
  short_shelf  | "shelf"        | 60         | 15          | 5
  plate_rack   | "plate rack"   | 84         | 66          | 66
  cupboard     | "cupboard"     | 58         | 62          | 62
  landscape    | "painting"     | 46         | 36          | 36
  still_life   | "painting"     | 30         | 38          | 38
  calendar     | "calendar"     | 26         | 40          | 0
  clock        | "clock"        | 30         | 30          | 0
  pans         | "rail of pans" | 58         | 42          | 0
  lamp         | "lamp"         | 38         | 66          | 0
  ivy          | "ivy"          | 34         | 78          | 0
  tap          | "tap"          | 22         | 20          | 0
  kettle       | "kettle"       | 24         | 22          | 0
  pot          | "stockpot"     | 26         | 19          | 0
  toaster      | "toaster"      | 24         | 17          | 0
  bread        | "loaf"         | 26         | 13          | 0
  teapot       | "teapot"       | 26         | 18          | 0
  fruit        | "fruit bowl"   | 28         | 18          | 0
  flowers      | "flowers"      | 22         | 30          | 0
  mug          | "mug"          | 12         | 10          | 0
  jar          | "jar"          | 13         | 18          | 0
  bottle       | "bottle"       | 8          | 23          | 0
  jug          | "jug"          | 17         | 20          | 0
  bowls        | "bowls"        | 19         | 14          | 0
  books        | "cookbooks"    | 23         | 22          | 0
  herb         | "basil"        | 18         | 23          | 0
  radio        | "radio"        | 28         | 19          | 0
  cat          | "cat"          | 27         | 30          | 0
}

// The things that every view is cropped through at least one of.
pub fn Kind.is_landmark(self) -> Bool { self is :table | :long_shelf | :short_shelf | :curtain }

// Nobody has three radios, but anyone may have three jars.
pub fn Kind.may_repeat(self) -> Bool { self is :jar | :bottle | :mug | :bowls | :books | :jug }

// Which of its kitchen's three colors a thing is painted.
pub type Tone = first | second | third

pub type Across = Int where 0 <= it <= room.width
pub type Down = Int where 0 <= it <= room.height

pub data Thing {
  kind: Kind,
  left: Across,
  top: Down,
  tone: Tone = :first,
  is_flipped: Bool = false,
}

// Nothing of the thing is drawn outside this.
pub fn Thing.box(self) -> Rect { Rect.sized(@left, @top, @kind.width, @kind.height) }

// The rim leaves room for rounded corners, and for a worktop that overhangs. A window's rim is the
// part that its curtains hang over.
fn Kind.rim(self) -> Int {
  if self == :window { 12 } else { 3 }
}

// No wall shows inside this, and nothing stands in front of it. It's empty if the thing has no
// solid part.
pub fn Thing.solid(self) -> Rect {
  Rect {
    left: @left + @kind.rim(),
    top: @top + 1,
    right: @left + @kind.width - @kind.rim(),
    bottom: @top + @kind.solid_to,
  }
}
