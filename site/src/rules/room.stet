// The measurements that every kitchen shares.
import ./rect { Rect }

pub const width = 560
pub const height = 336

// Where the wall meets the floor.
pub const floor_line = 300

pub const whole = Rect { left: 0, top: 0, right: width, bottom: height }

// The wall between the cornice and the skirting board.
pub const wall = Rect { left: 0, top: 8, right: width, bottom: floor_line - 10 }

// A part of the room that has the whole room's shape, with `subject` as near its middle as can be.
pub fn close_up(subject: Rect) -> Rect {
  require whole.contains(subject) and not subject.is_empty()
  claim result.contains(subject) and whole.contains(result)
  claim result.width() * height == result.height() * width

  // The room is five across to three down.
  unit = max((subject.width() + 4) / 5, (subject.height() + 2) / 3)
  left = subject.left - (5 * unit - subject.width()) / 2
  top = subject.top - (3 * unit - subject.height()) / 2
  Rect.sized(left.clamp(0, width - 5 * unit), top.clamp(0, height - 3 * unit), 5 * unit, 3 * unit)
}
