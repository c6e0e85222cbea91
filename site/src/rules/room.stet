// The measurements that every kitchen shares.
import ./rect { Rect }

pub const width = 560
pub const height = 336

// Where the wall meets the floor.
pub const floor_line = 300

pub const whole = Rect { left: 0, top: 0, right: width, bottom: height }

// The wall between the cornice and the skirting board.
pub const wall = Rect { left: 0, top: 8, right: width, bottom: floor_line - 10 }
