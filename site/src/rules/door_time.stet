// How long the doors stay fully open on each floor.
import json { Json }

pub table DoorTime | title: Str  | time: Duration | in_link: Str {
  glance           | "1 second"  | 1s             | "1"
  usual            | "2 seconds" | 2s             | "2"
  long             | "4 seconds" | 4s             | "4"
}

pub DoorTime is Json {
  glance as "1s"
  usual as "2s"
  long as "4s"
}

// Reads the value of a link's `doors`.
pub fn DoorTime.from_link(value: Str?) -> DoorTime {
  claim every doors: DoorTime {
    if value == doors.in_link { result == doors }
  }

  claim result == :usual or value == result.in_link

  DoorTime.all.first_where(doors => value == doors.in_link) else :usual
}
