// How long the doors stay fully open on each floor.
import json { Json }

pub table Look | title: Str  | time: Duration | in_link: Str {
  glance       | "1 second"  | 1s             | "1"
  usual        | "2 seconds" | 2s             | "2"
  long         | "4 seconds" | 4s             | "4"
}

pub Look is Json {
  glance as "1s"
  usual as "2s"
  long as "4s"
}

// Reads the value of a link's `doors`.
pub fn Look.from_link(doors: Str?) -> Look {
  claim every look: Look {
    if doors == look.in_link { result == look }
  }

  claim result == :usual or doors == result.in_link

  Look.all.first_where(look => doors == look.in_link) else :usual
}
