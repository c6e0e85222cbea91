// Steps that the rules' tests share.
import ./game { Game }
import ./rect { Rect, Side }
import ./ride { Ride, RideNumber }
import ./roll { KnownRides, Roll }
import ./stop { Stop }
import ./view { Pattern }

// A result with the same error on every cutting edge, and another on every clear one.
pub fn line_for(
  name: Str,
  cutting: Int,
  clear: Int,
  ride: RideNumber = 1,
  seconds: Int = 2,
) -> Text {
  patterns = if ride == 1 { first_patterns } else { Ride(ride).stops.map(stop => stop.pattern) }
  errors = patterns.flat_map(pattern => {
    Side.all.map(side => if pattern.kind_of(side) == :cutting { "{cutting}" } else { "{clear}" })
  })

  "{ride},{seconds},{errors.join(",")},{name}"
}

const first_patterns: List<Pattern> = [
  :top_and_bottom, :right_and_bottom, :left_and_top, :left_and_right,
]

// One of 500 different results on ride 1, which all have the totals of `line_for`'s. The first and
// third errors are on clear edges, and the second and fourth on cutting ones.
pub fn nth_line(n: Int, cutting: Int, clear: Int) -> Text {
  (across, down) = (n % 25 - 12, n / 25 - 10)
  floor_one = "{clear + across},{cutting + down},{clear - across},{cutting - down}"
  rest = line_for("P{n}", cutting, clear).split(',').list()[6..].join(",")
  "1,2,{floor_one},{rest}"
}

// A result with every edge `error` cm too wide.
pub fn even_line(name: Str, error: Int, ride: RideNumber = 35, seconds: Int = 2) -> Text {
  "{ride},{seconds},{"{error},".repeat(16)}{name}"
}

pub fn roll_from(box: Str) -> Roll? {
  var rides = KnownRides()
  roll.read_box(box, edit rides)
}

pub fn nine_lines() -> List<Text> {
  [
    line_for("Ann", 12, 4), line_for("Bo", 6, 2), line_for("Cy", 9, -1), line_for("Di", 3, 3),
    line_for("Ed", 8, 0), line_for("Flo", 5, 1), line_for("Gus", 2, -1), line_for("Hal", 7, 3),
    line_for("Ivy", -40, -40),
  ]
}

// Plays a ride to its end, with `answer` choosing each frame.
pub fn finished_game(number: RideNumber, answer: fn(Stop) -> Rect) -> Game {
  var played = Game(Ride(number), :usual)
  for _ in 0..4 { played.finish_glimpse() }
  played.start_framing()
  for stop in Ride(number).stops {
    wanted = answer(stop)

    // An edge may have to wait for the opposite one to get out of its way.
    for _ in 0..2 {
      for side in Side.all { played.move_edge(side, wanted.edge(side)) }
    }

    played.keep_frame()
  }

  played
}
