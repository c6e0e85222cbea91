// A player's way through one ride. No step changes the ride, so no thing moves between the glimpse
// and the test.
import ./door_time { DoorTime }
import ./frame { Frame, fits }
import ./rect { Rect, Side }
import ./ride { Ride, floors }
import ./stop { Stop }

pub type Phase = glimpsing | framing | finished

// Which try at its ride a game is. That's settled as the doors begin to open on the first kitchen.
pub type Attempt = not_begun | first | later

pub type Game {
  pub readonly ride: Ride,
  pub readonly doors: DoorTime,
  pub readonly attempt: Attempt,
  pub readonly phase: Phase,
  pub readonly glimpsed: Int,
  pub readonly frame: Frame,
  pub readonly answers: List<Rect>,
}
  claim 0 <= @glimpsed <= floors
  // No whole room is shown until every glimpse is over.
  claim if @phase == :glimpsing { @answers.is_empty() } else { @glimpsed == floors }
  // Nothing is revealed until every kitchen has its one answer.
  claim @answers.size <= floors and (@phase == :finished) == (@answers.size == floors)
  // Until then, the first kitchen's frame waits where it starts.
  claim if @phase == :glimpsing { @frame == @ride.stops[0].first_frame() }
  // Every answer is a frame that the player could have made.
  claim every answer in @answers { fits(answer) }

pub fn Game.new(take ride: Ride, doors: DoorTime) -> Game {
  claim result.ride == ride and result.phase == :glimpsing and result.glimpsed == 0
  claim result.doors == doors and result.attempt == :not_begun

  frame = ride.stops[0].first_frame()
  Game { ride, doors, attempt: :not_begun, phase: :glimpsing, glimpsed: 0, frame, answers: [] }
}

// Once the doors have opened, their time holds for the whole ride.
pub fn Game.choose_doors(edit self, choice: DoorTime) {
  claim identical(self, Game {
    ..old self,
    doors: if @attempt == :not_begun { choice } else { old @doors },
  })

  if @attempt == :not_begun { @doors = choice }
}

pub fn Game.begin(edit self, is_first_sight: Bool) {
  require @attempt == :not_begun
  claim identical(self, Game { ..old self, attempt: if is_first_sight { :first } else { :later } })

  @attempt = if is_first_sight { :first } else { :later }
}

pub fn Game.next_glimpse(self) -> read Stop? {
  claim if @glimpsed < floors { result == @ride.stops[@glimpsed] } else { result is none }

  @ride.stops.get(@glimpsed)
}

// The kitchens are revisited in the order that they were glimpsed, so each waits about as long.
pub fn Game.being_framed(self) -> read Stop? {
  // It's the kitchen that the next answer will be scored against.
  claim if @phase == :framing { result == @ride.stops[@answers.size] } else { result is none }

  if @phase != :framing { return none }
  @ride.stops.get(@answers.size)
}

pub fn Game.finish_glimpse(edit self) {
  claim identical(self, Game { ..old self, glimpsed: min(old @glimpsed + 1, floors) })

  if @glimpsed < floors { @glimpsed += 1 }
}

pub fn Game.start_framing(edit self) {
  claim identical(self, Game { ..old self, phase: @phase })
  claim @phase
    == if old @phase == :glimpsing and @glimpsed == floors { :framing } else { old @phase }

  if @phase == :glimpsing and @glimpsed == floors { @phase = :framing }
}

pub fn Game.move_edge(edit self, side: Side, at: Int) {
  claim identical(self, Game { ..old self, frame: @frame })
  claim if @phase == :framing {
    frame.is_moved(old @frame.rect, @frame.rect, side, at)
  } else {
    @frame == old @frame
  }

  if @phase == :framing { @frame.move(side, at) }
}

// Takes the frame as this kitchen's answer, and goes on to the next.
pub fn Game.keep_frame(edit self) {
  claim identical(@ride, old @ride) and @doors == old @doors and @attempt == old @attempt
  claim if old @phase == :framing {
    @answers == old @answers + [old @frame.rect]
  } else {
    identical(self, old self)
  }

  claim if old @phase == :framing and @phase == :framing {
    @frame == @ride.stops[@answers.size].first_frame()
  }

  if @phase != :framing { return }
  @answers.push(@frame.rect)
  if @answers.size < floors {
    @frame = @ride.stops[@answers.size].first_frame()
  } else {
    @phase = :finished
  }
}
