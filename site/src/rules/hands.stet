// A show of hands counts which way each person or ride went, and tells a lean from luck.
import ./figures { Figures }

pub data Hands { above: Size, below: Size, tied: Size }

pub type Verdict = above | below | could_be_luck

// With no lean, each hand is a coin's toss, and a lead's standard deviation is the root of their
// number. A side has to lead by two of those, once one is taken off for counting in whole hands.
spec fn wins(side: Int, other: Int) -> Bool {
  side > other and (side - other - 1) * (side - other - 1) >= 4 * (side + other)
}

pub fn Hands.verdict(self) -> Verdict {
  claim (result == :above) == wins(@above, @below)
  claim (result == :below) == wins(@below, @above)

  // Five hands or fewer never show a lean, even if they all agree, and nor does a near tie.
  claim if result != :could_be_luck { @above + @below > 5 and (@above - @below).abs() > 5 }

  lead = (@above - @below).abs()
  if lead == 0 or (lead - 1) * (lead - 1) < 4 * (@above + @below) { return :could_be_luck }
  if @above > @below { :above } else { :below }
}

// `lean` has too wide above too tight, and `cut` has the cutting edges above the clear ones.
pub data Shows { lean: Hands, cut: Hands }

pub fn shows(rides: [Figures]) -> Shows {
  claim result.lean.above == rides.count(ride => ride.cutting + ride.clear > 0)
  claim result.lean.below == rides.count(ride => ride.cutting + ride.clear < 0)
  claim result.lean.tied == rides.count(ride => ride.cutting + ride.clear == 0)
  claim result.cut.above == rides.count(ride => ride.cutting > ride.clear)
  claim result.cut.below == rides.count(ride => ride.cutting < ride.clear)
  claim result.cut.tied == rides.count(ride => ride.cutting == ride.clear)

  Shows {
    lean: by_sign(rides.map(ride => ride.cutting + ride.clear)),
    cut: by_sign(rides.map(ride => ride.cutting - ride.clear)),
  }
}

fn by_sign(amounts: [Int]) -> Hands {
  // Everyone puts up one hand.
  claim result.above + result.below + result.tied == amounts.size

  Hands {
    above: amounts.count(amount => amount > 0),
    below: amounts.count(amount => amount < 0),
    tied: amounts.count(amount => amount == 0),
  }
}
