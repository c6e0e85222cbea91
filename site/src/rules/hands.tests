test "a side wins from the first lead that's large enough, whatever the ties" {
  (ahead, behind) = each((6, 0), (8, 1), (273, 227))
  tied = each(0, 400)
  expect Hands { above: ahead, below: behind, tied }.verdict() == :above
  expect Hands { above: behind, below: ahead, tied }.verdict() == :below
  expect Hands { above: ahead - 1, below: behind, tied }.verdict() == :could_be_luck
  expect Hands { above: behind, below: ahead - 1, tied }.verdict() == :could_be_luck
}

test "nobody wins if everyone is tied" {
  expect Hands { above: 0, below: 0, tied: each(0, 1, 500) }.verdict() == :could_be_luck
}

// `chances` is a row of Pascal's triangle, scaled to add up to 1.
test "people with no lean are told of one less than once in twenty, in any class up to 500" {
  var chances: List<F64> = [1.0]
  for size in 1..=500 {
    (if_below, if_above) = (chances + [0.0], [0.0] + chances)
    chances = List.filled_by(size + 1, above => (if_below[above] + if_above[above]) / 2.0)
    var misled = 0.0
    for above, chance in chances {
      hands = Hands { above, below: size - above, tied: 0 }
      if hands.verdict() != :could_be_luck { misled += chance }
    }

    expect misled < 0.05
  }
}

test "a total of one centimeter is a hand, though its average rounds to nothing" {
  rides = [(1, 0), (0, 1), (5, 5), (-1, 0), (3, -3), (-4, 2)].map(((cutting, clear)) => {
    Figures { shown: 1, imagined: 0, lost: 0, cutting, clear }
  })

  expect shows(rides) == Shows {
    lean: Hands { above: 3, below: 2, tied: 1 },
    cut: Hands { above: 2, below: 3, tied: 1 },
  }
}
