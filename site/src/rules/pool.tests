import ./helpers { line_for, roll_from }

fn pools_of(lines: [Text]) -> List<Pool> {
  pools((roll_from(lines.join("\n")) else panic("it's over the limit")).people)
}

test "pools go by ride and then time, as numbers" {
  rides = [(10, 1), (9, 4), (9, 1), (100, 2), (9, 2), (9, 4)]
  lines = List.filled_by(6, i => line_for("P{i}", i, 0, ride: rides[i].0, seconds: rides[i].1))
  expect pools_of(lines)
      .map(pool => "{pool.ride} {pool.doors.in_link} {pool.totals(:cutting).sum() / 8}")
    == ["9 1 2", "9 2 4", "9 4 6", "10 1 0", "100 2 3"]
  expect pools([]) == []
}

// These average 0.375 and 0.5 cm. Rounded first, to 0 and 1, their middle would round to 1.
test "averages aren't rounded before their median is found" {
  expect median([3, 4], 8) == 0 and median([-4, -3], 8) == 0
  expect median([3, 5], 8) == 1 and median([-3, -5], 8) == -1
}

test "one wild person doesn't move the median" {
  expect median([16, each(24, 4000), 8], 8) == 2
  expect median([each(8, -4000), 32, 16, 40], 8) == 3
}

test "cutting minus clear is the median of people's differences, and not the medians' difference" {
  [pool] = pools_of([line_for("A", 10, 9), line_for("B", 5, 0), line_for("C", 0, -1)])
    else panic("they aren't in one pool")
  expect Measure.all.map(measure => pool.middle(measure)) == [3, 5, 0, 1]
}
