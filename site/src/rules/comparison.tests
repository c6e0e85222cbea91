fn group_of(overshoots: [Int]) -> Group {
  Group {
    edges: overshoots.map(overshoot => Edge { floor: 1, side: :left, kind: :clear, overshoot }),
  }
}

test "wide and tight edges cancel in the lean, but not in the miss" {
  mixed = group_of([10, -10, 7, -1])
  expect mixed.mean_overshoot() == 2 and mixed.mean_miss() == 7
  expect group_of([-10, 10, -7, 1]).mean_overshoot() == -2
}

test "the chart reaches the next round number, on either side" {
  expect chart_reach(group_of([0]).edges) == 20
  expect chart_reach(group_of([12, -41]).edges) == 50
}

test "the finding names the kind that lay farther out, if they differ by 3 cm" {
  expect finding(1, -2).starts_with("Your edges lay 3 cm farther out where the doorway cut")
  expect finding(-9, -4).starts_with("Your edges lay 5 cm farther out where the doorway crossed")
  expect finding(each(3, 7), 5).starts_with("Your edges lay about as far out")
}

test "the verdict leans once the mean is 2 cm from the truth" {
  expect verdict(group_of([0, 0])).starts_with("Every edge is exactly")
  expect verdict(group_of([9, -5])).starts_with("Your edges were 2 cm too wide")
  expect verdict(group_of([-9, 5])).starts_with("Your edges were 2 cm too tight")
  expect verdict(group_of([9, each(-7, -9, -11)]))
    .starts_with("Your wide edges and your tight ones")
}

test "a player with no tight edge isn't told that her tight edges cancel her wide ones" {
  said = verdict(group_of([20] + List.filled(15, 0)))
  expect said.starts_with("Your edges were less than 2 cm off") and not said.contains("cancel out")
}

// Errors this small fall on both sides of each of the verdict's limits.
type Slip = Int where -4 <= it <= 4

test "all that the verdict says is true of the edges" (first: Slip, others: List<Slip>) {
  errors = ([first] + others).map(error => Int(error))
  said = verdict(group_of(errors))
  if said.contains("wide") { expect errors.any(error => error > 0) }
  if said.contains("tight") { expect errors.any(error => error < 0) }
  if said.contains("outward") { expect errors.sum() >= errors.size }
  if said.contains("inward") { expect errors.sum() <= -errors.size }
  if said.contains("cancel out") { expect errors.sum().abs() < 2 * errors.size }
  if said.contains("cm off") { expect errors.sum(error => error.abs()) < 2 * errors.size }
  expect said.contains("exactly") == errors.all(error => error == 0)
}
