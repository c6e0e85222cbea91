test "a share is rounded, but never down to nothing" {
  expect [0, 4, 5, 245, 1500].map(part => percent(part, 1000))
    == ["0%", "under 1%", "1%", "25%", "150%"]
}

test "things with one name are counted together" {
  kinds: List<things.Kind> = [:jar, :long_shelf, :clock, :short_shelf, :jar]
  expect inventory(kinds.map(kind => Thing { kind, left: 0, top: 0 })) == "jar ×2, shelf ×2, clock"
  expect names(kinds.map(kind => Thing { kind, left: 0, top: 0 })) == "jar, shelf and clock"
}
