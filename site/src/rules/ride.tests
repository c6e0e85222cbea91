test "a ride's number decides all of it" {
  expect Ride(7) == Ride(7)
  expect Ride(7).stops != Ride(8).stops
}

test "two frames start around the view and two inside it" (number: RideNumber) {
  stops = Ride(number).stops
  expect stops.count(stop => stop.first_frame().rect.contains(stop.shown.grown(12))) == 2
  expect stops.count(stop => stop.shown.grown(-12).contains(stop.first_frame().rect)) == 2
}

test "any floor may start either way, with any pattern" {
  var seen = Set<(Int, Start)>(), patterns = Set<Pattern>()
  for number in 1..=12 {
    for floor, stop in Ride(number).stops {
      seen.add((floor, stop.start))
      patterns.add(stop.pattern)
    }
  }

  expect seen.size == 8 and patterns.size == 6
}

test "the four kitchens have four colors, and none has the lobby's" (number: RideNumber) {
  decors = Set.of(Ride(number).stops.map(stop => stop.decor))
  expect decors.size == 4 and not decors.has(decor.lobby)
}
