test "a game glimpses every kitchen, then frames each in the same order" {
  var game = Game(Ride(1), :usual)
  stops = Ride(1).stops
  for stop in stops {
    expect game.next_glimpse() == stop and game.being_framed() is none
    game.finish_glimpse()
  }

  expect game.next_glimpse() is none
  game.start_framing()
  for stop in stops {
    expect game.being_framed() == stop and game.frame == stop.first_frame()
    for side in Side.all { game.move_edge(side, stop.shown.edge(side)) }
    game.keep_frame()
  }

  expect game.phase == :finished and game.answers == stops.map(stop => stop.shown)
}

test "steps that come too early do nothing" {
  var game = Game(Ride(1), :usual)
  game.start_framing()
  game.move_edge(:left, 0)
  game.keep_frame()
  expect game == Game(Ride(1), :usual)
}
