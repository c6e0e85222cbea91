fn kitchen_for(seed: u32) -> List<Thing> {
  var rng = random.new(seed)
  furnish(edit rng)
}

test "every kitchen has a table, a shelf and two curtains, all inside the room" (seed: u32) {
  things = kitchen_for(seed)
  expect things.count(thing => thing.kind == :table) == 1
  expect things.count(thing => thing.kind == :curtain) == 2
  expect things.any(thing => thing.kind is :long_shelf | :short_shelf)
  expect things.all(thing => room.whole.contains(thing.box()))
}

table may_overlap(back: Kind, front: Kind) -> Bool {
  :chair          | :table   => true
  :window or :rod | :curtain => true
  _               | _        => false
}

test "things overlap only where a chair is tucked in or a curtain hangs" (seed: u32) {
  things = kitchen_for(seed)
  for i, front in things {
    for back in things[..i] {
      if back.box().overlaps(front.box()) { expect may_overlap(back.kind, front.kind) }
    }
  }
}

// The claims say that a cutting edge runs through a solid part. This is why the player sees it cut.
test "nothing stands in front of a solid part" (seed: u32) {
  things = kitchen_for(seed)
  for i, back in things {
    hiding = things[i + 1..].filter(front => front.box().overlaps(back.solid()))
    expect (back.kind, hiding) == (back.kind, [])
  }
}

test "a seed always gives the same kitchen, and the next seed gives another" (seed: u16) {
  expect kitchen_for(seed) == kitchen_for(seed)
  expect kitchen_for(seed) != kitchen_for(u32(seed) + 1)
}

test "no kitchen has two radios, or two teapots" (seed: u32) {
  things = kitchen_for(seed)
  kind = each(Kind.radio, Kind.teapot)
  expect things.count(thing => thing.kind == kind) <= 1
}
