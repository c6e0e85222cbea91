import ./kitchen

const doorway = Rect { left: 100, top: 120, right: 260, bottom: 240 }

fn kinds_of(side: Side, thing: Thing) -> List<EdgeKind> {
  EdgeKind.all.filter(kind => has_kind(doorway, side, kind, [thing]))
}

fn table_at(left: Int) -> Thing { Thing { kind: :table, left, top: 226 } }

test "an edge is cutting well inside a thing, clear well away from it, and neither in between" {
  expect kinds_of(:right, table_at(200)) == [:cutting]
  expect kinds_of(:right, table_at(249)) == [:cutting]
  expect kinds_of(:right, table_at(250)) == []
  expect kinds_of(:right, table_at(264)) == []
  expect kinds_of(:right, table_at(265)) == [:clear]
}

test "an edge doesn't cut what lies beyond its ends" {
  expect kinds_of(:bottom, table_at(200)) == [:cutting]
  expect kinds_of(:bottom, table_at(300)) == [:clear]
  expect kinds_of(:left, Thing { kind: :long_shelf, left: 50, top: 60 }) == [:clear]
}

test "an edge through a mug, or between a table's legs, is neither kind" {
  expect kinds_of(:left, Thing { kind: :mug, left: 94, top: 150 }) == []
  expect kinds_of(:bottom, Thing { kind: :table, left: 120, top: 190 }) == []
}

test "an edge along a curtain doesn't cut the window that's behind it" {
  // The window's last 12 cm are in the doorway, and the curtain hangs over all of them.
  things = [
    Thing { kind: :window, left: 36, top: 80 },
    Thing { kind: :curtain, left: 100, top: 72 },
  ]
  expect not has_kind(doorway, :left, :cutting, things)
}

test "an edge that reaches the skirting board isn't on bare wall" {
  expect has_kind(Rect { ..doorway, bottom: 285 }, :left, :clear, [])
  expect not has_kind(Rect { ..doorway, bottom: 286 }, :left, :clear, [])
}

test "an empty room has no fair view" {
  var rng = random.new(1)
  expect find(edit rng, :left_and_top, []) is none
}

// The search for a ride only ends if this is so.
test "plenty of kitchens have a fair view with each pattern" {
  pattern = each(Pattern.all)
  var rng = random.new(7), found = 0
  for _ in 0..100 {
    things = kitchen.furnish(edit rng)
    if find(edit rng, pattern, things) is not none { found += 1 }
  }

  expect found >= 10
}
