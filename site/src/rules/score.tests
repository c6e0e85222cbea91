import ./comparison
import ./helpers { finished_game }
import ./ride { Ride }

fn play(answer: fn(Stop) -> Rect) -> List<Recall> { recalls(finished_game(1, answer)) }

fn overshoots(all: [Recall], kind: EdgeKind) -> List<Int> {
  comparison.group(all, kind).edges.map(edge => edge.overshoot)
}

test "a perfect memory imagines nothing and loses nothing" {
  all = play(stop => stop.shown)
  expect areas(all).imagined == 0 and areas(all).lost == 0
  expect overshoots(all, each(EdgeKind.all)) == [0, 0, 0, 0, 0, 0, 0, 0]
  expect all.all(recall => recall.imagined_things().is_empty() and recall.lost_things().is_empty())
}

test "frames that are left as they start lean neither way" {
  all = play(stop => stop.first_frame().rect)
  expect overshoots(all, each(EdgeKind.all)).sum() == 0
}

type Error = Int where -40 <= it <= 40

test "the areas match a count of square centimeters" (
  left: Error,
  top: Error,
  right: Error,
  bottom: Error,
) {
  stop = Ride(1).stops[0]
  shown = stop.shown
  answer = Rect {
    left: shown.left + left,
    top: shown.top + top,
    right: shown.right + right,
    bottom: shown.bottom + bottom,
  }

  var counted = Areas { shown: 0, imagined: 0, lost: 0 }
  for x in shown.left - 40..shown.right + 40 {
    for y in shown.top - 40..shown.bottom + 40 {
      (was_shown, is_framed) = (shown.covers(x, y), answer.covers(x, y))
      if was_shown { counted.shown += 1 }
      if is_framed and not was_shown { counted.imagined += 1 }
      if was_shown and not is_framed { counted.lost += 1 }
    }
  }

  expect areas([Recall { floor: 1, stop, answer }]) == counted
}

test "a thing is only named if it's mostly in one rectangle and not at all in the other" {
  jars = [86, 93, 94, 100].map(left => Thing { kind: :jar, left, top: 20 })
  found = only_in(Rect.sized(0, 0, 100, 100), Rect.sized(0, 0, 87, 100), jars)
  expect found.map(jar => jar.left) == [93]
}

test "means are rounded alike on both sides of zero" {
  expect divide_rounded(10, 4) == 3 and divide_rounded(-10, 4) == -3
  expect divide_rounded(80, 3) == 27
}
