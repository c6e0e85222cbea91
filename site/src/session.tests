// Which tries go in the logbook.
import test_tabs { BrowserTab, css, wait }
import ./helpers { every_edge, follow_link, glimpse_next, logged, open_ride, play_ride, reload }

with test_tabs

const lobby_warning = "You’ve seen this ride before, so it won’t go in your logbook."
const reveal_note = "You’d seen this ride before, so this try isn’t in your logbook."

test "a ride that's reloaded after its first floor is revealed in full, and isn't logged" {
  tab = open_ride(1)
  glimpse_next(tab)
  reload(tab)
  was_warned = tab.is_visible(lobby_warning)
  play_ride(tab, 1, every_edge(10))
  expect tab.texts(css("h1")) == ["Your memory added 29% to what the doors showed, and lost 0%."]
  expect logged(tab) == []
  expect was_warned and tab.is_visible(reveal_note)
}

// Plays on to the reveal from the lobby or any floor. It moves one edge `mark` cm outward, and the
// untouched ones cancel out, so the two totals of an entry add up to the mark of the try that made
// it.
fn finish(tab: BrowserTab, mark: Int) {
  while not tab.is_visible("Revisit the kitchens") { glimpse_next(tab) }
  tab.click("Revisit the kitchens")
  wait(1s)
  for _ in 0..mark { tab.press_in("Left edge", "left") }
  for _ in 0..4 { helpers.keep_frame(tab) }
  expect tab.is_visible("Part three · The reveal")
}

fn marks_logged(tab: BrowserTab) -> List<Int> {
  logged(tab).map(entry => entry.cutting + entry.clear)
}

type Move =
  | watch_a_floor
  | finish
  | reload
  | reload_on_the_way_up
  | close_and_reopen
  | see_another_ride

type Tab = one | other
type Moves = List<(Tab, Move)> where it.size <= 8

test "whatever two tabs do, just the try that first showed a ride is logged" (moves: Moves) {
  set_time_limit(120s)
  var tabs = [open_ride(1), open_ride(1)]

  // Each try has a number, which is its mark.
  var tries = [1, 2]
  var first_to_show: Int? = none
  var marks = List<Int>()
  for (which, move) in moves + [(Tab.one, Move.finish), (Tab.other, Move.finish)] {
    at = Int(which)
    (tab, mark) = (tabs[at], tries[at])
    is_seen = first_to_show is not none
    expect tab.is_visible(lobby_warning) == (is_seen and tab.is_visible("Start the ride"))
    if move is :watch_a_floor | :finish and not is_seen { first_to_show = mark }
    match move {
      :watch_a_floor => if not tab.is_visible("Revisit the kitchens") { glimpse_next(tab) }
      :finish => {
        finish(tab, mark)
        if first_to_show == mark { marks.push(mark) }
        expect marks_logged(tab) == marks
        expect tab.is_visible(reveal_note) == (first_to_show != mark)
        reload(tab)
      }
      :reload => reload(tab)
      :reload_on_the_way_up => {
        tab.click(css(".call"))
        wait(1s)
        reload(tab)
      }
      :close_and_reopen => {
        tab.close()
        tabs[at] = open_ride(1)
      }
      :see_another_ride => {
        follow_link(tab, "/?ride=2")
        glimpse_next(tab)
        follow_link(tab, "/?ride=1")
      }
    }

    if move != :watch_a_floor { tries[at] = max(tries[0], tries[1]) + 1 }
  }
}

test "a ride is seen from the frame in which its first kitchen is drawn, and no sooner" {
  (tab, other) = (open_ride(1), open_ride(1))
  tab.click("Start the ride")
  while tab.count(css(".scene:not(.decor-cream)")) == 0 {
    expect not other.is_visible(lobby_warning)
    wait(100ms)
  }

  tab.close()
  reload(other)
  expect other.is_visible(lobby_warning)
}
