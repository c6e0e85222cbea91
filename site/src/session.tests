// Which tries go in the logbook.
import random
import test_tabs { BrowserTab, css, open_blank_tab, role, wait }
import ./helpers {
  every_edge, follow_link, glimpse_next, keep_every_frame, kitchens_showing, lobby_warning, logged,
  old_logbook, open_ride, play_by_keys, reload,
}

with test_tabs

const reveal_note = "You’d seen this ride before, so this try isn’t in your logbook."

test "a ride that's reloaded after its first floor is revealed in full, and isn't logged" {
  tab = open_ride(1)
  glimpse_next(tab)
  reload(tab)
  was_warned = tab.is_visible(lobby_warning)
  play_by_keys(tab, 1, every_edge(10))
  expect tab.texts(css("h1")) == ["Your memory added 29% to what the doors showed, and lost 0%."]
  expect logged(tab) == []
  expect was_warned and tab.is_visible(reveal_note)
}

test "a reload in the lobby doesn't make a ride seen, and another time doesn't make another ride" {
  tab = open_ride(1)
  reload(tab)
  expect not tab.is_visible(lobby_warning)
  finish(tab, 1)
  expect marks_logged(tab) == [1] and not tab.is_visible(reveal_note)
  first_try = logged(tab)
  follow_link(tab, "/?ride=1&doors=4")
  expect tab.is_visible(lobby_warning)
  play_by_keys(tab, 1, every_edge(10), doors: :long)
  expect tab.is_visible(reveal_note)
  expect logged(tab) == first_try and first_try[0].doors == DoorTime.usual
}

test "the tab that first showed a ride logs it, even if another finishes sooner" {
  (first, second) = (open_ride(1), open_ride(1))
  glimpse_next(first)
  finish(second, 2)
  expect logged(second) == [] and second.is_visible(reveal_note)
  finish(first, 1)
  expect marks_logged(first) == [1] and not first.is_visible(reveal_note)
}

test "a ride in an old logbook has been seen, and its entry is left alone" {
  tab = open_ride(77)
  tab.store(:local, "logbook", old_logbook)
  expect tab.is_visible(lobby_warning)
  finish(tab, 1)
  expect tab.is_visible(reveal_note) and tab.stored(:local, "logbook") == old_logbook
}

test "a new entry keeps its sixteen errors, and an old one beside it has none" {
  tab = open_ride(1)
  tab.store(:local, "logbook", old_logbook)
  play_by_keys(tab, 1, helpers.mixed_errors)
  expect logged(tab)[0].errors is none
  expect logged(tab)[1].errors?.map(error => Int(error))
    == [32, 10, 5, -6, -8, 0, 20, 14, 12, 9, -40, 3, 25, -4, 18, 2]
}

test "a tab that didn't hear of another's glimpse still doesn't log its own" {
  tab = open_ride(1)
  tab.store(:local, "seen", `{"rides":[1]}`, is_heard: false)
  finish(tab, 1)
  expect logged(tab) == [] and tab.is_visible(reveal_note)
}

test "a tab that didn't hear that the logbook was cleared still logs a ride that was in it" {
  tab = open_ride(77)
  tab.store(:local, "logbook", old_logbook)
  tab.store(:local, "logbook", `{"entries":[]}`, is_heard: false)
  finish(tab, 1)
  expect marks_logged(tab) == [1]
}

test "the new ride that follows a later try is logged" {
  tab = open_ride(1)
  glimpse_next(tab)
  reload(tab)
  finish(tab, 1)
  tab.click("Ride again, with new kitchens")
  expect not tab.is_visible(lobby_warning)
  finish(tab, 2)
  expect marks_logged(tab) == [2] and not tab.is_visible(reveal_note)
}

test "clearing the logbook forgets what was seen, and keeping it doesn't" {
  set_time_limit(120s)
  tab = open_ride(9)
  glimpse_next(tab)
  for number in [1, 2] {
    follow_link(tab, "/?ride={number}")
    finish(tab, 0)
  }

  lobbies = [open_ride(9), open_ride(1)]
  for (answer, is_warned) in [("Keep it", true), ("Clear it", false)] {
    tab.click("Clear the logbook")
    tab.click(answer)
    for lobby in lobbies {
      reload(lobby)
      expect lobby.is_visible(lobby_warning) == is_warned
    }
  }

  for lobby in lobbies { finish(lobby, 0) }
  expect logged(lobbies[1]).map(entry => entry.ride) == [9, 1]
}

test "a ride that's forgotten while it's under way is still logged only once" {
  (first, second) = (open_ride(1), open_ride(1))
  glimpse_next(first)
  second.store(:local, "seen", none)
  finish(second, 2)
  finish(first, 1)
  expect marks_logged(first) == [2] and first.is_visible(reveal_note)
}

test "with storage full, no notice disturbs the glimpses, and one comes with the reveal" {
  (full, roomy) = (open_ride(1), open_blank_tab(browser: "another"))
  full.set_storage_full(true)
  follow_link(roomy, "/?ride=1")
  for tab in [full, roomy] { glimpse_next(tab) }
  expect full.screen() == roomy.screen()
  finish(full, 1)
  expect not full.is_visible(reveal_note)
  expect full.has_text(role(:alert), "couldn't be saved")
}

test "damaged sightings don't harm the logbook" {
  tab = open_ride(77)
  tab.store(:local, "logbook", old_logbook)
  tab.store(:local, "seen", each("[1,", `{"rides":[0]}`))
  expect tab.is_visible(lobby_warning)
  follow_link(tab, "/?ride=1")
  glimpse_next(tab)
  reload(tab)
  expect tab.is_visible(lobby_warning) and tab.stored(:local, "logbook") == old_logbook
}

// Plays on to the reveal from the lobby or any floor. It moves one edge `mark` cm outward, and the
// untouched ones cancel out, so the two totals of an entry add up to the mark of the try that made
// it.
fn finish(tab: BrowserTab, mark: Int) {
  while not tab.is_visible("Revisit the kitchens") { glimpse_next(tab) }
  tab.click("Revisit the kitchens")
  wait(1s)
  for _ in 0..mark { tab.press_in("Left edge", "left") }
  keep_every_frame(tab)
  expect tab.is_visible("Part three · The reveal")
}

fn marks_logged(tab: BrowserTab) -> List<Int> {
  logged(tab).map(entry => entry.figures.value.cutting + entry.figures.value.clear)
}

type Move =
  | watch_a_floor
  | finish
  | reload
  | reload_on_the_way_up
  | close_and_reopen
  | see_another_ride

// A run takes seconds, so this draws a few lists of moves, where a parameter would get 200.
test "whatever two tabs do, just the try that first showed a ride is logged" {
  set_time_limit(120s)
  var rng = random.new(each(1..=16))
  moves = List.filled_by(6, _ => (rng.below(2), Move.all[rng.below(Move.all.size)]))
  var tabs = [open_ride(1), open_ride(1)]

  // Each try has a number, which is its mark.
  var tries = [1, 2]
  var first_to_show: Int? = none
  var marks = List<Int>()
  for (at, move) in moves + [(0, Move.finish), (1, Move.finish)] {
    (tab, mark) = (tabs[at], tries[at])
    is_seen = first_to_show is not none
    expect tab.is_visible(lobby_warning) == (is_seen and tab.is_visible("Start the ride"))
    if move is :watch_a_floor | :finish and not is_seen { first_to_show = mark }
    match move {
      :watch_a_floor => if not tab.is_visible("Revisit the kitchens") { glimpse_next(tab) }
      :finish => {
        finish(tab, mark)
        if first_to_show == mark { marks.push(mark) }
        expect marks_logged(tab) == marks
        expect tab.is_visible(reveal_note) == (first_to_show != mark)
        reload(tab)
      }
      :reload => reload(tab)
      :reload_on_the_way_up => {
        tab.click(css(".call"))
        wait(1s)
        reload(tab)
      }
      :close_and_reopen => {
        tab.close()
        tabs[at] = open_ride(1)
      }
      :see_another_ride => {
        follow_link(tab, "/?ride=2")
        glimpse_next(tab)
        follow_link(tab, "/?ride=1")
      }
    }

    if move != :watch_a_floor { tries[at] = max(tries[0], tries[1]) + 1 }
  }
}

test "a ride is seen from the frame in which its first kitchen is drawn, and no sooner" {
  (tab, other) = (open_ride(1), open_ride(1))
  tab.click("Start the ride")
  while kitchens_showing(tab) == 0 {
    expect not other.is_visible(lobby_warning)
    wait(100ms)
  }

  tab.close()
  reload(other)
  expect other.is_visible(lobby_warning)
}
