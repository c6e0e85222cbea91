// Which tries go in the logbook.
import test_tabs { css }
import ./helpers { every_edge, glimpse_next, logged, open_ride, play_ride, reload }

with test_tabs

const lobby_warning = "You’ve seen this ride before, so it won’t go in your logbook."
const reveal_note = "You’d seen this ride before, so this try isn’t in your logbook."

test "a ride that's reloaded after its first floor is revealed in full, and isn't logged" {
  tab = open_ride(1)
  glimpse_next(tab)
  reload(tab)
  was_warned = tab.is_visible(lobby_warning)
  play_ride(tab, 1, every_edge(10))
  expect tab.texts(css("h1")) == ["Your memory added 29% to what the doors showed, and lost 0%."]
  expect logged(tab) == []
  expect was_warned and tab.is_visible(reveal_note)
}
