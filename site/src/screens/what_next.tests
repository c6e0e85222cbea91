import test_tabs { BrowserTab, css, role }
import ../helpers { keep_frame, open_ride, reach_framing, rect_drawn }

with test_tabs

// Plays without moving an edge, and returns where each frame started.
fn hurry_through(tab: BrowserTab) -> List<Text> {
  reach_framing(tab)
  List.filled_by(4, _ => {
    frame = tab.attribute(css(".frame"), "d") else panic("there's no frame")
    keep_frame(tab)
    frame
  })
}

test "riding again starts in the lobby, with other kitchens and an address that names no ride" {
  set_time_limit(120s)
  tab = open_ride(1)
  first = hurry_through(tab)
  tab.click("Ride again, with new kitchens")
  expect tab.is_visible("Start the ride") and tab.texts(css(".floor-lamp.lit")) == ["L"]
  expect tab.count(css(".decor-cream")) == 1 and tab.address() == "/"
  expect hurry_through(tab) != first
}

test "the copied link gives a friend the same ride, from its start" {
  set_time_limit(120s)
  tab = open_ride(1)
  _ = hurry_through(tab)
  tab.click("Ride again, with new kitchens")
  frames = hurry_through(tab)
  tab.click("Copy this ride for a friend")
  expect tab.has_text(css(".what-next"), "Copied.")
  expect tab.texts(css(".address")) == [tab.copied() else "nothing"]
  (_, number) = (tab.copied() else "").cut_text("/?ride=")
  friend = open_ride((number else "").to_int() else panic("the link has no number"))
  expect hurry_through(friend) == frames
}
