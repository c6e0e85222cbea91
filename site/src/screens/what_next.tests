import test_tabs { BrowserTab, css, open_blank_tab, role }
import ../helpers { follow_link, keep_frame, open_ride, reach_framing, rect_drawn, time_picked }
import ../rules/look { Look }

with test_tabs

// Plays without moving an edge, and returns where each frame started.
fn hurry_through(tab: BrowserTab) -> List<Text> {
  reach_framing(tab)
  List.filled_by(4, _ => {
    frame = tab.attribute(css(".frame"), "d") else panic("there's no frame")
    keep_frame(tab)
    frame
  })
}

test "riding again starts in the lobby, with other kitchens and an address that names no ride" {
  set_time_limit(120s)
  tab = open_ride(1)
  first = hurry_through(tab)
  tab.click("Ride again, with new kitchens")
  expect tab.is_visible("Start the ride") and tab.texts(css(".floor-lamp.lit")) == ["L"]
  expect tab.count(css(".decor-cream")) == 1 and tab.address() == "/"
  expect hurry_through(tab) != first
}

test "the copied link gives a friend the same ride and time, from its start" {
  set_time_limit(120s)
  tab = open_ride(1)
  _ = hurry_through(tab)
  tab.click("Ride again, with new kitchens")
  frames = hurry_through(tab)
  tab.click("Copy this ride for a friend")
  expect tab.has_text(css(".what-next"), "Copied.")
  expect tab.texts(css(".address")) == [tab.copied() else "nothing"]
  (_, query) = (tab.copied() else "").cut_text("/?")
  friend = open_blank_tab(browser: "friend")
  follow_link(friend, "/?{query else panic("the link has no query")}")
  expect time_picked(friend) == ["1 second"]
  expect hurry_through(friend) == frames
}

test "the reveal, the link and the next ride each have the time that was played at" {
  (doors, seconds) = each((Look.usual, 2), (Look.long, 4))
  tab = open_ride(1234)
  reach_framing(tab, doors: doors)
  for _ in 0..4 { keep_frame(tab) }
  expect tab.is_visible("The doors were open for {seconds} seconds on each floor.")
  tab.click("Copy this ride for a friend")
  expect (tab.copied() else "").ends_with("/?ride=1234&doors={seconds}")
  tab.click("Ride again, with new kitchens")
  expect time_picked(tab) == ["{seconds} seconds"]
}

type RefusingCopier {}

RefusingCopier is Copier {
  fn write(self, _text: Str) -> Copier.write { :refused }
}

test "a browser that refuses to copy gets the whole link, and no word of Copied"
    with Copier = RefusingCopier {} {
  tab = open_ride(7)
  reach_framing(tab, doors: :long)
  for _ in 0..4 { keep_frame(tab) }
  tab.click("Copy this ride for a friend")
  expect tab.texts(css(".what-next .note"))
    == ["This browser wouldn’t copy the link. Here it is, to copy by hand."]
  expect tab.texts(css(".address")) == ["https://page.test/?ride=7&doors=4"]
}

test "a copy that fails takes back an earlier Copied" with Copier = RefusingCopier {} {
  tab = open_ride(7)
  _ = hurry_through(tab)
  Copier.write.answer_next(:written)
  tab.click("Copy this ride for a friend")
  expect tab.has_text(css(".what-next"), "Copied.")
  Copier.write.answer_next(each(:refused, :malformed))
  tab.click("Copy this ride for a friend")
  expect not tab.has_text(css(".what-next"), "Copied.")
}
