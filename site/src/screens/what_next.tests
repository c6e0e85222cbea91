import test_tabs { BrowserTab, css, open_blank_tab, role }
import ../helpers {
  RefusingCopier, follow_link, hurry_through, open_ride, play, rect_drawn, time_picked,
}
import ../rules/decor
import ../rules/door_time { DoorTime }
import ../rules/rect { Rect }

with test_tabs

// Plays without moving an edge, and returns where each frame started.
fn starting_frames(tab: BrowserTab) -> List<Rect> {
  var frames = List<Rect>()
  play(tab, _ => frames.push(rect_drawn(tab, ".frame")))
  frames
}

test "riding again starts in the lobby, with other kitchens and an address that names no ride" {
  set_time_limit(120s)
  tab = open_ride(1)
  first = starting_frames(tab)
  tab.click("Ride again, with new kitchens")
  expect tab.is_visible("Start the ride") and tab.texts(css(".floor-lamp.lit")) == ["L"]
  expect tab.count(css(".decor-{decor.lobby.name}")) == 1 and tab.address() == "/"
  expect starting_frames(tab) != first
}

test "the copied link gives a friend the same ride and time, from its start" {
  set_time_limit(120s)
  tab = open_ride(1)
  hurry_through(tab)
  tab.click("Ride again, with new kitchens")
  frames = starting_frames(tab)
  tab.click("Copy this ride for a friend")
  expect tab.has_text(css(".what-next"), "Copied.")
  expect tab.texts(css(".address")) == [tab.copied() else "nothing"]
  (_, query) = (tab.copied() else "").cut_text("/?")
  friend = open_blank_tab(browser: "friend")
  follow_link(friend, "/?{query else panic("the link has no query")}")
  expect time_picked(friend) == ["1 second"]
  expect starting_frames(friend) == frames
}

test "the reveal, the link and the next ride each have the time that was played at" {
  (doors, seconds) = each((DoorTime.usual, 2), (DoorTime.long, 4))
  tab = open_ride(1234)
  hurry_through(tab, doors: doors)
  expect tab.is_visible("The doors were open for {seconds} seconds on each floor.")
  tab.click("Copy this ride for a friend")
  expect (tab.copied() else "").ends_with("/?ride=1234&doors={seconds}")
  tab.click("Ride again, with new kitchens")
  expect time_picked(tab) == ["{seconds} seconds"]
}

test "the bell and the name last into the next ride, and not into a fresh visit" {
  set_time_limit(120s)
  tab = open_ride(1)
  expect not tab.is_checked("Bell")
  hurry_through(tab)
  tab.type("Your name", "Ann")
  tab.click("Ride again, with new kitchens")
  expect not tab.is_checked("Bell")
  hurry_through(tab)
  expect tab.value("Your name") == "Ann"
  tab.visit("/?ride=1")
  expect tab.is_checked("Bell") and tab.value("Your name") == ""
}

test "a browser that refuses to copy gets the whole link, and no word of Copied"
    with Copier = RefusingCopier {} {
  tab = open_ride(7)
  hurry_through(tab, doors: :long)
  tab.click("Copy this ride for a friend")
  expect tab.texts(css(".what-next .note"))
    == ["This browser wouldn’t copy the link. Here it is, to copy by hand."]
  expect tab.texts(css(".address")) == ["https://page.test/?ride=7&doors=4"]
}

test "a copy that fails takes back an earlier Copied" with Copier = RefusingCopier {} {
  tab = open_ride(7)
  hurry_through(tab)
  Copier.write.answer_next(:written)
  tab.click("Copy this ride for a friend")
  expect tab.has_text(css(".what-next"), "Copied.")
  Copier.write.answer_next(each(:refused, :malformed))
  tab.click("Copy this ride for a friend")
  expect not tab.has_text(css(".what-next"), "Copied.")
}
