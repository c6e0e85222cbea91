import test_tabs { BrowserTab, css, open_blank_tab }
import ../helpers {
  RefusingCopier, every_edge, follow_link, glimpse_next, hand_in, hurry_through, keep_every_frame,
  lee_line, mixed_errors, old_logbook, open_ride, play_by_keys, reach_framing, reload,
}

with test_tabs

const own_offer = "In a class? Copy your result, and send it to your teacher."
const logged_offer = "Only a first try is handed in, so this copies your first try’s result, at 2 seconds, from your logbook. It’s the first try made in this browser. Anyone else should ride in a private window or another browser."
const none_logged = "There’s nothing to hand in. Only a first try counts, and your logbook has no first try at this ride."
const too_early = "There’s nothing to hand in. Your first try at this ride was logged before the logbook kept each edge."

fn lees_reveal() -> BrowserTab {
  tab = open_ride(1)
  play_by_keys(tab, 1, mixed_errors, doors: :usual)
  tab
}

fn status(tab: BrowserTab) -> Text { tab.texts(css("#hand-in-status")).join("") }

fn has_nothing_to_hand_in(tab: BrowserTab, why: Str) -> Bool {
  tab.texts(css(".offer")) == [why] and not tab.is_visible("Copy my result")
}

test "a first try is copied once it has a name that fits" {
  tab = lees_reveal()
  expect tab.texts(css(".offer")) == [own_offer]
  expect hand_in(tab, "   ") is none and status(tab) == "Please give your name first."
  expect tab.is_focused("Your name")
  expect hand_in(tab, "x".repeat(31)) is none
  expect status(tab) == "Please give a name of at most 30 characters."
  expect hand_in(tab, " Lee, Ann ") == lee_line
  expect status(tab) == "Copied. Send this line to your teacher."
  tab.type("Your name", "Bo")
  expect status(tab) == ""
  tab.click("Copy this ride for a friend")
  expect tab.copied() == "https://page.test/?ride=1&doors=2"
}

test "a later try's lobby and reveal hand in the first try, at its own time" {
  set_time_limit(120s)
  lees_reveal().close()
  tab = open_blank_tab()
  follow_link(tab, "/?ride=1&doors=4")
  expect tab.texts(css(".offer")) == [logged_offer] and hand_in(tab, "Lee, Ann") == lee_line
  play_by_keys(tab, 1, every_edge(0), doors: :long)
  tab.click("Copy this ride for a friend")
  tab.click("Copy my result")
  expect tab.texts(css(".offer")) == [logged_offer] and tab.copied() == lee_line
}

test "a new ride's lobby offers nothing, and nor does any floor" {
  tab = lees_reveal()
  tab.click("Ride again, with new kitchens")
  expect tab.count(css(".hand-in")) == 0
  follow_link(tab, "/?ride=1")
  expect tab.count(css(".hand-in")) == 1
  glimpse_next(tab)
  expect tab.count(css(".hand-in")) == 0
}

test "a ride whose first try wasn't finished has nothing to hand in" {
  tab = open_ride(9)
  glimpse_next(tab)
  reload(tab)
  expect has_nothing_to_hand_in(tab, none_logged)
  hurry_through(tab)
  expect has_nothing_to_hand_in(tab, none_logged)
}

test "an entry from before errors were kept has nothing to hand in" {
  tab = open_ride(77)
  tab.store(:local, "logbook", each(old_logbook, old_logbook.replace("-80", `-80,"doors":"2s"`)))
  expect has_nothing_to_hand_in(tab, too_early)
  hurry_through(tab)
  expect has_nothing_to_hand_in(tab, too_early)
}

test "clearing the logbook doesn't turn a later try into one to hand in" {
  set_time_limit(120s)
  tab = open_ride(77)
  entry = `{"ride":78,"shown":1,"imagined":0,"lost":0,"cutting":0,"clear":0}`
  tab.store(:local, "logbook", old_logbook.replace("]", ",{entry}]"))
  hurry_through(tab)
  tab.click("Clear the logbook")
  tab.click("Clear it")
  expect has_nothing_to_hand_in(tab, none_logged)
}

test "a later try that finishes sooner has the first try to hand in once that's logged" {
  (first, second) = (open_ride(1), open_ride(1))
  glimpse_next(first)
  hurry_through(second)
  expect has_nothing_to_hand_in(second, none_logged)
  for _ in 0..4 { glimpse_next(first) }
  keep_every_frame(first)
  line = hand_in(first, "Bo") else panic("nothing was copied")
  expect line.starts_with("1,2,") and hand_in(second, "Cy") == line.replace("Bo", "Cy")
}

test "two tries that both counted as first hand in the one that was logged" {
  set_time_limit(120s)
  tab = open_ride(1)
  reach_framing(tab)
  tab.store(:local, "seen", none)
  _ = lees_reveal()
  keep_every_frame(tab)
  expect tab.texts(css(".offer")) == [logged_offer] and hand_in(tab, "Lee, Ann") == lee_line
}

test "a first try that couldn't be saved is still handed in" {
  tab = open_ride(1)
  tab.set_storage_full(true)
  play_by_keys(tab, 1, mixed_errors, doors: :usual)
  expect tab.stored(:local, "logbook") is none and hand_in(tab, "Lee, Ann") == lee_line
}

test "the offer doesn't push Start out of the window, nor the doorway once the ride has begun" {
  set_time_limit(120s)
  (width, height) = each((1280, 720), (390, 740), (740, 360))
  tab = lees_reveal()
  tab.resize(width, height)
  follow_link(tab, "/?ride=1")
  tab.reload()
  expect tab.is_visible("Copy my result") and not tab.overflows_horizontally(css("html"))
  start = tab.bounding_box("Start the ride")
  expect start.y >= 0.0 and start.y + start.height <= F64(height)
  _ = hand_in(tab, "Lee, Ann")
  glimpse_next(tab)
  cabin = tab.bounding_box(css("#cabin"))
  expect cabin.y >= 0.0 and cabin.y + cabin.height <= F64(height)
}

test "a refused copy shows the line, and takes back an earlier Copied"
    with Copier = RefusingCopier {} {
  tab = lees_reveal()
  Copier.write.answer_next(:written)
  _ = hand_in(tab, "Lee, Ann")
  expect status(tab).starts_with("Copied.")
  tab.click("Copy my result")
  expect status(tab) == "This browser wouldn’t copy your result. Here it is, to copy by hand."
  expect tab.texts(css(".result-line")) == [lee_line]
}
