import test_tabs { BrowserTab, css }
import ../helpers { mixed_errors, old_logbook, open_ride, play_ride }

with test_tabs

fn tab_with_logbook(saved: Str) -> BrowserTab {
  tab = open_ride(1)
  tab.store(:local, "logbook", saved)
  play_ride(tab, 1, mixed_errors)
  tab
}

// This ride's edges add up to 102 and −10 cm, so the sixteen of each kind add up to 78 and −90.
test "the logbook lists the newest ride first, and averages over all of them" {
  set_time_limit(120s)
  tab = tab_with_logbook(old_logbook)
  expect tab.texts(css(".rides tbody td"))
    == ["Ride 2", "23%", "9%", "+13 cm", "−1 cm", "Ride 1", "5%", "15%", "−3 cm", "−10 cm"]
  expect tab.texts(css(".overall")) == [
    "Over 2 rides, your edges averaged +5 cm where they cut through something, and −6 cm where they crossed bare wall.",
  ]
}

test "a second try at a ride isn't logged, even if both were under way at once" {
  set_time_limit(120s)
  (first, second) = (open_ride(1), open_ride(1))
  play_ride(first, 1, mixed_errors)
  saved = first.stored(:local, "logbook")
  expect saved is not none and not first.has_text(css(".history"), "seen this ride before")
  play_ride(second, 1, mixed_errors.reversed())
  expect second.has_text(css(".history"), "seen this ride before")
  expect second.stored(:local, "logbook") == saved
}

test "the logbook is only cleared once that's confirmed" {
  set_time_limit(120s)
  tab = tab_with_logbook(old_logbook)
  tab.click("Clear the logbook")
  tab.click("Keep it")
  expect tab.is_visible("Your logbook")
  tab.click("Clear the logbook")
  tab.click("Clear it")
  expect not tab.is_visible("Your logbook") and tab.stored(:local, "logbook") == `{"entries":[]}`
}

test "the focus stays where the logbook was, once it's cleared" {
  set_time_limit(120s)
  tab = tab_with_logbook(old_logbook)
  tab.press_in("Clear the logbook", "enter")
  tab.press_in("Clear it", "enter")
  expect not tab.is_visible("Your logbook") and tab.is_focused(css(".history"))
}

test "a damaged logbook doesn't spoil the reveal" {
  tab = tab_with_logbook(each("[1,", old_logbook.replace("80000", "0")))
  expect tab.has_text(css("h1"), "added 23%") and tab.has_text(css(".history"), "start a logbook")
}

test "a full disk doesn't spoil the reveal" {
  tab = open_ride(1)
  tab.set_storage_full(true)
  play_ride(tab, 1, mixed_errors)
  expect tab.has_text(css("h1"), "added 23%")
}
