// A link gives the ride that it names, or says that it can't.
import test_tabs { open_blank_tab, open_tab }
import ../helpers { follow_link, glimpse_next, keep_frame, logged }

with test_tabs

const notice =
  "This link names no ride, so these kitchens are picked at random. Please check the link."

test "the lobby says when a link names no ride" {
  expect open_tab("/?ride={each("1234567", "1234.", "0", "abc", "")}").is_visible(notice)
}

test "the lobby says nothing of a good link, or of one that asks for no ride" {
  expect not open_tab(each("/?ride=1", "/?ride=999999", "/?doors=4", "/")).is_visible(notice)
}

test "a bad link's ride plays and is logged as usual, and the next lobby says nothing of it" {
  set_time_limit(120s)
  tab = open_blank_tab()
  follow_link(tab, "/?ride=1234.")
  expect tab.is_visible(notice)
  glimpse_next(tab)
  expect not tab.is_visible(notice)
  for _ in 0..4 { glimpse_next(tab) }
  for _ in 0..4 { keep_frame(tab) }
  [entry] = logged(tab) else panic("it wasn't logged once")
  expect entry.ride != 1234
  tab.click("Ride again, with new kitchens")
  expect tab.is_visible("Start the ride") and not tab.is_visible(notice)
}
