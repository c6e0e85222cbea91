import test_tabs { css, wait }
import ./helpers { hurry_through, keep_frame, open_ride, reach_framing, reload }

with test_tabs

test "a whole ride can be taken with the keyboard alone" {
  tab = open_ride(1)
  tab.focus("Start the ride")
  for _ in 0..5 {
    tab.press("enter")
    wait(6s)
  }

  for _ in 0..4 {
    expect tab.is_focused(css("h1"))
    for control in ["Left edge", "Top edge", "Right edge", "Bottom edge", "That’s what I saw"] {
      tab.press("tab")
      expect tab.is_focused(control)
    }

    tab.press("enter")
    wait(1s)
  }

  expect tab.is_visible("Part three · The reveal") and tab.is_focused(css("h1"))
}

test "a reload asks before it throws away three answers" {
  tab = open_ride(1)
  reach_framing(tab)
  for _ in 0..3 { keep_frame(tab) }
  tab.reload()
  expect tab.browser_messages() == ["Leave site?"]
}

// Four presses call the floors, the fifth starts the framing, the ninth brings the reveal and logs
// the ride, and the tenth goes back to the lobby.
test "the page asks before it's left just while a ride is under way" {
  set_time_limit(120s)
  presses = each(0..=10)
  tab = open_ride(1)
  for _ in 0..presses {
    wait(6s)
    tab.click(css(".call"))
  }

  wait(1s)
  if presses % 2 == 0 { tab.reload() } else { tab.visit("/?ride=2") }
  expect tab.browser_messages().size == if 1 <= presses <= 8 { 1 } else { 0 }
}

test "random presses break none of the three parts" {
  set_time_limit(120s)
  tab = open_ride(4)
  part = each(1, 2, 3)
  if part == 2 { reach_framing(tab) }
  if part == 3 { hurry_through(tab) }
  tab.run_random_steps(30)
}

test "the lobby and the reveal fit a narrow phone, and the reveal starts at its top" {
  set_time_limit(120s)
  tab = open_ride(4)
  tab.resize(320, 568)
  expect not tab.overflows_horizontally(css("html"))
  hurry_through(tab)
  expect not tab.overflows_horizontally(css("html"))
  expect tab.bounding_box(css("h1")).y >= 0.0
}
