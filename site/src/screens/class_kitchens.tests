import test_tabs { css }
import ../helpers {
  expect_things, lee_line, old_logbook, open_class, open_ride, rect_drawn, reload, things_drawn,
}
import ../rules/helpers as rules { line_for, nine_lines }
import ../rules/rect { Rect }
import ../rules/ride { Ride }

with test_tabs

fn figure(floor: Int) -> Text { ".floors figure:nth-child({floor})" }

test "showing the kitchens makes their ride seen, and nothing else is saved" {
  set_time_limit(120s)
  lobby = open_ride(1)
  lobby.store(:local, "logbook", old_logbook)
  tab = open_class(nine_lines())
  reload(lobby)
  expect not lobby.is_visible(css("#seen-warning")) and tab.stored(:local, "seen") is none
  expect tab.count(css(".scene")) == 0 and tab.has_text(css(".ask"), "makes ride 1 seen")

  tab.click("Show the kitchens")
  expect tab.count(css(".scene")) == 4 and tab.is_focused(css(".class-kitchens h3"))
  for i, stop in Ride(1).stops {
    expect rect_drawn(tab, "{figure(i + 1)} .shown") == stop.shown
    expect tab.count(css("{figure(i + 1)} .framed")) == 9
    expect rect_drawn(tab, "{figure(i + 1)} .framed:last-child") == stop.shown.grown(-40)
    expect_things(things_drawn(tab, figure(i + 1)), stop)
  }

  reload(lobby)
  expect lobby.is_visible(css("#seen-warning"))
  expect lobby.has_text(css(".offer"), "There’s nothing to hand in.")
  expect tab.stored(:local, "logbook") == old_logbook
  expect tab.stored(:local, "seen") == `{"rides":[1]}`
  tab.reload()
  expect tab.value(css("textarea")) == "" and tab.count(css(".pool")) == 0
}

test "a frame is drawn where its reveal drew it, and the picture holds the widest" {
  set_time_limit(120s)
  tab = open_class([lee_line, "1,2,161,118,231,92,0,0,0,0,0,0,0,0,0,0,0,0,Bo"])
  tab.click("Show the kitchens")
  expect rect_drawn(tab, "{figure(1)} .framed:first-child")
    == Rect { left: 129, top: 108, right: 334, bottom: 238 }
  expect tab.attribute(css("{figure(1)} > svg"), "viewBox") == "0 0 560 336"
}

test "a ride that takes a shown one's place in the box isn't drawn or seen" {
  set_time_limit(120s)
  zeros = line_for("Ann", 0, 0).strip_prefix("1") else panic("it isn't on ride 1")
  tab = open_class(["12{zeros}"])
  tab.click("Show the kitchens")
  expect tab.count(css(".scene")) == 4

  // Each key leaves a good line, so the page never goes without a pool.
  tab.press_in(css("textarea"), "home")
  tab.press("delete")
  expect tab.texts(css(".pool h2")) == ["Ride 2 at 2 seconds: 1 person"]
  expect tab.count(css(".scene")) == 0 and tab.stored(:local, "seen") == `{"rides":[12]}`
}

test "each pool has its own button, and only its own people's frames" {
  set_time_limit(120s)
  others: List<Text> = [line_for("Jo", 1, 1, seconds: 4), line_for("Kit", 1, 1, ride: 2)]
  tab = open_class(nine_lines() + others)
  tab.click(css(`[aria-label="Ride 1 at 4 seconds"] .ask button`))
  expect tab.count(css(".scene")) == 4 and tab.count(css(".framed")) == 4
  expect tab.stored(:local, "seen") == `{"rides":[1]}` and tab.stored(:local, "logbook") is none
}
