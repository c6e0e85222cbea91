// The whole doorway is in the window for as long as the doors show a kitchen.
import random
import test_tabs { BrowserTab, becomes_true, css, open_blank_tab, wait }
import ../helpers { follow_link, kitchens_showing }
import ../rules/ride { floors }

with test_tabs

type Press = mouse | touch | enter

data Visit { width: Int, height: Int, is_seen: Bool = false }

fn Visit.open(self) -> BrowserTab {
  tab = open_blank_tab()
  tab.resize(@width, @height)
  if @is_seen { tab.store(:local, "seen", `{"rides":[1]}`) }
  follow_link(tab, "/?ride=1")
  expect tab.is_visible(css("#seen-warning")) == @is_seen
  tab
}

fn call_floor(tab: BrowserTab, press: Press) {
  match press {
    :mouse => tab.click(css(".call"))
    :touch => tab.tap(css(".call"))
    :enter => tab.press_in(css(".call"), "enter")
  }
}

// Watches one glimpse, from when the doors begin to open until they've shut.
fn Visit.stays_whole(self, tab: BrowserTab) -> Bool {
  expect becomes_true(4s, () => kitchens_showing(tab) == 1)
  var is_whole = true
  while kitchens_showing(tab) == 1 {
    jamb = tab.bounding_box(css(".jamb"))
    if jamb.x < 0.0 or jamb.x + jamb.width > F64(@width) { is_whole = false }
    if jamb.y < 0.0 or jamb.y + jamb.height > F64(@height) { is_whole = false }
    wait(500ms)
  }

  is_whole
}

test "in a short window, the whole doorway shows on every floor, however it's called" {
  set_time_limit(120s)
  visit = each(
    Visit { width: 341, height: 162 },
    Visit { width: 320, height: 200 },
    Visit { width: 384, height: 183 },
    Visit { width: 427, height: 203, is_seen: true },
  )
  press = each(Press.mouse, :touch, :enter)
  tab = visit.open()
  for _ in 0..floors {
    call_floor(tab, press)
    expect visit.stays_whole(tab)
  }
}

test "a press while the doors are open brings the doorway back" {
  set_time_limit(120s)
  visit = Visit { width: 320, height: 200 }
  tab = visit.open()
  call_floor(tab, :enter)
  expect becomes_true(4s, () => kitchens_showing(tab) == 1)
  tab.scroll_by(css("main"), 0.0, 600.0)
  expect tab.bounding_box(css(".jamb")).y < 0.0
  tab.press("enter")
  expect visit.stays_whole(tab)
}

test "in any window, the whole doorway shows, wherever the page was before the doors opened" {
  set_time_limit(120s)
  var rng = random.new(each(0..16))
  visit = Visit {
    width: 320 + rng.below(1000),
    height: 150 + rng.below(if rng.below(2) == 0 { 150 } else { 700 }),
    is_seen: rng.below(2) == 0,
  }

  tab = visit.open()
  for _ in 0..floors {
    call_floor(tab, Press.all[rng.below(3)])
    wait(1s)
    if rng.below(2) == 0 { tab.scroll_by(css("main"), 0.0, F64(rng.below(1200) - 600)) }
    expect visit.stays_whole(tab)
  }
}
