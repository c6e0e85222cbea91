// Steps that the page's tests share.
import test_tabs { BrowserTab, css, open_blank_tab, wait }
import ./rules/rect { Rect }

pub fn open_ride(number: Int) -> BrowserTab {
  tab = open_blank_tab()
  tab.visit("/?ride={number}")
  tab.set_frame_rate(10)
  tab
}

pub fn glimpse_next(tab: BrowserTab) {
  tab.click(css(".call"))
  wait(6s)
}

// Takes all four glimpses, and goes on into the first whole kitchen.
pub fn reach_framing(tab: BrowserTab) {
  tab.click("1 second")
  for _ in 0..4 {
    tab.click(css(".call"))
    wait(4s)
  }

  tab.click("Revisit the kitchens")
  wait(1s)
}

pub fn keep_frame(tab: BrowserTab) {
  tab.click("That’s what I saw")
  wait(1s)
}

// Reads back a rectangle that's drawn as "M1 2H3V4H1z".
pub fn rect_drawn(tab: BrowserTab, selector: Str) -> Rect {
  path = tab.attribute(css(selector), "d") else panic("it has no outline")
  numbers = path
    .replace("M", " ")
    .replace("H", " ")
    .replace("V", " ")
    .words()
    .list()
    .filter_map(word => word.to_int())
  [left, top, right, bottom] = numbers else panic("its outline has another form")
  Rect { left, top, right, bottom }
}
