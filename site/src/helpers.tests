// Steps that the page's tests share.
import test_tabs { BrowserTab, css, open_blank_tab, wait }

pub fn open_ride(number: Int) -> BrowserTab {
  tab = open_blank_tab()
  tab.visit("/?ride={number}")
  tab.set_frame_rate(10)
  tab
}

pub fn glimpse_next(tab: BrowserTab) {
  tab.click(css(".call"))
  wait(6s)
}
