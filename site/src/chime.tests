import test_tabs { open_tab, wait }
import ./helpers { glimpse_next }

type QuietSpeaker {}

QuietSpeaker is Speaker {
  fn wake(self) {}
  fn strike(self) {}
}

test "the bell rings once a floor while it's on, and never while it's off"
    with test_tabs, Speaker = QuietSpeaker {} {
  tab = open_tab("/?ride=1")
  tab.set_frame_rate(10)
  glimpse_next(tab)
  expect Speaker.strike.calls.size == 1
  tab.click("Bell")
  glimpse_next(tab)
  expect Speaker.strike.calls.size == 1
  tab.click("Bell")
  glimpse_next(tab)
  expect Speaker.strike.calls.size == 2

  // It can be turned off on the way up, too.
  tab.click("Up to floor 4")
  wait(500ms)
  tab.click("Bell")
  wait(6s)
  expect Speaker.strike.calls.size == 2 and tab.is_visible("4 of 4 seen")
}
