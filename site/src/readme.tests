// README.md's example, step by step. Change the two together.
import test_tabs { css, open_blank_tab }
import ./helpers { follow_link, hand_in, hands_shown, hurry_through, luck, open_class }

with test_tabs

const di_line = "35,2,15,15,17,16,-15,-15,-17,-16,-24,-15,-17,-29,24,15,17,29,Di"

test "the example's ride gives its figures and its line" {
  set_time_limit(120s)
  tab = open_blank_tab()
  follow_link(tab, "/?ride=35&doors=2")
  hurry_through(tab, doors: :usual)
  expect tab.texts(css("h1 b, .mean b")) == ["24%", "19%", "0 cm", "0 cm"]
  expect hand_in(tab, "Di") == di_line
}

test "the example's class gives its figures" {
  set_time_limit(120s)
  tab = open_class([
    "35,2,10,10,10,10,10,10,10,10,10,10,10,10,10,10,10,10,Ann",
    "35,2,2,2,2,2,2,2,2,2,2,2,2,2,2,2,2,2,Bo",
    "35,2,-5,-5,-5,-5,-5,-5,-5,-5,-5,-5,-5,-5,-5,-5,-5,-5,Cy",
    di_line,
    "35,2,2,2,2,2,2,2,2,2,2,2,2,2,2,2,2,2,Ed",
  ])

  expect tab.is_visible("4 results are pooled, and 1 line is left out.")
  expect tab.is_visible("Line 5 repeats line 2 under another name.")
  expect tab.texts(css("tbody td")).chunks(5).map(cells => cells.join(" | ")) == [
    "Ann | 25% | 0% | +10 cm | +10 cm",
    "Bo | 5% | 0% | +2 cm | +2 cm",
    "Cy | 0% | 11% | −5 cm | −5 cm",
    "Di | 24% | 19% | 0 cm | 0 cm",
  ]

  expect tab.texts(css(".middle b")) == ["+1 cm", "+1 cm", "+1 cm", "0 cm"]
  expect hands_shown(tab, ".pool") == ["2 1 1 {luck}", "0 0 4 {luck}"]
}
