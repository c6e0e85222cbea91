import test_tabs { css }
import ../helpers { mixed_errors, open_ride, play_by_keys }

// In ride 1 the cutting edges are the top and bottom, right and bottom, left and top, and left and
// right. With these errors they add up to 102 cm, and the clear ones to −10.
test "the chart sorts each edge into its kind, and averages each kind" with test_tabs {
  tab = open_ride(1)
  play_by_keys(tab, 1, mixed_errors)
  expect tab.texts(css(".group-cutting li span")) == [
    "Floor 1, top", "Floor 1, bottom", "Floor 2, right", "Floor 2, bottom",
    "Floor 3, left", "Floor 3, top", "Floor 4, left", "Floor 4, right",
  ]
  expect tab.texts(css(".group-cutting li b"))
    == ["+10 cm", "−6 cm", "+20 cm", "+14 cm", "+12 cm", "+9 cm", "+25 cm", "+18 cm"]
  expect tab.texts(css(".group-clear li b"))
    == ["+32 cm", "+5 cm", "−8 cm", "0 cm", "−40 cm", "+3 cm", "−4 cm", "+2 cm"]
  expect tab.texts(css(".mean")) == ["+13 cm on average", "−1 cm on average"]
  expect tab.has_text(css(".group-cutting .miss"), "off by 14 cm")
    and tab.has_text(css(".group-clear .miss"), "off by 12 cm")
  expect tab.has_text(css(".finding"), "lay 14 cm farther out where the doorway cut through")

  // Both halves reach 40 cm, since that's the longest bar in either.
  drawn = ["cutting li:nth-child(3)", "clear li:nth-child(3)"].flat_map(row => {
    [(".bar", "x"), (".bar", "width"), (".average", "x1")].map(((part, name)) => {
      (tab.attribute(css(".group-{row} {part}"), name) else "").replace("%", "").to_float()
        else -1.0
    })
  })

  expect drawn == [50.0, 25.0, 66.25, 40.0, 10.0, 48.75]
}
