import test_tabs { BrowserTab, css }
import ../helpers {
  expect_things, hurry_through, mixed_errors, open_ride, play_by_keys, rect_drawn, things_drawn,
}
import ../rules/rect { Rect }
import ../rules/ride { Ride }

with test_tabs

// The figures here were worked out by hand from ride 1, whose views are 168 × 126, 204 × 153,
// 160 × 120 and 148 × 111 cm. The first has its top left corner at (161, 118).
fn finished_tab(errors: [[Int; 4]]) -> BrowserTab {
  tab = open_ride(1)
  play_by_keys(tab, 1, errors)
  tab
}

test "the headline adds up all four kitchens, and each kitchen has its own shares" {
  tab = finished_tab(mixed_errors)
  expect tab.texts(css("h1")) == ["Your memory added 23% to what the doors showed, and lost 9%."]
  expect tab.has_text(
    css("header .lead"),
    "6 cm too wide on average, so your memory pushed them outward",
  )
  for i, shares in [
    "31% imagined, 5% lost",
    "19% imagined, 4% lost",
    "16% imagined, 25% lost",
    "30% imagined, 4% lost",
  ] {
    tab.click("Floor {i + 1}")
    expect tab.texts(css(".shares")) == [shares]
  }
}

test "a kitchen's picture tints just what was imagined and just what was lost" {
  tab = finished_tab(mixed_errors)
  expect rect_drawn(tab, "figure .shown") == Rect { left: 161, top: 118, right: 329, bottom: 244 }
  expect rect_drawn(tab, "figure .answer") == Rect { left: 129, top: 108, right: 334, bottom: 238 }
  expect tab.attribute(css("figure .imagined"), "d")
    == "M129 108H334V118H129zM129 118H161V238H129zM329 118H334V238H329z"
  expect tab.attribute(css("figure .lost"), "d") == "M161 238H329V244H161z"
  expect tab.attribute(css("figure .neither"), "d")
    == [
      "M0 0H560V108H0z", "M0 108H129V118H0z", "M334 108H560V118H334z", "M0 118H129V238H0z",
      "M0 238H161V244H0z", "M334 118H560V238H334z", "M329 238H560V244H329z", "M0 244H560V336H0z",
    ].join("")
  expect tab.texts(css(".edge-label")) == ["+32 cm", "+10 cm", "+5 cm", "−6 cm"]
}

test "each kitchen's picture and its tab hold all of its things, and the same tints" {
  tab = finished_tab(mixed_errors)
  for floor, stop in Ride(1).stops {
    tab.click("Floor {floor + 1}")
    drawn = things_drawn(tab, "figure")
    expect_things(drawn, stop)
    chosen = `[role="tab"][aria-selected="true"]`
    expect things_drawn(tab, chosen) == drawn
    for tint in [".imagined", ".lost"] {
      for name in ["d", "fill"] {
        expect tab.attribute(css("{chosen} {tint}"), name)
          == tab.attribute(css("figure {tint}"), name)
      }
    }
  }
}

test "each edge says what it crossed, and how it was remembered" {
  tab = finished_tab(mixed_errors)
  expect tab.texts(css(".edges small")) == [
    "crossed bare wall",
    "cut through the plate rack",
    "crossed bare wall",
    "cut through the table",
  ]
  tab.click("Floor 2")
  expect tab.texts(css(".facts h2")) == ["The pink kitchen"]
  expect tab.texts(css(".edges b"))
    == ["8 cm too tight", "exact", "20 cm too wide", "14 cm too wide"]
}

const no_errors = [[0, 0, 0, 0], [0, 0, 0, 0], [0, 0, 0, 0], [0, 0, 0, 0]]

test "things that were wholly imagined or wholly lost are named" {
  tab = finished_tab([[55, 30, 0, -50]] + no_errors[1..])
  expect tab.texts(css(".named")) == [
    "Framed, but never shown: curtain, bowls, mug",
    "Shown, but left out: teapot, jug, bottle, mug",
  ]
}

test "a perfect ride has nothing to tint" {
  tab = finished_tab(no_errors)
  expect tab.texts(css("h1")) == ["Your memory added 0% to what the doors showed, and lost 0%."]
  expect tab.attribute(css("figure .imagined"), "d") == ""
    and tab.attribute(css("figure .lost"), "d") == ""
  expect tab.count(css(".named")) == 0
}

test "a player who never moves an edge isn't told that their memory leans" {
  tab = open_ride(each(1, 2, 3))
  hurry_through(tab)
  expect tab.has_text(css("header .lead"), "you didn’t lean either way")
  expect tab.texts(css(".mean")) == ["0 cm on average", "0 cm on average"]
}
