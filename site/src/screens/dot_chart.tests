import test_tabs { BrowserTab, css }
import ../helpers { open_class }
import ../rules/helpers as rules { nine_lines, nth_line }

with test_tabs

fn number_at(tab: BrowserTab, selector: Str, name: Str) -> F64 {
  (tab.attribute(css(selector), name) else "").to_float() else panic("it has no such number")
}

// The nine reach 40 cm each way, so a centimeter is 5 units.
test "each chart has a dot at each person's unrounded average, and a line at the middle figure" {
  set_time_limit(120s)
  tab = open_class(nine_lines())
  for (chart, averages, middle) in [
    ("all_edges", [-40.0, 0.5, 3.0, 3.0, 4.0, 4.0, 4.0, 5.0, 8.0], 4.0),
    ("cutting", [-40.0, 2.0, 3.0, 5.0, 6.0, 7.0, 8.0, 9.0, 12.0], 6.0),
    ("clear", [-40.0, -1.0, -1.0, 0.0, 1.0, 2.0, 3.0, 3.0, 4.0], 1.0),
    ("difference", [0.0, 0.0, 3.0, 4.0, 4.0, 4.0, 8.0, 8.0, 10.0], 4.0),
  ] {
    expect tab.texts(css(".chart-{chart} .axis b")) == ["−40 cm", "0", "+40 cm"]
    expect tab.count(css(".chart-{chart} circle")) == 9
    expect tab.count(css(".chart-{chart} circle.outward")) == averages.count(cm => cm > 0.0)
    expect number_at(tab, ".chart-{chart} .median", "x1") == 5.0 * middle
    for i, cm in averages {
      expect number_at(tab, ".chart-{chart} circle:nth-of-type({i + 1})", "cx") == 5.0 * cm
    }
  }
}

test "the tallest pile and the farthest dot stay inside their chart" {
  set_time_limit(120s)
  tab = open_class(List.filled_by(500, i => nth_line(i, 21, -20)))
  expect tab.count(css(".chart circle")) == 4 * 500
  expect tab.texts(css(".chart-difference .axis b")) == ["−50 cm", "0", "+50 cm"]
  chart = tab.bounding_box(css(".chart-difference svg"))
  top = tab.bounding_box(css(".chart-difference circle:last-of-type"))
  expect top.y >= chart.y and top.x + top.width <= chart.x + chart.width
}
