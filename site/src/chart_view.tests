import test_tabs { BrowserTab, css }
import ./page_helpers { open_short_night }

with test_tabs

// Where each element begins and ends, in whole minutes, on a chart that's this many minutes wide.
fn extents(tab: BrowserTab, selector: Str, minutes: F64 = 47.0) -> List<(F64, F64)> {
  plot = tab.bounding_box(css(".plot"))
  tab.bounding_boxes(css(selector)).map(
    box => (
      ((box.x - plot.x) / plot.width * minutes).round(),
      ((box.x + box.width - plot.x) / plot.width * minutes).round(),
    )
  )
}

// The short night has 42 minutes, and five more are left for its gap.
test "each stretch and event is drawn over its own minutes" {
  tab = open_short_night()
  expect extents(tab, ".plot .unknown") == [(0.0, 5.0), (19.0, 30.0), (33.0, 38.0)]
  expect extents(tab, ".curve.warm polygon") == [(12.0, 19.0), (38.0, 43.0)]
  expect extents(tab, ".curve:not(.warm) polygon") == [(5.0, 12.0), (30.0, 33.0), (43.0, 47.0)]
  expect extents(tab, ".events .door") == [(12.0, 19.0)]
  expect tab.count(css(".events .event")) == 2 and tab.count(css(".plot .break")) == 1
  expect tab.texts(css(".times text")).join(" ")
    == "22:00 7 Jan 2027 22:05 22:10 22:15 22:20 22:25 22:30 00:00 1 Jan 2020 00:05"
}

test "each known reading has a dot at its own height, and no other record has one" {
  tab = open_short_night()
  expect tab.texts(css(".chart .degrees text"))
    == ["−22°", "−20°", "−18°", "−16°", "−14°", "−12°", "−10°"]
  plot = tab.bounding_box(css(".plot"))
  heights = tab.bounding_boxes(css(".dot")).map(box => {
    (-10.0 - 12.0 * (box.y + box.height / 2.0 - plot.y) / plot.height).to_fixed(1)
  })

  expect heights.join(" ") == "-20.0 -19.0 -18.5 -16.0 -12.0 -19.0 -19.5 -17.0 -19.0 -20.0"
}

test "zooming in keeps the selected point in view, and another dump starts zoomed out" {
  tab = open_short_night()
  tab.click("Zoom in")
  tab.click("Zoom in")
  expect tab.texts(css(".times .time")).join(" ")
    == "22:14 22:15 22:16 22:17 22:18 22:19 22:20 22:21 22:22 22:23 22:24"
  tab.click("Newest record: 0020")
  expect tab.texts(css(".times .date")) == ["1 Jan 2020"]
  expect tab.count(css(".cursor.selected")) == 1
  tab.type("Example", "A quiet night")
  expect tab.is_disabled("Zoom out")
}

test "the limit's line and the warm colors follow the limit, and a reading on it is cold" {
  tab = open_short_night()
  tab.type("Limit in °C", "-19")
  for warm in [".dot.warm", ".slot.warm", ".line .warm"] { expect tab.count(css(warm)) == 4 }

  // The scale runs from −10 at the top to −22.
  expect ["y1", "y2"].all(end => tab.attribute(css(".plot .limit"), end) == "75%")
}
