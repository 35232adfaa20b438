import test_tabs { BoundingBox, BrowserTab, css }
import ./dump_helpers { at, evening }
import ./page_helpers { allow, open_dump, open_short_night }

with test_tabs

// Where each element begins and ends, in whole minutes, on a chart that's this many minutes wide.
fn extents(tab: BrowserTab, selector: Str, minutes: F64 = 47.0) -> List<(F64, F64)> {
  plot = tab.bounding_box(css(".plot"))
  tab.bounding_boxes(css(selector)).map(
    box => (
      ((box.x - plot.x) / plot.width * minutes).round(),
      ((box.x + box.width - plot.x) / plot.width * minutes).round(),
    )
  )
}

// The minute at the middle of each element.
fn middles(tab: BrowserTab, selector: Str) -> Text {
  plot = tab.bounding_box(css(".plot"))
  tab.bounding_boxes(css(selector))
    .map(box => ((box.x + box.width / 2.0 - plot.x) / plot.width * 47.0).abs().to_fixed(1))
    .join(" ")
}

// The temperature at a height on the screen, where the scale runs from −10 at the top to −22.
fn celsius(plot: BoundingBox, y: F64) -> F64 { -10.0 - 12.0 * (y - plot.y) / plot.height }

// The short night has 42 minutes, and five more are left for its gap.
test "each stretch and event is drawn over its own minutes" {
  tab = open_short_night()
  expect extents(tab, ".plot .unknown") == [(0.0, 5.0), (19.0, 30.0), (33.0, 38.0)]
  expect extents(tab, ".curve.warm polygon") == [(12.0, 19.0), (38.0, 43.0)]
  expect extents(tab, ".curve:not(.warm) polygon") == [(5.0, 12.0), (30.0, 33.0), (43.0, 47.0)]
  expect extents(tab, ".events .door") == [(12.0, 19.0)]
  expect tab.count(css(".events .event")) == 2 and tab.count(css(".plot .break")) == 1
  expect tab.texts(css(".times text")).join(" ")
    == "22:00 7 Jan 2027 22:05 22:10 22:15 22:20 22:25 22:30 00:00 1 Jan 2020 00:05"
}

test "each spell that's over or possibly over is marked from end to end, as the key shows" {
  tab = open_short_night()
  expect extents(tab, ".spells .spell") == [(33.0, 43.0)]
  allow(tab, "4")
  expect extents(tab, ".spells .possibly_over") == [(12.0, 30.0), (33.0, 43.0)]
  tab.type("Limit in °C", "-19")
  expect extents(tab, ".spells .over") == [(10.0, 30.0)]
  expect extents(tab, ".spells .possibly_over") == [(33.0, 43.0)]
  expect tab.texts(css(".legend li:has(.over)")) == ["Over"]
  expect tab.texts(css(".legend li:has(.possibly_over)")) == ["Possibly over"]
}

test "a spell with no length is still marked, at the very end of the chart" {
  tab = open_dump(evening("...").then(at(20, 10), "W"))
  (plot, mark) = (tab.bounding_box(css(".plot")), tab.bounding_box(css(".spells .spell")))
  expect mark.width >= 4.0 and (mark.x + mark.width).round() == (plot.x + plot.width).round()
}

test "a spell that's zoomed out of view leaves no mark at the edge" {
  tab = open_short_night()
  expect tab.count(css(".spells .spell")) == 1
  tab.click("Zoom in")
  tab.click("Zoom in")
  expect tab.count(css(".spells .spell")) == 0
}

test "each known reading has a dot at its own height, and no other record has one" {
  tab = open_short_night()
  expect tab.texts(css(".chart .degrees text"))
    == ["−22°", "−20°", "−18°", "−16°", "−14°", "−12°", "−10°"]
  plot = tab.bounding_box(css(".plot"))
  heights =
    tab.bounding_boxes(css(".dot")).map(box => celsius(plot, box.y + box.height / 2.0).to_fixed(1))
  expect heights.join(" ") == "-20.0 -19.0 -18.5 -16.0 -12.0 -19.0 -19.5 -17.0 -19.0 -20.0"
  expect middles(tab, ".dot") == "5.0 10.0 12.0 15.0 19.0 30.0 33.0 38.0 43.0 47.0"
}

test "each curve runs between its own readings, and each label is at its own place" {
  tab = open_short_night()
  plot = tab.bounding_box(css(".plot"))
  expect tab.bounding_boxes(css(".curve polyline")).map(
    box => "{celsius(plot, box.y + box.height).to_fixed(1)} to {celsius(plot, box.y).to_fixed(1)}"
  ) == ["-20.0 to -18.5", "-18.5 to -12.0", "-19.5 to -19.0", "-19.0 to -17.0", "-20.0 to -19.0"]

  expect tab.bounding_boxes(css(".chart .degrees text"))
      .map(box => celsius(plot, box.y + box.height / 2.0).round())
    == [-22.0, -20.0, -18.0, -16.0, -14.0, -12.0, -10.0]
  expect middles(tab, ".times .time") == "0.0 5.0 10.0 15.0 20.0 25.0 30.0 38.0 43.0"
}

test "damage, the restart, the gap and the selection are marked where they are" {
  tab = open_short_night()
  expect middles(tab, ".events .event:has(.damage)") == "22.0"
  expect middles(tab, ".events .event:not(:has(.damage))") == "38.0"
  expect middles(tab, ".plot .break") == "35.5"
  expect middles(tab, ".cursor.selected") == "19.0"
}

test "the readout gives no temperature for a point that has none" {
  tab = open_short_night()
  tab.point_at(css(".plot"), tab.bounding_box(css(".plot")).width * 25.0 / 47.0, 40.0)
  expect tab.texts(css(".readout > *")) == ["Unknown", "Small change, 22:25"]
}

test "zooming in keeps the selected point in view, and another dump starts zoomed out" {
  tab = open_short_night()
  tab.click("Zoom in")
  tab.click("Zoom in")
  expect tab.texts(css(".times .time")).join(" ")
    == "22:14 22:15 22:16 22:17 22:18 22:19 22:20 22:21 22:22 22:23 22:24"
  tab.click("Newest record: 0020")
  expect tab.texts(css(".times .date")) == ["1 Jan 2020"]
  expect tab.count(css(".cursor.selected")) == 1
  tab.type("Example", "A quiet night")
  expect tab.is_disabled("Zoom out")
}

test "zooming out undoes zooming in" {
  tab = open_short_night()
  tab.click("Zoom in")
  expect tab.is_enabled("Zoom out")
  tab.click("Zoom out")
  expect tab.is_disabled("Zoom out")
}

test "the limit's line and the warm colors follow the limit, and a reading on it is cold" {
  tab = open_short_night()
  tab.type("Limit in °C", "-19")
  for warm in [".dot.warm", ".slot.warm", ".line .warm"] { expect tab.count(css(warm)) == 4 }

  expect tab.texts(css(".limit-label")) == ["Limit −19.0 °C"]

  // The scale runs from −10 at the top to −22.
  expect ["y1", "y2"].all(end => tab.attribute(css(".plot .limit"), end) == "75%")
}
