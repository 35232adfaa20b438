import test_tabs { BrowserTab, css }
import ./page_helpers { open_short_night, selected }

with test_tabs

fn fields(tab: BrowserTab) -> List<Text> {
  meanings = tab.texts(css(".field dd"))
  var lines = List<Text>()
  for i, digits in tab.texts(css(".field code")) { lines.push("{digits}: {meanings[i]}") }
  lines
}

test "the warmest record is selected first, with each of its bytes explained" {
  tab = open_short_night()
  expect selected(tab) == "−12.0 °C | Door closed | 6 of 14, at 0050"
  expect fields(tab) == [
    "D: Door event",
    "001: 1",
    "38561B: 7 Jan 2027, 22:19",
    "28: +4.0 °C",
    "00: Closed",
    "BA: Matches",
  ]
  expect tab.texts(css(".field dt span")) == ["Kind", "Counter", "Clock", "Change", "Door", "Check"]
  expect tab.is_visible("−20.0 °C at the last full reading, and +8.0 °C from 4 changes since.")
  tab.click("Last full reading")
  expect selected(tab) == "−20.0 °C | Full reading | 2 of 14, at 0030"
  tab.click("Older record")
  expect selected(tab) == "--.- °C | Small change | 1 of 14, at 0028"
  expect tab.is_disabled("Older record")
}

test "after a damaged record, the display is blank until the next full reading" {
  tab = open_short_night()
  tab.click("Newer record")
  expect selected(tab) == "--.- °C | Damaged | 7 of 14, at 0058"
  expect fields(tab) == ["C00238561CE60068: The check is 68, but the other seven bytes give 3F."]
  tab.click("Newer record")
  expect selected(tab) == "--.- °C | Small change | 8 of 14, at 0060"
  tab.click("Next full reading")
  expect selected(tab) == "−19.0 °C | Full reading | 9 of 14, at 0068"
}

test "clicking the chart selects the nearest point, and the arrow keys go on from there" {
  tab = open_short_night()
  box = tab.bounding_box(css(".plot"))

  // The chart is 47 minutes wide, with five for the gap, and 22:15 is 15 minutes in.
  tab.point_at(css(".plot"), box.width * 15.4 / 47.0, 40.0)
  expect tab.texts(css(".readout > *")) == ["−16.0 °C", "Small change, 22:15"]
  tab.pointer_down()
  tab.pointer_up()
  expect selected(tab) == "−16.0 °C | Small change | 5 of 14, at 0048"
  tab.press("left")
  expect selected(tab) == "−18.5 °C | Door opened | 4 of 14, at 0040"
  tab.press("end")
  tab.press("right")
  expect selected(tab) == "−20.0 °C | Small change | 14 of 14, at 0020"
  tab.press("home")
  expect selected(tab) == "--.- °C | Small change | 1 of 14, at 0028"
}

test "the display is colored as warm only above the limit" {
  tab = open_short_night()
  tab.type("Limit in °C", "-12.1")
  expect tab.texts(css(".display.warm")) == ["−12.0 °C"]
  tab.type("Limit in °C", "-12")
  expect tab.count(css(".display.warm")) == 0
}

test "added damage turns known time into unknown time, until the dump is restored" {
  tab = open_short_night()
  tab.click(css("#slot-8"))
  tab.click("What if it were damaged?")
  expect tab.texts(css(".figures dd")) == ["5 min", "25 min or more", "12 min", "−17.0 °C"]
  expect tab.has_text(css(".altered"), "These figures include damage that you added.")
  tab.click(css("#slot-2"))
  tab.click("What if it were damaged?")

  // The clock has just been lost, so this slot could hold another restart, and can't be timed.
  expect tab.texts(css(".figures dd")) == ["0 min", "29 min or more", "8 min", "−19.0 °C"]
  expect tab.has_text(css("#caveat"), "29 min, plus 2 gaps of unknown length")
  tab.click("Restore the dump")
  expect tab.texts(css(".figures dd")) == ["12 min", "16 min or more", "14 min", "−12.0 °C"]
  expect tab.count(css(".altered")) == 0
}

test "added damage is forgotten when another dump is opened" {
  tab = open_short_night()
  tab.click("What if it were damaged?")
  tab.type("Example", "A quiet night")
  expect tab.count(css(".altered")) == 0
  tab.click("What if it were damaged?")
  tab.click("Restore the dump")
  expect tab.texts(css("#headline")) == ["At or below −18.0 °C for all 12 h"]
}

test "full readings, changes and restarts have their values explained" {
  tab = open_short_night()
  tab.click(css("#slot-2"))
  expect fields(tab)[2..4] == ["000000: 1 Jan 2020, 00:00", "FF56: −17.0 °C"]
  tab.click(css("#slot-3"))
  expect fields(tab)[3..5] == ["EC: −2.0 °C", "00: Always zero"]
  tab.click(css("#slot-1"))
  expect fields(tab)[3..5] == ["00: Always zero", "01: Flat, so the clock was lost"]
}
