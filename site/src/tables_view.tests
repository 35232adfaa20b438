import test_tabs { BrowserTab, css, open_tab }
import ./dump_helpers { evening, full_reading }
import ./hex
import ./logger { Logger }
import ./page_helpers { allow, decided, open_dump, open_short_night, report_lines, selected }

with test_tabs

fn rows(tab: BrowserTab, width: Size) -> List<Text> {
  tab.texts(css("tbody td, tbody th")).chunks(width).map(cells => cells.join(" | "))
}

test "each warm or unknown stretch is listed, with its cause and its bytes" {
  tab = open_short_night()
  expect rows(tab, 4) == [
    "Unknown: no earlier full reading | 7 Jan 2027, 22:00 to 22:05 | 5 min | 0028",
    "Warm: up to −12.0 °C | 7 Jan 2027, 22:12 to 22:19 | 7 min | 0050",
    "Unknown: damaged record | 7 Jan 2027, 22:19 to 22:30 | 11 min | 0058",
    "Unknown: logger restarted | 7 Jan 2027, 22:33 to 1 Jan 2020, 00:00 | Can’t be timed | 0008",
    "Warm: up to −17.0 °C | 1 Jan 2020, 00:00 to 00:05 | 5 min | 0010",
  ]
  expect tab.texts(css("tbody tr:has(.swatch.warm) .address")) == ["0050", "0010"]
  expect tab.texts(css("tbody tr:has(.swatch.unknown) .address")) == ["0028", "0058", "0008"]
  tab.click("Show the bytes at 0058")
  expect selected(tab) == "--.- °C | Damaged | 7 of 14, at 0058"
}

test "a warm reading between two damaged records has a row in the table and the report" {
  var dump = evening("..x.x..")
  dump.slots[3] = full_reading(3, temperature: -20)

  tab = open_dump(dump)
  expect tab.texts(css(".figures dd")) == ["0 min", "20 min", "10 min", "−2.0 °C"]
  expect rows(tab, 4) == [
    "Unknown: damaged record | 7 Jan 2027, 20:05 to 20:25 | 20 min | 0010",
    "Warm: one reading of −2.0 °C | 7 Jan 2027, 20:15 | Can’t be timed | 0018",
  ]
  expect report_lines(tab).filter(line => line.contains("See address")) == [
    "1. Unknown: damaged record. 7 Jan 2027, 20:05 to 20:25. 20 min. See address 0010.",
    "2. Warm: one reading of −2.0 °C. 7 Jan 2027, 20:15. Can’t be timed. See address 0018.",
    "1. Within. 7 Jan 2027, 20:05 to 20:25. At least 0 min, at most 20 min. Up to −2.0 °C. See address 0018.",
  ]
  expect tab.texts(css("tbody tr:has(.swatch.warm) .address")) == ["0018"]
  tab.click("Show the bytes at 0010")
  tab.click("Show the bytes at 0018")
  expect selected(tab) == "−2.0 °C | Full reading | 4 of 7, at 0018"
}

test "a lone warm reading is listed first if it's the oldest, and only while it's above the limit" {
  var dump = evening("xxxxxx")
  for (number, temperature) in [(0, -20), (2, -30), (4, -180)] {
    dump.slots[number] = full_reading(number, temperature: temperature)
  }

  tab = open_dump(dump)
  expect rows(tab, 4) == [
    "Warm: one reading of −2.0 °C | 7 Jan 2027, 20:00 | Can’t be timed | 0000",
    "Unknown: damaged record | 7 Jan 2027, 20:00 to ? | 20 min or more | 0008",
    "Warm: one reading of −3.0 °C | 7 Jan 2027, 20:10 | Can’t be timed | 0010",
  ]
  expect tab.has_text(css("#ending"), "is from 7 Jan 2027, 20:20,")
  tab.type("Limit in °C", "-3")
  expect tab.texts(css("tbody .address")) == ["0000", "0008"]
}

test "raising the limit takes away the warm stretches, and leaves the unknown ones" {
  tab = open_short_night()
  tab.type("Limit in °C", "60")
  expect tab.texts(css("tbody .address")) == ["0028", "0058", "0008"]
}

test "every stretch of a long list can be reached" {
  var logger = Logger(90, 0, 0)
  for sample in 0..90 {
    logger.sample(if sample % 3 == 1 { -170 } else { -190 })
    logger.clock += 5
  }

  tab = open_tab("/")
  tab.paste("Paste a dump", hex.format(logger.memory))
  var seen = tab.texts(css("tbody .address"))
  while tab.is_enabled("Next page") {
    tab.click("Next page")
    seen.append(tab.texts(css("tbody .address")))
  }

  expect seen == List.filled_by(30, peak => hex.address_text((peak * 3 + 1) * 8))
}

test "a quiet night has nothing to list" {
  tab = open_tab("/")
  tab.type("Example", "A quiet night")
  expect tab.is_visible("No stretch is warm or unknown.")
}

test "each spell is listed with its judgment, both lengths, its warmest reading and its bytes" {
  tab = open_tab("/")
  tab.click("Spells")
  expect rows(tab, 6) == [
    "Within | 7 Jan 2027, 11:50 to 12:05 | 5 min | 15 min | −17.2 °C | 0378",
    "Possibly over | 7 Jan 2027, 14:00 to 15:00 | 0 min | 1 h | No warm reading | 0448",
    "Over | 7 Jan 2027, 21:10 to 23:20 | 1 h 20 min | 2 h 10 min | −8.2 °C | 0788",
    "Possibly over | 8 Jan 2027, 01:20 to 1 Jan 2020, 00:10 | 5 min | No upper bound | −17.1 °C | 00B0",
  ]
  tab.click("Show the bytes at 00B0")
  expect selected(tab) == "−17.1 °C | Full reading | 226 of 256, at 00B0"
  allow(tab, "80")
  expect tab.texts(css("tbody .finding")) == ["Within", "Within", "Possibly over", "Possibly over"]
}

test "a cold reading parts two spells, though the headline adds them up" {
  tab = open_dump(evening(".WWW=WWW."))
  tab.click("Spells")
  expect tab.texts(css("#headline, tbody .address"))
    == ["Above −18.0 °C for 40 min", "0008", "0028"]
  tab.type("Limit in °C", "-10")
  expect tab.is_visible("There are no spells.")
}

test "the opening changes are no spell, but they're still unknown time" {
  tab = open_dump(evening("cccccccc...."))
  tab.click("Spells")
  expect tab.is_visible("There are no spells.")
  expect decided(tab) == "Within the allowance of 30 min, from 7 Jan 2027, 20:40 to 20:55."
  expect tab.texts(css("#headline")) == ["No reading above −18.0 °C, but the log is incomplete"]
  expect tab.texts(css(".figures dd"))[1] == "40 min"
}

test "added damage puts a spell in doubt, until the dump is restored" {
  tab = open_dump(evening("..WWWWWWWWWWW..."))
  tab.click("Spells")
  first_answer = (
    "Over the allowance of 30 min: above −18.0 °C for at least 50 min in a row.",
    "Over | 7 Jan 2027, 20:05 to 21:05 | 50 min | 1 h | −10.0 °C | 0010",
  )
  expect (decided(tab), rows(tab, 6).join("; ")) == first_answer
  tab.click("Show the bytes at 0010")
  for _ in 2..7 { tab.click("Newer record") }
  tab.click("What if it were damaged?")
  expect decided(tab) == "Possibly over the allowance of 30 min, in 1 spell."
  expect rows(tab, 6)
    == ["Possibly over | 7 Jan 2027, 20:05 to 21:05 | 20 min | 1 h | −10.0 °C | 0010"]
  tab.click("Restore the dump")
  expect (decided(tab), rows(tab, 6).join("; ")) == first_answer
}

test "every spell of a long list can be reached" {
  tab = open_dump(evening(".W".repeat(30)))
  tab.click("Spells")
  var seen = tab.texts(css("tbody .address"))
  tab.click("Next page")
  seen.append(tab.texts(css("tbody .address")))
  expect seen == List.filled_by(30, spell => hex.address_text((spell * 2 + 1) * 8))
}

test "the spells that count are shown, though the list was on a later page" {
  tab = open_dump(evening(".W".repeat(30)))
  tab.click("Spells")
  tab.click("Next page")
  tab.type("Stock came in", "2027-01-08 00:40")
  expect tab.texts(css("tbody .address")) == ["01C8", "01D8"]
}

test "the records follow the counter through its rollover, and not the clock" {
  tab = open_short_night()
  tab.click("Every record")
  expect tab.texts(css("tbody .address")).join(" ")
    == "0028 0030 0038 0040 0048 0050 0058 0060 0068 0000 0008 0010 0018 0020"
  expect rows(tab, 6)[3..8] == [
    "4 | 4095 | 7 Jan 2027, 22:12 | Door opened | −18.5 | 0040",
    "5 | 0 | 7 Jan 2027, 22:15 | Small change | −16.0 | 0048",
    "6 | 1 | 7 Jan 2027, 22:19 | Door closed | −12.0 | 0050",
    "7 |  |  | Damaged | Unknown | 0058",
    "8 | 3 | 7 Jan 2027, 22:25 | Small change | Unknown | 0060",
  ]
}

test "no column is cut off on a laptop" {
  tab = open_tab("/")
  tab.resize(each(1120, 1366), 768)
  tab.click(each("Warm or unknown", "Spells"))
  (panel, link) = (tab.bounding_box(css(".tables")), tab.bounding_box("Show the bytes at 0788"))
  expect link.x + link.width < panel.x + panel.width
}

test "an address isn't aligned as a number, though a length or a temperature is" {
  tab = open_short_night()
  tab.click(each("Warm or unknown", "Spells", "Every record"))
  expect tab.count(css("td.numeric")) > 0 and tab.count(css("td.numeric .address")) == 0
}
