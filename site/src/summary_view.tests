import test_tabs { BrowserTab, css, open_tab }
import ./helpers { cold_ring, with_wrong_check }
import ./hex
import ./page_helpers {
  open_rough_night, open_short_night, open_slots, paste_dump, report_lines, warm_ending,
}

with test_tabs

fn tones(tab: BrowserTab) -> List<Text> {
  ["warm", "uncertain", "cold"]
    .filter(tone => tab.count(css(".summary.is-{tone}")) > 0)
    .map(tone => Text(tone))
}

test "a log with unknown time isn't worded or colored as an all-clear" {
  tab = open_rough_night()
  expect tab.texts(css("#headline, #caveat")) == [
    "No reading above −18.0 °C, but the log is incomplete",
    "The temperature is unknown for 30 min, plus 1 gap of unknown length. The room may have been warm then.",
  ]
  expect tones(tab) == ["uncertain"]
  tab.type("Limit in °C", "-20")
  expect tab.texts(css("#headline")) == ["Above −20.0 °C for 5 min"] and tones(tab) == ["warm"]
  tab.type("Limit in °C", "-18")
  tab.type("Example", "A quiet night")
  expect tones(tab) == ["cold"]
  expect tab.texts(css("#caveat"))
    == ["Every minute from the oldest record to the newest is accounted for."]
}

test "each figure has its own label and color" {
  tab = open_short_night()
  expect tab.texts(css(".figures dt, .figures dd")).join(" | ")
    == "Above the limit | 12 min | Unknown | 16 min or more | Known cold | 14 min | Warmest reading | −12.0 °C"
  expect ["warm", "unknown", "cold"].map(
    shade => tab.texts(css(".figures dt:has(.{shade})")).join(", ")
  ) == ["Above the limit", "Unknown", "Known cold"]
}

test "the limit that's shown is still the one in use when another dump is opened" {
  tab = open_short_night()
  tab.type("Limit in °C", "-30")
  tab.type("Example", "A quiet night")
  expect tab.value("Limit in °C") == "-30"
  expect tab.texts(css("#headline")) == ["Above −30.0 °C for 12 h"]
}

test "the summary and the report say when the log stops, in case the dump was cut short" {
  (slot_count, headline, time) = each(
    (20, "At or below −18.0 °C for all 1 h 35 min", "21:35"),
    (32, "Above −18.0 °C for 1 h", "22:35"),
  )

  caveat = "Every minute from the oldest record to the newest is accounted for."
  ending = "The last readable record is from 7 Jan 2027, {time}, by the logger’s clock. Anything later is unknown, and may have been cut off the dump."
  tab = open_slots(warm_ending()[..slot_count])
  expect tab.texts(css("#headline, #headline ~ p")) == [headline, caveat, ending]
  expect report_lines(tab)[3..7] == ["{headline}.", caveat, ending, ""]
}

test "a dump in which every record is damaged has no last readable record" {
  tab = open_tab("/")
  paste_dump(tab, hex.format(cold_ring(3, 3).flat_map(slot => with_wrong_check(slot))))
  caveat =
    "Every record is damaged. Check that the dump begins at its first byte, and was pasted once."
  expect tab.texts(css("#headline ~ p")) == [caveat]
  expect report_lines(tab)[4..7] == [caveat, "", "Above the limit: 0 min"]
}
