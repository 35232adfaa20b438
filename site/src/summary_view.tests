import test_tabs { BrowserTab, css, open_blank_tab, open_tab }
import ./dump_helpers { TestDump, at, evening, two_spells }
import ./page_helpers {
  allow, answer, decided, open_at_21_05, open_dump, open_rough_night, open_short_night, open_text,
  over_for_50, paste_dump, report_lines, set_stock, since_21_05, warm_ending,
}

with test_tabs

fn tones(tab: BrowserTab) -> List<Text> {
  ["warm", "uncertain", "cold"]
    .filter(tone => tab.count(css(".summary.is-{tone}")) > 0)
    .map(tone => Text(tone))
}

test "the dump in README.md gets the answer that's shown there" {
  text = """
    A000385590FF3800 A001385595FF38E9 A00238559AFF9CA0 A00338559FFF9C49
    A0043855A4FF9C9B A0053855A9FF9C23 A0063855AEFF9C4E A0073855B3FF9C54
    A0083855B8FF9C28 A0093855BDFF9CC1 A00A3855C2FF38EF A00B3855C7FF3806
    """

  expect open_text(text).texts(css("#headline, #caveat, #ending, #decision")) == [
    "Above −18.0 °C for 45 min",
    "Every minute from the oldest record to the newest is accounted for.",
    "The last readable record is from 7 Jan 2027, 20:55, by the logger’s clock. Anything later is unknown, and may have been cut off the dump.",
    "Over the allowance of 30 min: above −18.0 °C for at least 35 min in a row.",
  ]
}

test "a log with unknown time isn't worded or colored as an all-clear" {
  tab = open_rough_night()
  expect tab.texts(css("#headline, #caveat")) == [
    "No reading above −18.0 °C, but the log is incomplete",
    "The temperature is unknown for 30 min, plus 1 gap of unknown length. The room may have been warm then.",
  ]
  expect tones(tab) == ["uncertain"]
  tab.type("Limit in °C", "-20")
  expect tab.texts(css("#headline")) == ["Above −20.0 °C for 5 min"] and tones(tab) == ["warm"]
  tab.type("Limit in °C", "-18")
  tab.type("Example", "A quiet night")
  expect tones(tab) == ["cold"]
  expect tab.texts(css("#caveat"))
    == ["Every minute from the oldest record to the newest is accounted for."]
}

test "each figure has its own label and color" {
  tab = open_short_night()
  expect tab.texts(css(".figures dt, .figures dd")).join(" | ")
    == "Above the limit | 12 min | Unknown | 16 min or more | Known cold | 14 min | Warmest reading | −12.0 °C"
  expect ["warm", "unknown", "cold"].map(
    shade => tab.texts(css(".figures dt:has(.{shade})")).join(", ")
  ) == ["Above the limit", "Unknown", "Known cold"]
}

test "the summary and the report say when the log stops, in case the dump was cut short" {
  (slot_count, headline, time) = each(
    (20, "At or below −18.0 °C for all 1 h 35 min", "21:35"),
    (32, "Above −18.0 °C for 1 h", "22:35"),
  )

  caveat = "Every minute from the oldest record to the newest is accounted for."
  ending = "The last readable record is from 7 Jan 2027, {time}, by the logger’s clock. Anything later is unknown, and may have been cut off the dump."
  tab = open_dump(TestDump { slots: warm_ending().slots[..slot_count] })
  expect tab.texts(css("#headline, #headline ~ p")) == [headline, caveat, ending]
  expect report_lines(tab)[3..8] == ["{headline}.", caveat, ending, decided(tab), ""]
}

test "a dump in which every record is damaged has no last readable record" {
  tab = open_tab("/")
  paste_dump(tab, evening("xxx").hex())
  caveat =
    "Every record is damaged. Check that the dump begins at its first byte, and was pasted once."
  expect tab.texts(css("#headline ~ p")) == [caveat]
  expect report_lines(tab)[4..8]
    == [caveat, "Possibly over the allowance of 30 min, in 1 spell.", "", "Above the limit: 0 min"]
}

test "changes that add up to more than a full reading can hold are believed" {
  tab = open_text("A0003855900253EB C0013855956400D3")
  expect tab.texts(css(".line .degrees")) == ["59.5", "69.5"]
    and tab.count(css(".line.damaged")) == 0
  expect tab.texts(css("#headline")) == ["Above −18.0 °C for 5 min"]
  expect tab.texts(css(".figures dd"))[3] == "69.5 °C"
  expect decided(tab) == "Possibly over the allowance of 30 min, in 1 spell."
}

test "the decision follows the allowance, and the headline doesn't" {
  tab = open_tab("/")
  expect tab.value("Allowed minutes in a row") == "30"
  expect tab.texts(css("#headline, #decision.over")) == [
    "Above −18.0 °C for 2 h 10 min",
    "Over the allowance of 30 min: above −18.0 °C for at least 1 h 20 min in a row.",
  ]
  allow(tab, "80")
  expect tab.texts(css("#headline, #decision.possibly_over"))
    == ["Above −18.0 °C for 2 h 10 min", "Possibly over the allowance of 1 h 20 min, in 2 spells."]
}

test "one cold record is too few to judge, and isn't colored as within" {
  tab = open_dump(evening("."))
  expect tab.texts(css("#decision:not(.within)")) == ["There are too few records to judge."]
}

test "warm readings by a clock that has stopped are possibly over" {
  tab = open_dump(evening(".").then_stopped(at(20, 5), ".WWWWWWWWWW."))
  expect decided(tab) == "Possibly over the allowance of 30 min, in 1 spell."
  expect tab.texts(css(".figures dd")) == ["0 min", "Can’t be timed", "5 min", "−10.0 °C"]
  expect tab.count(css(".events .event")) == 11 and tab.is_visible("Clock stopped")
  expect tab.texts(css("tbody td"))[..4]
    == ["Unknown: clock stopped", "7 Jan 2027, 20:05 to 20:05", "Can’t be timed", "0010"]
  expect report_lines(tab).last()
    == "1. Possibly over. 7 Jan 2027, 20:05 to 20:05. At least 0 min, with no upper bound. Up to −10.0 °C. See address 0010."
}

test "cold readings by a clock that has stopped don't get the all-clear" {
  tab = open_dump(evening(".").then_stopped(at(20, 5), ".".repeat(12)))
  expect tab.texts(css("#headline, #caveat, #decision")) == [
    "No reading above −18.0 °C, but the log is incomplete",
    "The temperature is unknown for 11 gaps of unknown length. The room may have been warm then.",
    "Possibly over the allowance of 30 min, in 11 spells.",
  ]
}

test "door events can share a minute with the readings on both sides" {
  tab = open_dump(
    evening("..")
      .then_record(at(20, 5), :door(0, true))
      .then_record(at(20, 5), :door(0, false))
      .then(at(20, 5), "..")
  )

  expect tab.texts(css("#headline, #decision")) == [
    "At or below −18.0 °C for all 10 min",
    "Within the allowance of 30 min, from 7 Jan 2027, 20:00 to 20:10.",
  ]
}

test "on a phone, the decision is on the first screen, and the allowance is beside the limit" {
  tab = open_blank_tab()
  tab.resize(360, 740)
  tab.visit("/")
  shown = tab.bounding_box(css("#decision"))
  expect shown.y + shown.height < 740.0
  expect tab.bounding_box(css("#allowance")).y == tab.bounding_box(css("#limit")).y
}

test "the stock's time changes the decision, the brackets and the spells, and nothing else" {
  set_time_limit(120s)
  tab = open_dump(two_spells())
  unaffected = css("#headline, #caveat, #ending, .figures dd, tbody td")
  (shown, reported) = (tab.texts(unaffected), report_lines(tab))
  expect tab.value("Stock came in") == "" and answer(tab) == [over_for_50]
  expect shown[0] == "Above −18.0 °C for 1 h 20 min" and tab.count(css("tbody .address")) == 2

  set_stock(tab, "2027-01-07 21:04")
  expect answer(tab)
    == [over_for_50, "Stock came in 7 Jan 2027, 21:04. Earlier spells left out: 0."]
  expect tab.count(css(".spells .spell")) == 1

  set_stock(tab, "2027-01-07 21:05")
  expect answer(tab) == since_21_05 and tab.count(css(".spells .spell")) == 0
  expect tab.texts(unaffected) == shown
  expect report_lines(tab)
    == reported[..6] + since_21_05 + reported[7..reported.size - 2] + [
      "1. Within. 7 Jan 2027, 21:35 to 21:55. At least 10 min, at most 20 min. Up to −10.0 °C. See address 00A0.",
    ]

  tab.click("Spells")
  expect tab.texts(css("tbody td")).join(" | ")
    == "Within | 7 Jan 2027, 21:35 to 21:55 | 10 min | 20 min | −10.0 °C | 00A0"
}

test "the spells since the stock came in follow the allowance and the limit" {
  tab = open_at_21_05()
  allow(tab, "15")
  expect decided(tab) == "Possibly over the allowance of 15 min, in 1 spell."
  expect tab.count(css(".spells .spell")) == 1 and tab.count(css(".spells .possibly_over")) == 1
  tab.type("Limit in °C", "-10")
  expect answer(tab) == [
    "Within the allowance of 15 min, from 7 Jan 2027, 21:05 to 22:55.",
    "Stock came in 7 Jan 2027, 21:05. Earlier spells left out: 0.",
  ]
}

test "stock that came in after the newest record gets no judgment" {
  tab = open_dump(two_spells())
  set_stock(tab, "2027-01-08 09:00")
  expect answer(tab) == [
    "There are too few records to judge.",
    "Stock came in 8 Jan 2027, 09:00. Earlier spells left out: 2.",
  ]
}

test "unknown time that's left out of the decision is still in the total" {
  tab = open_dump(evening("..xxxxxxxx.............."))
  set_stock(tab, "2027-01-07 20:49")
  expect decided(tab) == "Possibly over the allowance of 30 min, in 1 spell."
  expect tab.texts(css(".figures dd"))[1] == "45 min"
  set_stock(tab, "2027-01-07 20:50")
  expect answer(tab) == [
    "Within the allowance of 30 min, from 7 Jan 2027, 20:50 to 21:55.",
    "Stock came in 7 Jan 2027, 20:50. Earlier spells left out: 1.",
  ]
  expect tab.texts(css(".figures dd"))[1] == "45 min"
}

test "the quiet night is judged from the stock's time, or from its first record if that's later" {
  tab = open_tab("/")
  tab.type("Example", "A quiet night")
  for (typed, start, remark) in [
    ("23:00", "23:00", "Earlier spells left out: 0."),
    ("17:00", "18:00", "Nothing before 4 Jan 2027, 18:00 is judged."),
    ("18:00", "18:00", "Earlier spells left out: 0."),
  ] {
    set_stock(tab, "2027-01-04 {typed}")
    expect answer(tab) == [
      "Within the allowance of 30 min, from 4 Jan 2027, {start} to 5 Jan 2027, 06:00.",
      "Stock came in 4 Jan 2027, {typed}. {remark}",
    ]
  }
}
