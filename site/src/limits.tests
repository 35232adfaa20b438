// Answers that can mislead. README.md warns of each, so it has to change if one of these does.
import test_tabs { css }
import ./dump_helpers { evening, on_25_october, starting_at }
import ./page_helpers { answer, decided, open_dump, open_text, set_stock }

with test_tabs

test "a stopped clock is missed if a door event comes between each two readings" {
  // Three readings are from 20:05, and the middle one is −10.0 °C.
  text = """
    A000385590FF3800 A001385595FF38E9 D0023855950001DD A003385595FF9CCE
    D00438559500002C A005385595FF384D A00638559AFF3871
    """

  tab = open_text(text)
  expect tab.texts(css("#headline")) == ["Above −18.0 °C for a time that can’t be measured"]
  expect tab.texts(css(".figures dd")) == ["0 min", "0 min", "10 min", "−10.0 °C"]
  expect decided(tab) == "Within the allowance of 30 min, from 7 Jan 2027, 20:00 to 20:10."
}

test "one wrong bit in unused memory gets a cold log possibly over" {
  var dump = evening("....").then_blank(4)
  expect open_dump(dump).texts(css("#headline")) == ["At or below −18.0 °C for all 15 min"]

  dump.slots[6][0] = 0xFE
  tab = open_dump(dump)
  expect tab.is_visible("Oldest record: 0030") and tab.is_visible("Damaged record: 0030")
  expect tab.texts(css(".figures dd"))[1] == "Can’t be timed"
  expect decided(tab) == "Possibly over the allowance of 30 min, in 1 spell."

  set_stock(tab, "2027-01-07 20:00")
  expect answer(tab) == [
    "Within the allowance of 30 min, from 7 Jan 2027, 20:00 to 20:15.",
    "Stock came in 7 Jan 2027, 20:00. Earlier spells left out: 1.",
  ]
}

test "within can name time from the opening changes, if the clock went back among them" {
  opening = starting_at(on_25_october(1, 5), "c".repeat(11))
  tab = open_dump(opening.then(on_25_october(1, 0), "...."))
  set_stock(tab, "2026-10-25 01:10")
  expect tab.texts(css("#headline")) == ["No reading above −18.0 °C, but the log is incomplete"]
  expect tab.texts(css(".figures dd"))[1] == "50 min or more"
  expect answer(tab) == [
    "Within the allowance of 30 min, from 25 Oct 2026, 01:10 to 01:15.",
    "Stock came in 25 Oct 2026, 01:10. Earlier spells left out: 0.",
  ]
}
