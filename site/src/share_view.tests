import test_tabs { css, wait }
import ./page_helpers {
  allow, open_dump, open_rough_night, open_short_night, report_lines, short_night, warm_ending,
}

with test_tabs

const left_out = "The hex is copied. The damage that you added was left out."

const expected_report = """
  Freezer log report
  Pasted dump

  Above −18.0 °C for 12 min.
  The temperature is unknown for 16 min, plus 1 gap of unknown length. The room may have been warm then.
  The last readable record is from 1 Jan 2020, 00:09, by the logger’s clock. Anything later is unknown, and may have been cut off the dump.
  Possibly over the allowance of 30 min, in 1 spell.

  Above the limit: 12 min
  Unknown: 16 min or more
  Known cold: 14 min
  Warmest reading: −12.0 °C
  Records: 14, with 1 damaged
  Period, by the logger’s clock: 7 Jan 2027, 22:00 to 1 Jan 2020, 00:09

  Warm or unknown, from oldest to newest:
  1. Unknown: no earlier full reading. 7 Jan 2027, 22:00 to 22:05. 5 min. See address 0028.
  2. Warm: up to −12.0 °C. 7 Jan 2027, 22:12 to 22:19. 7 min. See address 0050.
  3. Unknown: damaged record. 7 Jan 2027, 22:19 to 22:30. 11 min. See address 0058.
  4. Unknown: logger restarted. 7 Jan 2027, 22:33 to 1 Jan 2020, 00:00. Can’t be timed. See address 0008.
  5. Warm: up to −17.0 °C. 1 Jan 2020, 00:00 to 00:05. 5 min. See address 0010.

  Spells, from oldest to newest:
  1. Within. 7 Jan 2027, 22:12 to 22:30. At least 4 min, at most 18 min. Up to −12.0 °C. See address 0050.
  2. Possibly over. 7 Jan 2027, 22:33 to 1 Jan 2020, 00:05. At least 0 min, with no upper bound. Up to −17.0 °C. See address 0010.

  """

test "the report can be copied or saved" {
  tab = open_short_night()
  tab.click("Copy report")
  expect tab.copied() == expected_report and tab.is_visible("The report is copied.")
  tab.click("Save report")
  expect tab.downloads().map(file => (file.name, file.text()))
    == [("freezer-report.txt", expected_report)]
}

test "the report doesn't count blank slots, and lists each cause of unknown time" {
  tab = open_rough_night()
  expect report_lines(tab)[11..] == [
    "Warmest reading: −19.9 °C",
    "Records: 8, with 2 damaged",
    "Period, by the logger’s clock: 7 Jan 2027, 22:00 to 21:40",
    "",
    "Warm or unknown, from oldest to newest:",
    "1. Unknown: missing records. 7 Jan 2027, 22:05 to 22:20. 15 min. See address 0010.",
    "2. Unknown: clock jumped. 7 Jan 2027, 22:20 to 21:25. Can’t be timed. See address 0020.",
    "3. Unknown: damaged record. 7 Jan 2027, 21:25 to 21:40. 15 min. See address 0028.",
    "",
    "Spells, from oldest to newest:",
    "1. Within. 7 Jan 2027, 22:05 to 22:20. At least 0 min, at most 15 min. No warm reading. See address 0010.",
    "2. Possibly over. 7 Jan 2027, 22:20 to 21:25. At least 0 min, with no upper bound. No warm reading. See address 0020.",
    "3. Within. 7 Jan 2027, 21:25 to 21:40. At least 0 min, at most 15 min. No warm reading. See address 0028.",
  ]
}

test "the report follows the allowance and the limit" {
  tab = open_short_night()
  allow(tab, "6")
  tab.type("Limit in °C", "-19")
  lines = report_lines(tab)
  expect lines[6] == "Over the allowance of 6 min: above −19.0 °C for at least 7 min in a row."
  expect lines[lines.size - 2]
    == "1. Over. 7 Jan 2027, 22:10 to 22:30. At least 7 min, at most 20 min. Up to −12.0 °C. See address 0050."
}

test "a report on a dump with added damage says so" {
  tab = open_short_night()
  tab.click("What if it were damaged?")
  tab.click("Copy report")
  expect tab.copied() is some(text) and text.contains("NOT THE ORIGINAL DUMP")
}

test "the hex is copied as it's listed" {
  tab = open_short_night()
  tab.click("Copy hex")
  expect tab.copied() == short_night + "\n"
}

test "added damage is left out of the copied hex, and the notice says so" {
  tab = open_dump(warm_ending())
  tab.click("Copy hex")
  first_copy = tab.copied()
  expect tab.is_visible("The hex is copied.") and not tab.is_visible(left_out)
  tab.click(css(".picker"))
  tab.press("home")
  for _ in 0..3 { tab.press("right") }
  tab.click("What if it were damaged?")
  expect tab.texts(css(".line.damaged .address")) == ["0018"]
  tab.click("Copy hex")
  expect tab.copied() == first_copy
  expect tab.is_visible(left_out)
}

type Trial = add_damage | restore | reopen

test "whatever has been tried out, the copied hex is the dump as it was opened" {
  set_time_limit(120s)
  tab = open_short_night()

  // Damage comes both before and after each kind of trial.
  for trial in [Trial.add_damage, :add_damage, :restore, :add_damage, :reopen, :add_damage] {
    match trial {
      :add_damage => {
        tab.click("Older record")
        tab.click("What if it were damaged?")
      }
      :restore => tab.click("Restore the dump")
      :reopen => tab.paste("Paste a dump", short_night)
    }

    tab.click("Copy hex")
    expect tab.copied() == short_night + "\n"
    expect tab.is_visible(if trial == :add_damage { left_out } else { "The hex is copied." })
    wait(6s)
    expect not tab.screen().contains("The hex is copied.")
  }
}
