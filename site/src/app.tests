import test_tabs { css, open_blank_tab, open_tab, wait }
import ./dump_helpers { evening }
import ./hex
import ./logger { Logger }
import ./page_helpers {
  allow, answer, decided, open_dump, open_short_night, paste_dump, report_lines, short_night,
}

with test_tabs

test "the page opens on an example, and says that it is one" {
  tab = open_tab("/")
  expect tab.is_visible("Example: The door left ajar")
  tab.type("Example", "A quiet night")
  expect tab.texts(css("#headline")) == ["At or below −18.0 °C for all 12 h"]
}

test "looking at an example doesn't lose the dump that was pasted" {
  tab = open_short_night()
  tab.type("Example", "A quiet night")
  tab.click("Back to your dump")
  expect tab.texts(css(".source, #headline")) == ["Pasted dump", "Above −18.0 °C for 12 min"]
}

type Detour = example | added_damage | round_trip

test "the latest dump of the person's own can be got back, just as it was opened" {
  set_time_limit(120s)
  tab = open_tab("/")
  expect not tab.is_visible("Back to your dump")
  tab.paste("Paste a dump", "AF FD 38 56 0D FF 38 06")
  tab.type("Example", "A quiet night")
  tab.paste("Paste a dump", short_night)
  for detour in [
    each(Detour.example, :added_damage, :round_trip),
    each(Detour.example, :added_damage),
  ] {
    match detour {
      :example => tab.type("Example", "A failing memory chip")
      :added_damage => {
        tab.click("Older record")
        tab.click("What if it were damaged?")
      }
      :round_trip => {
        tab.type("Example", "A quiet night")
        tab.click("Back to your dump")
      }
    }
  }

  tab.type("Example", "The clocks go back")
  tab.click("Back to your dump")
  tab.click("Copy hex")
  expect tab.copied() == short_night + "\n"
  expect tab.count(css(".altered")) == 0 and not tab.is_visible("Back to your dump")
}

test "the guide takes a record apart, explains spells and the stock, and closes again" {
  tab = open_tab("/")
  tab.click("How it’s read")
  expect tab.texts(css(".specimen code"))[..4] == ["A", "3A2", "385608", "FF2E"]
  expect tab.has_text(css("dialog"), "A stopped clock is a gap of unknown length.")
  expect tab.has_text(css("dialog"), "A spell runs from one cold reading to the next, unless")
  expect tab.has_text(css("dialog"), "“Stock came in” leaves out earlier spells.")
  expect tab.has_text(css("dialog"), "no later spell is left out until the clock is set forward")
  tab.press("escape")
  expect tab.count(css("dialog")) == 0
}

test "the page fits a phone, and opens at the top" {
  tab = open_blank_tab()
  tab.resize(360, 740)
  tab.visit("/")
  wait(1s)
  expect not tab.overflows_horizontally(css("html"))
  expect tab.bounding_box(css(".top-bar")).y == 0.0
}

test "a dump with nothing to read says why, and claims no cold time" {
  set_time_limit(120s)
  (text, caveat) = each(
    ("FF".repeat(16), "The memory is blank."),
    (
      "2027",
      "Every record is damaged. Check that the dump begins at its first byte, and was pasted once.",
    ),
  )

  tab = open_tab("/")
  paste_dump(tab, text)
  expect tab.texts(css("#headline, #caveat")) == ["No temperature can be recovered", caveat]
  expect tab.texts(css(".figures dd")) == ["0 min", "0 min", "0 min", "None"]
  expect tab.is_visible("There are too few records to make a stretch.")
  tab.click(css(".picker"))
  tab.press("end")
  tab.click("Zoom in")
  tab.click("Every record")
  expect tab.texts(css("#inspector .display")) == ["--.- °C"]
}

test "the largest dump is read" {
  set_time_limit(120s)
  var logger = Logger(2048, 3000, 0)
  for sample in 0..2400 + 2048 {
    logger.sample(if 3000 <= sample < 3011 { -100 } else { -200 })
    logger.clock += 5
  }

  tab = open_tab("/")
  tab.paste("Paste a dump", hex.format(logger.memory))
  expect tab.texts(css(".figures dd")) == ["1 h", "0 min", "169 h 35 min", "−10.0 °C"]
}

test "the largest dump is judged when every other reading is warm" {
  set_time_limit(120s)
  tab = open_dump(evening(".W".repeat(1024)))
  expect decided(tab) == "Possibly over the allowance of 30 min, in 1 spell."
  tab.click("Spells")
  allow(tab, "9")
  expect decided(tab) == "Possibly over the allowance of 9 min, in 1,024 spells."
  expect tab.count(css(".spells .possibly_over")) == 1024
  expect report_lines(tab).last()
    == "1024. Possibly over. 14 Jan 2027, 22:30 to 22:35. At least 0 min, with no upper bound. Up to −10.0 °C. See address 3FF8."

  tab.type("Stock came in", "2027-01-14 22:20")
  expect answer(tab) == [
    "Possibly over the allowance of 9 min, in 2 spells.",
    "Stock came in 14 Jan 2027, 22:20. Earlier spells left out: 1,022.",
  ]
}

test "clicking and typing at random breaks nothing" {
  set_time_limit(120s)
  open_short_night().run_random_steps(80)
}
