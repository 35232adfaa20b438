import test_tabs { css, open_tab, wait }
import ./page_helpers { open_rough_night, open_short_night, selected, short_night }

with test_tabs

test "the dump is listed by address, with each record's temperature" {
  tab = open_short_night()
  expect tab.texts(css("#slot-0 > *"))
    == ["0000", "C0 05 38 56 29 FB 00 7F", "Small change", "−19.5"]
  expect tab.texts(css(".line .degrees")).join(" ")
    == "−19.5 ? −17.0 −19.0 −20.0 ? −20.0 −19.0 −18.5 −16.0 −12.0 ? ? −19.0"
  expect tab.texts(css(".line .warm")) == ["−17.0", "−16.0", "−12.0"]
  expect tab.texts(css(".line.oldest .address")) == ["0028"]
  expect tab.texts(css(".line.damaged > *")) == ["0058", "C0 02 38 56 1C E6 00 68", "Damaged", "?"]
  expect ["kind", "counter", "clock", "value", "check"].flat_map(
    part => tab.texts(css("#slot-0 .part-{part}"))
  ) == ["C", "0 05", "38 56 29", "FB 00", "7F"]
}

test "a line of the dump and its point select each other" {
  tab = open_short_night()
  tab.click("Older record")
  expect tab.texts(css(".line[aria-selected=true] .address")) == ["0048"]
  tab.click(css("#slot-1"))
  expect selected(tab) == "--.- °C | Restart, clock lost | 11 of 14, at 0008"
  tab.press_in(css("#memory"), "up")
  tab.press("up")
  expect selected(tab) == "−19.5 °C | Small change | 10 of 14, at 0000"
  tab.press("down")
  expect selected(tab) == "--.- °C | Restart, clock lost | 11 of 14, at 0008"
}

test "the ring shows each slot's state, and links to where the sequence turns" {
  tab = open_short_night()
  counts = ["cold", "warm", "unknown", "damaged"].map(shade => tab.count(css(".slot.{shade}")))
  expect counts == [7, 3, 3, 1]
  expect tab.texts(css(".facts dd")) == ["0028", "0048", "0020", "0058"]
  tab.click("Newest record: 0020")
  expect selected(tab) == "−20.0 °C | Small change | 14 of 14, at 0020"
}

test "a click on the ring selects the slot that's there, clockwise from the top" {
  tab = open_short_night()

  // A quarter of the way round 14 slots is the middle of the fourth. The ring's center is at zero.
  tab.point_at(css(".ring svg"), 74.0, 0.0)
  tab.pointer_down()
  tab.pointer_up()
  expect selected(tab) == "−19.0 °C | Small change | 13 of 14, at 0018"
}

test "the ring doesn't show a blank or a copied slot as cold" {
  tab = open_rough_night()
  counts = ["cold", "unknown", "damaged", "erased"].map(shade => tab.count(css(".slot.{shade}")))
  expect counts == [5, 1, 2, 2]
  expect tab.texts(css(".facts dt, .facts dd")).join(" | ")
    == "Oldest record | 0000 | Counter rolls over | None | Newest record | 0038 | First of 2 damaged | 0028"
}

test "an erased slot can be selected, though it isn't in the sequence" {
  tab = open_tab("/")
  tab.paste("Paste a dump", "AF FD 38 56 0D FF 38 06 FF FF FF FF FF FF FF FF")
  tab.click(css("#slot-1"))
  expect selected(tab) == "--.- °C | Erased | At 0008"
  expect tab.is_disabled("Older record") and tab.is_disabled("Newer record")
}

test "a blank slot that the logger has written past is shown as a lost record" {
  tab = open_tab("/")
  tab.paste("Paste a dump", short_night.replace("C0 09 00 00 09 F6 00 F9", "FF".repeat(8)))
  tab.click(css("#slot-4"))
  expect selected(tab) == "--.- °C | Damaged | 14 of 14, at 0020"
  expect tab.is_visible(
    "This slot is blank, but the logger has written past it, so a record was lost."
  )
  expect tab.texts(css("#caveat")) == [
    "The temperature is unknown for 16 min, plus 2 gaps of unknown length. The room may have been warm then.",
  ]
}

test "the dump scrolls to the selected record" {
  tab = open_tab("/")
  tab.click("Counter rolls over: 0670")
  wait(1s)
  expect tab.bounding_box(css("#slot-206")).overlaps(tab.bounding_box(css("#memory")))
}

test "the ring's flag is at the oldest slot, and its dot is in the middle of the selected one" {
  tab = open_short_night()

  // Those are 5 and 10.5 of the way through 14 slots.
  expect tab.attribute(css("path.oldest"), "transform") is some(turn)
    and turn.starts_with("rotate(128.57")
  expect tab.attribute(css("circle.selected"), "transform") == "rotate(270)"
}
