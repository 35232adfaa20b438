import test_tabs { css, open_tab, role, wait }
import ./hex
import ./page_helpers { decided, open_short_night, paste_dump, short_night, warm_dump }
import ./record { Record }

with test_tabs

const short_night_headline = "Above −18.0 °C for 12 min"
const warm_decision = "Over the allowance of 30 min: above −18.0 °C for at least 35 min in a row."

test "a pasted dump replaces the example, and the figures are its own" {
  set_time_limit(120s)
  tab = open_tab("/")
  paste_dump(tab, short_night)
  expect tab.is_visible("Pasted dump") and tab.count(css("dialog")) == 0
  expect tab.texts(css("#headline")) == [short_night_headline]
  expect tab.texts(css(".figures dd")) == ["12 min", "16 min or more", "14 min", "−12.0 °C"]
  tab.type("Limit in °C", "-12")
  expect tab.texts(css(".figures dd")) == ["0 min", "16 min or more", "26 min", "−12.0 °C"]
  expect tab.texts(css("#headline")) == ["No reading above −12.0 °C, but the log is incomplete"]
}

test "a mistake is pointed out, and can be corrected" {
  set_time_limit(120s)
  tab = open_tab("/")
  paste_dump(tab, short_night.replace("0010: A0", "0010: AO"))
  expect tab.texts(role(:alert)) == ["Line 3: “AO” isn’t hex, which has only 0 to 9 and A to F."]
  expect tab.is_focused("Hex dump")
  tab.type("Hex dump", short_night)
  expect tab.count(role(:alert)) == 0
  tab.click("Read the dump")
  expect tab.texts(css("#headline")) == [short_night_headline]
}

test "a dump that has lost a line break is refused, and the open one stays" {
  tab = open_short_night()
  tab.paste("Paste a dump", "00000000 a0 00 38 55 |..8U| 00000004 90 ff 38 00 |..8.|")
  expect tab.texts(role(:alert)) == [
    "Line 1: “|..8U|” isn’t hex. If it begins a text column, a byte or a line break may be missing.",
  ]
  expect tab.texts(css("#headline, .is-marked")) == [short_night_headline, "|..8U|"]
}

test "more than half of a row has to match its text column" {
  row = "00000000  a0 00 38 55 90 ff 38 00  a0 01 38 55 95 ff 38 e9"
  tab = open_tab("/")
  tab.paste("Paste a dump", "{row}  |ZZZZZZZ...8U..8.|")
  expect tab.texts(css("#headline, dialog")) == ["At or below −18.0 °C for all 5 min"]
  tab.paste("Paste a dump", "{row}  |ZZZZZZZZ..8U..8.|")
  expect tab.has_text(role(:alert), "Line 1: ")
  expect tab.texts(css(".is-marked")) == ["|ZZZZZZZZ..8U..8.|"]
}

test "a short row of xxd has to match its text column exactly" {
  text = """
    00000000: a000 3855 90ff 3800 a001 3855 95ff 38e9  ..8U..8...8U..8.
    00000010: a002 3855 9aff 38d5                      ..8U..8.
    """

  tab = open_tab("/")
  tab.paste("Paste a dump", text)
  expect tab.texts(css("#headline, dialog")) == ["At or below −18.0 °C for all 10 min"]
  tab.paste("Paste a dump", text.replace("a002 3855", "a002 3955"))
  expect tab.texts(role(:alert))
    == ["Line 2: “..8U..8.” isn’t hex, which has only 0 to 9 and A to F."]
}

test "a long mistake is marked whole, but only 24 of its letters are quoted" {
  (count, ending) = each((24, ""), (25, "…"))
  tab = open_tab("/")
  tab.paste("Paste a dump", "Z".repeat(count))
  expect tab.texts(css(".is-marked")) == ["Z".repeat(count)]
  expect tab.texts(role(:alert))
    == ["Line 1: “{"Z".repeat(24)}{ending}” isn’t hex, which has only 0 to 9 and A to F."]
}

test "a mistake is marked on its own line, however the lines end" {
  tab = open_tab("/")
  tab.paste("Paste a dump", ["F3 A2", "", "00 O1 02"].join(each("\r", "\r\n", "\n")))
  expect tab.texts(role(:alert)) == ["Line 3: “O1” isn’t hex, which has only 0 to 9 and A to F."]
  expect tab.value("Hex dump") == "F3 A2\n\n00 O1 02" and tab.texts(css(".is-marked")) == ["O1"]
}

test "an empty dump, and one that has no order, are refused" {
  tab = open_tab("/")
  paste_dump(tab, " ")
  expect tab.texts(role(:alert)) == ["There are no bytes to read yet."]
  mixed =
    [0, 2048].flat_map(counter => record.encode(Record { counter, clock: 0, event: :full(0) }))
  tab.type("Hex dump", hex.format(mixed))
  tab.click("Read the dump")
  expect tab.has_text(role(:alert), "too far apart to put in order")
}

test "closing the dialog keeps both the draft and the open dump" {
  tab = open_short_night()
  tab.click("Paste a dump")
  expect tab.value("Hex dump") == ""
  tab.type("Hex dump", "F3 A2")
  tab.click("Cancel")
  expect tab.texts(css("#headline")) == [short_night_headline]
  tab.click("Paste a dump")
  expect tab.value("Hex dump") == "F3 A2"
}

test "a dump can be pasted straight onto the page, but stray text replaces nothing" {
  tab = open_tab("/")
  tab.paste("Paste a dump", short_night)
  expect tab.texts(css("#headline")) == [short_night_headline]
  tab.paste("Paste a dump", "2027")
  expect tab.value("Hex dump") == "2027"
  tab.click("Cancel")
  expect tab.texts(css("#headline")) == [short_night_headline]
}

test "a dump can be pasted just after an example is chosen, but a text field keeps its own paste" {
  tab = open_tab("/")
  tab.type("Example", "A quiet night")
  tab.paste("Example", warm_dump)
  expect tab.is_visible("Pasted dump") and decided(tab) == warm_decision
  tab.paste("Stock came in", "2027-01-07 20:10")
  expect tab.value("Stock came in") == "2027-01-07 20:10" and tab.count(css("dialog")) == 0
}

test "a file is read as text or as raw bytes" {
  name = each("night.txt", "night.bin")
  tab = open_tab("/")
  tab.add_file("night.txt", "text/plain", short_night.bytes)
  tab.add_file("night.bin", "application/octet-stream", hex.parse(short_night))
  tab.drop_files(css("main"), [name])
  expect tab.is_visible(name) and tab.texts(css("#headline")) == [short_night_headline]
}

test "a text file that Windows saved as UTF-16 is read as text" {
  tab = open_tab("/")
  tab.add_file(
    "night.txt",
    "text/plain",
    [u8(0xFF), 0xFE] + short_night.bytes.flat_map(byte => [byte, 0]),
  )
  tab.drop_files(css("main"), ["night.txt"])
  expect tab.texts(css("#headline")) == [short_night_headline]
}

test "a picture doesn't replace the open dump" {
  tab = open_short_night()
  tab.add_file("image.png", "image/png", hex.parse("89504E47 0D0A1A0A 0000000D 49484452"))
  tab.drop_files(css("main"), ["image.png"])
  expect tab.texts(css(".source, #headline")) == ["Pasted dump", short_night_headline]
}

type Route = pasted_text | text_file | raw_file

test "input with no record in it replaces nothing, by any route, until the person says so" {
  set_time_limit(120s)
  route = each(Route.pasted_text, :text_file, :raw_file)
  (bytes, caveat) = each(
    (List.filled(16, u8(0xFF)), "The memory is blank."),
    (hex.parse(short_night)[1..].list(), "Every record is damaged."),
  )

  tab = open_short_night()
  if route == :pasted_text {
    tab.paste("Paste a dump", hex.format(bytes))
  } else {
    tab.add_file(
      "stray",
      "",
      if route == :raw_file { bytes } else { hex.format(bytes).into_bytes() },
    )
    tab.drop_files(css("main"), ["stray"])
  }

  expect tab.texts(css("#headline")) == [short_night_headline]
  expect tab.value("Hex dump") == hex.format(bytes)
  expect tab.has_text(role(:alert), "There’s no intact record in this.")
  tab.click("Read the dump")
  expect tab.has_text(css("#caveat"), caveat)
}

test "a file's text can be far larger than the bytes that it spells" {
  tab = open_tab("/")
  tab.add_file("night.txt", "text/plain", "# {"-".repeat(200_000)}\n{short_night}".bytes)
  tab.drop_files(css("main"), ["night.txt"])
  expect tab.texts(css("#headline")) == [short_night_headline]
}

test "a file that's too large is refused" {
  tab = open_tab("/")
  tab.add_file("photo.jpg", "image/jpeg", List.filled(16_385, u8(0xFF)))
  tab.drop_files(css("main"), ["photo.jpg"])
  expect tab.texts(role(:alert)) == ["A logger holds at most 16,384 bytes, and this has more."]
}

test "a mistake far down a long dump is brought into view" {
  tab = open_tab("/")
  tab.paste("Paste a dump", "FF FF\n".repeat(160) + "FF GG\n" + "FF FF\n".repeat(90))
  wait(1s)
  expect tab.bounding_box(css(".paste .is-marked")).overlaps(tab.bounding_box(css("dialog")))
}
