import ./dump_helpers { two_spells }
import ./record { Record }

test "bare hex is read however it's spaced" {
  for text in ["f3a20b", "F3 A2\r\n0B\n", "0xF3, 0xa2,\t0X0B", "# Freezer 2\n\nF3\u{A0}A20B"] {
    expect parse(text) == [0xF3, 0xA2, 0x0B]
  }
}

test "groups of digits aren't taken for addresses" {
  expect parse("0000 0102\n0304 05") == [0, 0, 1, 2, 3, 4, 5]
  expect parse("0000: 0001\n0203") == [0, 1, 2, 3]
  expect parse("00000000 01020304\n05060708") == [0, 0, 0, 0, 1, 2, 3, 4, 5, 6, 7, 8]
}

test "xxd's text column is left out, even where it looks like hex" {
  text = """
    00000000: 2023 7c00 0102 0304 0506 0708 090a 0b0c   #|.............
    00000010: 4142 3132                                AB12
    """

  expect parse(text)
    == [0x20, 0x23, 0x7C, 0, 1, 2, 3, 4, 5, 6, 7, 8, 9, 10, 11, 12, 0x41, 0x42, 0x31, 0x32]
}

test "xxd's text column can begin with a comma" {
  expect parse("00000000: 2cff ffff ffff ffff                      ,.......")
    == [0x2C] + List.filled(7, u8(0xFF))
  expect parse("00000000: 2c41 42                                  ,AB") == [0x2C, 0x41, 0x42]
}

test "a byte of xxd's can be corrected without correcting its text" {
  expect parse("00000000: 4100 0000 0000 0000 0000 0000 0000 0000  ................")[0] == 0x41
}

test "a wide space between bytes doesn't begin a text column" {
  expect parse("0000: 01 02 03 04 05 06 07 08  09 0A") == [1, 2, 3, 4, 5, 6, 7, 8, 9, 10]
}

test "records at the end of a line aren't taken for a text column" {
  (text, word) = each(
    (
      "00000000 a0 00 38 55 90 ff 38 00 a0 01 38 55 95 ff 38 e9 |..8U..8...8U..8.| 00000010 a0 02 38 55 9a ff 9c a0 a0 03 38 55 9f ff 9c 49 |..8U......8U...I|",
      "|..8U..8...8U..8.|",
    ),
    ("0000: A000385590FF3800  A001385595FF38E9  AO0238559AFF9CA0", "AO0238559AFF9CA0"),
  )

  _ = parse(text) catch problem {
    expect problem.line == 1 and text[problem.start..problem.end] == word
    return
  }

  panic("it wasn't refused")
}

test "text that isn't plainly a column is refused, though it's where one would be" {
  row = "0000: A000385590FF3800 A001385595FF38E9"
  for text in [
    "|A00238559AFF9CA0|",
    "A0 02 38 55 9O",
    "warm!",
    "...",
    "|..8U..8...8U..8..|",
    "|..8U..8...8U..8. |",
  ] {
    expect parse("{row}  {text}") fails Problem { line: 1, .. }
  }
}

test "bytes after a full row are read, though they'd mostly match it as text" {
  row = "0123456789ABCDEF".bytes
  expect parse("0000: {codec.hex(row)}  0123456789ABCDEE") == row + parse("0123456789ABCDEE")
}

test "a typo after a short row is refused, though it would mostly match that as text" {
  expect parse("0000: 41 42 43  ABO") fails Problem { mistake: :not_hex("ABO"), .. }
}

test "hexdump's column can have other marks for dots, or spaces that have run together" {
  expect parse("00000000  a0 00 38 55 90 ff 38 00  |?.8U·ÿ8.|").size == 8
  expect parse("00000000 41 20 20 20 42 43 |A BC|") == "A   BC".bytes
}

test "hexdump's star repeats the line above it" {
  text = """
    00000000  01 02 03 04 05 06 07 08  09 0a 0b 0c 0d 0e 0f 10  |................|
    00000010  ff ff ff ff ff ff ff ff  ff ff ff ff ff ff ff ff  |................|
    *
    00000040
    """

  expect parse(text) == List.filled_by(16, i => u8(i + 1)) + List.filled(48, u8(0xFF))
}

test "od's addresses aren't taken for bytes" {
  text = """
    000000 01 02 03 04 05 06 07 08 09 0a 0b 0c 0d 0e 0f 10
    000010 ff ff ff ff ff ff ff ff ff ff ff ff ff ff ff ff
    *
    000040 ff ff
    000042
    """

  expect parse(text) == List.filled_by(16, i => u8(i + 1)) + List.filled(50, u8(0xFF))
}

test "a mistake is reported where it is" {
  expect parse("F3 A2\n00 O1 02") fails Problem {
    mistake: :not_hex("O1"),
    line: 2,
    start: 3,
    end: 5,
  }

  expect parse("F3 A 02") fails Problem { mistake: :odd_digits("A"), line: 1, start: 3, end: 4 }
  expect parse("é F3") fails Problem { mistake: :not_hex("é"), line: 1, start: 0, end: 2 }
}

test "a mistake is reported where it is, among no-break spaces too" {
  expect parse("F3\u{A0}A2\n\u{A0}00\u{A0} é1\u{A0}02") fails Problem {
    mistake: :not_hex("é1"),
    line: 2,
    start: 7,
    end: 10,
  }

  expect parse("0000: 01\n\u{A0}*\u{A0}") fails Problem {
    mistake: :open_repeat,
    line: 2,
    start: 2,
    end: 3,
  }
}

test "a line that's been lost or repeated is noticed" {
  expect parse("0000: 01 02\n0004: 05 06") fails Problem { mistake: :wrong_address(2), line: 2, .. }
  expect parse("0000: 01 02\n0000: 01 02") fails Problem { mistake: :wrong_address(2), line: 2, .. }
  expect parse("0000: 01 02\n*") fails Problem { mistake: :open_repeat, line: 2, .. }
  expect parse("0000: 01 02\n*\n03 04") fails Problem { mistake: :open_repeat, line: 2, .. }
}

test "a dump can have 16,384 bytes and no more" {
  expect parse("FF".repeat(16_384)).size == 16_384
  expect parse("FF".repeat(16_385)) fails Problem { mistake: :too_large, .. }
  expect parse("0000: FF\n*\nFFFFFFFFFF: 00") fails Problem { mistake: :too_large, .. }
}

test "what's written reads back" (bytes: List<u8>) { expect parse(format(bytes)) == bytes }

test "no text causes a panic" (text: Text) {
  _ = parse(text) catch _ { [] }
}

// Bytes that mean something to the reader when they turn up in a text column.
const awkward = ", |#*:0Ax.".bytes

type Byte = any_byte(u8) | awkward(u8) | blank_row
type Layout = xxd | xxd_by_bytes | xxd_plain | hexdump | od | editor | by_records

fn bytes_from(drawn: [Byte]) -> List<u8> {
  drawn.flat_map(byte => match byte {
    :any_byte(value) => List.filled(1, value)
    :awkward(choice) => List.filled(1, awkward[choice % awkward.size])
    :blank_row => List.filled(24, u8(0xFF))
  })
}

// What `xxd`, `xxd -g 1`, `xxd -p`, `hexdump -C` and `od -Ax -tx1` print, and a hex editor shows.
// By hand, someone might write three records to a line.
fn printed(layout: Layout, bytes: [u8]) -> Text {
  width = match layout {
    :xxd_plain => 30
    :by_records => 24
    else => 16
  }

  rows = bytes.chunks(width).list()
  var lines = List<Text>()
  for i, row in rows {
    address = (i * 16).hex(8)
    shown = row.map(byte => if 0x20 <= byte <= 0x7E { byte } else { '.' }).utf8_lossy()
    line = match layout {
      :xxd => "{address}: {grouped(row, 2).pad_end(39)}  {shown}"
      :xxd_by_bytes => "{address}: {grouped(row, 1).pad_end(47)}  {shown}"
      :xxd_plain => codec.hex(row)
      :hexdump | :od if i > 0 and row == rows[i - 1] => "*"
      :hexdump => {
        halves = row.chunks(8).map(half => grouped(half, 1)).join("  ")
        "{address}  {halves.pad_end(48)}  |{shown}|"
      }
      :od => "{(i * 16).hex(6)} {grouped(row, 1)}"
      :editor => "{(i * 16).hex(4)}  {grouped(row, 1).pad_end(47)}  {shown}"
      :by_records => "{(i * 24).hex(4)}: {grouped(row, 8).replace(" ", "  ")}"
    }

    if line != "*" or lines.last() != "*" { lines.push(line) }
  }

  if layout == :hexdump and not bytes.is_empty() { lines.push(bytes.size.hex(8)) }
  if layout == :od and not bytes.is_empty() { lines.push(bytes.size.hex(6)) }
  lines.map(line => "{line}\n").join("")
}

fn grouped(row: [u8], size: Size) -> Text {
  row.chunks(size).map(group => codec.hex(group)).join(" ")
}

test "what each tool prints reads back, whatever its text column holds" (
  layout: Layout,
  drawn: List<Byte>,
) {
  bytes = bytes_from(drawn)
  text = printed(layout, bytes)
  expect parse(text) == bytes

  // Mail changes line endings, and keeps a run of spaces by making some of them no-break.
  expect parse(text.replace("\n", "\r\n").replace("  ", " \u{A0}")) == bytes
  expect parse(text.replace("\n", "\r")) == bytes
}

test "a lost line is noticed at the next address" (drawn: List<Byte>, place: u8) {
  var lines = printed(each(Layout.xxd, :xxd_by_bytes, :hexdump, :od, :editor), bytes_from(drawn))
    .lines()
    .map(line => Text(line))
  if lines.size < 2 { return }
  lost = place % (lines.size - 1)

  // Next to a star, the rows that remain can still fill the space up to the next address.
  if lost > 0 and lines[lost - 1] == "*" or lines[lost + 1] == "*" { return }
  _ = lines.remove(lost)

  // With no row above it, a closing address is just a few bytes of plain hex.
  if lines.size == 1 and lines[0].size <= 8 { return }
  expect parse(lines.join("\n")) fails Problem { mistake: :wrong_address(_), .. }
}

// The bytes of the first few records.
fn memory_of(records: [Record]) -> List<u8> {
  records[..min(records.size, 7)].flat_map(found => record.encode(found))
}

test "whichever line breaks are lost, a dump is refused or keeps every byte" (
  layout: Layout,
  records: List<Record>,
) {
  bytes = memory_of(records)
  lines = printed(layout, bytes).lines().map(line => Text(line))
  glue = each("", " ", "  ")

  // Each bit says whether a line keeps its break. A closing address may be lost too.
  for breaks in 0..1 << lines.size {
    var text = ""
    for i, line in lines {
      has_break = (breaks >> i) & 1 == 1
      if i == lines.size - 1 and layout is :hexdump | :od and not has_break { continue }
      text.add(line + if has_break { "\n" } else { glue })
    }

    // An address with no colon can turn into more bytes, but none may go missing.
    read = parse(text) catch _ { continue }
    var found = 0
    for byte in read {
      if bytes.get(found) == byte { found += 1 }
    }

    expect found == bytes.size
  }
}

test "wherever a digit is mistyped, its line is refused or no byte changes" (
  layout: Layout,
  records: List<Record>,
) {
  bytes = memory_of(records)
  text = printed(layout, bytes)
  typo = each("O", ".", "|")
  for at, digit in text.bytes {
    if digit.to_digit(16) is none { continue }
    read = parse("{text[..at]}{typo}{text[at + 1..]}") catch problem {
      // If a star has lost the address that follows it, the star is marked.
      line = text.bytes[..at].count(byte => byte == '\n') + 1
      expect problem.line == if problem.mistake == :open_repeat { line - 1 } else { line }
      continue
    }

    expect read == bytes
  }
}

test "any one byte of a full row can be changed by hand, with its text left alone" (
  first: Record,
  second: Record,
  value: u8,
) {
  layout = each(Layout.xxd, :xxd_by_bytes, :hexdump, :editor)
  bytes = memory_of([first, second])
  before = printed(layout, bytes)
  column_start = (before.bytes.find('\n') else panic("no line")) - 17
  for place in 0..bytes.size {
    var changed = copy bytes
    changed[place] = value
    expect parse(printed(layout, changed)[..column_start] + before[column_start..]) == changed
  }
}

test "a bare carriage return ends a line, with or without a closing address" {
  bytes = two_spells().bytes()
  lines = printed(:hexdump, bytes).lines().map(line => Text(line))
  expect parse(lines[..lines.size - each(1, 0)].join("\r")) == bytes
}

test "the evening still reads with a byte changed by hand, and its text left alone" {
  var bytes = two_spells().bytes()
  text = printed(each(Layout.xxd, :hexdump), bytes)
    .replace("000000f0: a0", "000000f0: b0")
    .replace("000000f0  a0", "000000f0  b0")

  bytes[0xF0] = 0xB0
  expect parse(text) == bytes
}
