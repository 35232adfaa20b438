import ./record { Record }

type Encoding = utf8 | marked_utf8 | latin1 | utf16_little | utf16_big

// The text has to be within Latin-1.
fn saved(text: Str, encoding: Encoding) -> List<u8> {
  var units = List<u16>()
  units.extend_utf16(text)
  codes = units.map(unit => u8(unit))
  match encoding {
    :utf8 => text.bytes
    :marked_utf8 => "\u{FEFF}{text}".into_bytes()
    :latin1 => codes
    :utf16_little => [u8(0xFF), 0xFE] + codes.flat_map(code => [code, 0])
    :utf16_big => [u8(0xFE), 0xFF] + codes.flat_map(code => [0, code])
  }
}

test "a file of hex gives back its text, however it was saved" (
  encoding: Encoding,
  first: Record,
  rest: List<u8>,
) {
  plain = hex.format(record.encode(first) + rest)
  text = each(plain, "# Freezer 2, at -18 °C\r\n{plain}", plain.replace(": ", ":\u{A0}"))
  expect text_in(saved(text, encoding)) == text
}

type Content = written(Record) | blank | zeroed

test "a memory is never taken for text" (first: Content, rest: List<Content>) {
  memory = ([first] + rest).flat_map(content => match content {
    :written(found) => record.encode(found)
    :blank => List.filled(8, u8(0xFF))
    :zeroed => List.filled(8, u8(0))
  })

  expect text_in(memory) is none

  // Damage can look like the mark that begins UTF-16.
  mark = each([u8(0xFF), 0xFE], [u8(0xFE), 0xFF])
  expect text_in(mark + List.filled(6, u8(0xFF)) + memory) is none
}
