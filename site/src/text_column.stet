// Recognizes the column in which a tool repeats a row's bytes as text. That can look like more hex,
// and a record that's taken for it would be lost without a word. So if in doubt, it isn't one.

const full_row = 16

// Whether `text`, which ends a line and comes after `gap`, is plainly the column of the row of
// bytes before it.
pub fn is_column(gap: Str, text: Str, row: [u8]) -> Bool {
  (between_bars(text) is some(column) and fits_hexdump(column, row))
    or (after_two_spaces(gap, text) is some(column) and fits_xxd(column, row))
}

// This is where hexdump puts its column.
fn between_bars(text: Str) -> Str? { (try text.strip_prefix("|")).trim().strip_suffix("|") }

// This is where xxd puts its column. That may begin with commas, which were read as part of the
// gap.
fn after_two_spaces(gap: Str, text: Str) -> Text? {
  commas = try gap.cut_text("  ").1
  Text((commas + text).trim())
}

// Bytes are never written between bars, so even a short row can have been changed by hand.
fn fits_hexdump(column: Str, row: [u8]) -> Bool {
  matches_every_byte(column, row) or matches_most_bytes(column, row)
}

// Nothing but spaces marks xxd's column, so it takes more to tell it from further bytes.
fn fits_xxd(column: Str, row: [u8]) -> Bool {
  if matches_every_byte(column, row) { return true }

  // A short row may just have a wide space in it, and then the rest of its bytes with a typo. Those
  // could match most of so few bytes by chance, so only a full row can have been changed by hand.
  row.size == full_row and not could_be_bytes(column) and matches_most_bytes(column, row)
}

// A line can hold more than a full row. If that row's bytes are the codes of hex digits, the bytes
// after it could mostly match them, and be skipped.
fn could_be_bytes(column: Str) -> Bool {
  column.bytes.all(byte => byte == ' ' or byte.to_digit(16) is not none)
}

// Whether the column is just what a tool prints for the row. Its spaces may have been trimmed, or
// run together.
fn matches_every_byte(column: Str, row: [u8]) -> Bool {
  if column.size > row.size { return false }
  printed = row.map(byte => if is_printable(byte) { byte } else { '.' })
  column.bytes.words().list() == printed.words().list()
}

// Someone may have changed a few bytes, and left their text alone. The column then still has no
// more than a character for each byte, and more than half of the bytes match theirs.
fn matches_most_bytes(column: Str, row: [u8]) -> Bool {
  if row.size > full_row { return false }
  chars = column.chars.list()

  // It may have begun with spaces that were trimmed.
  for start in 0..=row.size - chars.size {
    var right = 0
    for i, char in chars {
      if matches_byte(char, row[start + i]) { right += 1 }
    }

    if right * 2 > row.size { return true }
  }

  false
}

// Tools differ in what they put for a byte that can't be printed.
fn matches_byte(char: Char, byte: u8) -> Bool {
  if is_printable(byte) { char == Char(byte) } else { char is '.' | '?' or char > '~' }
}

fn is_printable(byte: u8) -> Bool { byte is 0x20..=0x7E }
