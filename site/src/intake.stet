// Turns what someone pasted or opened into a log, or says why it can't.
import ./hex { Problem, largest_dump }
import ./log { Log }
import ./order
import ./record { slot_size }

pub type Refusal = empty | too_large | no_order | no_records | unreadable_file | bad_text(Problem)

pub fn from_text(text: Str) -> Log fails Refusal {
  claim if succeeds { hex.parse(text) == result.bytes }

  from_bytes(hex.parse(text) catch problem { fail Refusal.bad_text(problem) })
}

pub fn from_bytes(bytes: [u8]) -> Log fails Refusal {
  claim succeeds == (1 <= bytes.size <= 2048 * 8 and order.have_an_order(order.read_slots(bytes)))
  claim if succeeds { result.bytes == bytes }

  if bytes.is_empty() { fail Refusal.empty }
  if bytes.size > largest_dump { fail Refusal.too_large }
  log.read(bytes) else fail Refusal.no_order
}

// A file can hold the hex as text, or the memory's raw bytes. For those, this returns none.
pub fn text_in(file: [u8]) -> Text? {
  if utf16_in(file) is some(text) { return text }

  // Every record and every blank slot has one of these bytes, and text hardly ever does.
  binary_count = file.count(byte => byte <= 0x02 or byte >= 0xFD)
  if binary_count > 0 and binary_count >= file.size / slot_size { return none }
  if file.utf8() is some(text) { return text.strip_prefix("\u{FEFF}") else text }
  if binary_count == 0 { Text.from_latin1(file) } else { none }
}

// Windows writes this, with a mark in front. A damaged slot can look like the mark, so most of the
// characters have to be ones that a dump would use.
fn utf16_in(file: [u8]) -> Text? {
  units = match file {
    [0xFF, 0xFE, ..] => file[2..].chunks(2).filter_map(pair => pair.le16(0))
    [0xFE, 0xFF, ..] => file[2..].chunks(2).filter_map(pair => pair.be16(0))
    else => return none
  }

  plain_count = units.count(unit => unit is 0x09..=0xFF)
  if plain_count * 4 > units.size * 3 { Text.from_utf16(units) } else { none }
}

pub fn Refusal.message(self) -> Text {
  match self {
    :empty => "There are no bytes to read yet."
    :too_large => "A logger holds at most {largest_dump.with_commas()} bytes, and this has more."
    :no_order =>
      "These records’ counters are too far apart to put in order. Are two dumps mixed together?"
    :no_records => "There’s no intact record in this. Choose “Read the dump” to open it anyway."
    :unreadable_file => "That file couldn’t be read."
    :bad_text(problem) => "Line {problem.line}: {describe(problem.mistake)}"
  }
}

fn describe(mistake: hex.Mistake) -> Text {
  match mistake {
    :not_hex(word) if word.starts_with("|") =>
      "{quote(word)} isn’t hex. If it begins a text column, a byte or a line break may be missing."
    :not_hex(word) => "{quote(word)} isn’t hex, which has only 0 to 9 and A to F."
    :odd_digits(word) => "{quote(word)} has an odd number of digits, and a byte takes two."
    :wrong_address(expected) =>
      "the address should be {hex.address_text(expected)}. Bytes are missing or repeated above it."
    :open_repeat => "a * has to be followed by a line with an address."
    :too_large => Refusal.too_large.message()
  }
}

fn quote(word: Str) -> Text {
  if word.size > 24 { "“{word.first_bytes(24)}…”" } else { "“{word}”" }
}
