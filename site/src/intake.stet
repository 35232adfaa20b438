// Turns what someone pasted or opened into a log, or says why it can't.
import ./hex { Problem, largest_dump }
import ./log { Log }
import ./order

pub type Refusal = empty | too_large | no_order | no_records | unreadable_file | bad_text(Problem)

pub fn from_text(text: Str) -> Log fails Refusal {
  claim if succeeds { hex.parse(text) == result.bytes }

  from_bytes(hex.parse(text) catch problem { fail Refusal.bad_text(problem) })
}

pub fn from_bytes(bytes: [u8]) -> Log fails Refusal {
  claim succeeds == (1 <= bytes.size <= 2048 * 8 and order.have_an_order(order.read_slots(bytes)))
  claim if succeeds { result.bytes == bytes }

  if bytes.is_empty() { fail Refusal.empty }
  if bytes.size > largest_dump { fail Refusal.too_large }
  log.read(bytes) else fail Refusal.no_order
}

// A file can hold the hex as text, or the memory's raw bytes. For those, this returns none.
pub fn text_in(file: [u8]) -> Text? {
  (try file.utf8()).strip_prefix("\u{FEFF}") else try file.utf8()
}

pub fn Refusal.message(self) -> Text {
  match self {
    :empty => "There are no bytes to read yet."
    :too_large => "A logger holds at most {largest_dump.with_commas()} bytes, and this has more."
    :no_order =>
      "These records’ counters are too far apart to put in order. Are two dumps mixed together?"
    :no_records => "There’s no intact record in this. Choose “Read the dump” to open it anyway."
    :unreadable_file => "That file couldn’t be read."
    :bad_text(problem) => "Line {problem.line}: {describe(problem.mistake)}"
  }
}

fn describe(mistake: hex.Mistake) -> Text {
  match mistake {
    :not_hex(word) => "{quote(word)} isn’t hex, which has only 0 to 9 and A to F."
    :odd_digits(word) => "{quote(word)} has an odd number of digits, and a byte takes two."
    :wrong_address(expected) =>
      "the address should be {hex.address_text(expected)}. Bytes are missing or repeated above it."
    :open_repeat => "a * has to be followed by a line with an address."
    :too_large => Refusal.too_large.message()
  }
}

fn quote(word: Str) -> Text {
  if word.size > 24 { "“{word.first_bytes(24)}…”" } else { "“{word}”" }
}
