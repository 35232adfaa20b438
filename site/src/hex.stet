// Reads the text of a hex dump. That can be bare hex, or what `xxd`, `hexdump -C` or
// `od -Ax -tx1` prints.
import codec
import ./order { half_range }
import ./record { slot_size }

// The counter can't put more records than this in order.
pub const largest_dump = half_range * slot_size

const bytes_per_line = 16

pub type Mistake =
  | not_hex(word: Text)
  | odd_digits(word: Text)
  | wrong_address(expected: Int)
  | open_repeat
  | too_large

// Lines count from 1, and `start` and `end` are offsets in the line.
pub data Problem { mistake: Mistake, line: Size, start: Size, end: Size }

data Word { text: Str, line: Size, start: Size }

fn Word.problem(self, take mistake: Mistake) -> Problem {
  Problem { mistake, line: @line, start: @start, end: @start + @text.size }
}

// Nothing that isn't understood is skipped, since one lost byte would shift every record after it.
pub fn parse(text: Str) -> List<u8> fails Problem {
  claim if succeeds { result.size <= largest_dump }

  var reader = Reader {}
  for index, line in with_line_feeds(text).lines() { reader.read_line(line, index + 1) }
  if reader.open_repeat is some(problem) { fail problem }
  reader.bytes
}

// A line can also end with a carriage return, or with both.
pub fn with_line_feeds(text: Str) -> Text { text.replace("\r\n", "\n").replace("\r", "\n") }

type Reader {
  bytes: List<u8> = [],
  last_row: List<u8> = [],
  // How many characters the last address took, if there has been one.
  address_size: Size? = none,
  // A line with only a star stands for copies of the row above, up to the next address.
  open_repeat: Problem? = none,
}
  claim @bytes.size <= largest_dump

fn Reader.read_line(edit self, line: Str, number: Size) {
  words = split_words(line, number)
  first = words.first() else return
  if first.text.starts_with("#") { return }
  if first.text == "*" and words.size == 1 {
    @open_repeat = first.problem(:open_repeat)
    return
  }

  address = @address_in(words)
  if address is some(stated) { @go_to(stated, first) }
  if @open_repeat is some(problem) { fail problem }

  var row = List<u8>()
  for index in (if address is none { 0 } else { 1 })..words.size {
    if address is not none and is_text_column(line, words[index - 1], words[index], row) { break }
    row.append(bytes_of(words[index]))
  }

  if @bytes.size + row.size > largest_dump { fail first.problem(:too_large) }
  @bytes.extend(row)
  @last_row = row
}

fn Reader.go_to(edit self, address: Int, word: Word) {
  @address_size = word.text.size
  if @open_repeat.take() is not none and not @last_row.is_empty() {
    while @bytes.size + @last_row.size <= address {
      if @bytes.size + @last_row.size > largest_dump { fail word.problem(:too_large) }
      @bytes.extend(@last_row)
    }
  }

  if address != @bytes.size { fail word.problem(:wrong_address(@bytes.size)) }
}

// A browser or a mail program may have turned some spaces into no-break spaces.
fn split_words(line: Str, number: Size) -> List<Word> {
  var words = List<Word>(), start: Size = 0, at: Size = 0
  for char in line.chars {
    next = at + "{char}".size
    if char is ' ' | '\t' | ',' | '\u{A0}' {
      if start < at {
        words.push(Word { text: line[start..at], line: number, start })
      }

      start = next
    }

    at = next
  }

  if start < at {
    words.push(Word { text: line[start..], line: number, start })
  }

  words
}

// An address may end with a colon. If not, it's followed by single bytes or, on the last line, by
// nothing. It then has eight digits, or four or six if the dump has begun that way.
fn Reader.address_in(self, words: [Word]) -> Int? {
  first = (try words.first()).text
  if first.strip_suffix(":") is some(digits) { return without_prefix(digits).parse_digits(16) }
  is_short = first.size is 4 | 6 and (@bytes.is_empty() or @address_size == first.size)
  is_address = if words.get(1) is some(second) {
    second.text.size == 2
  } else {
    @address_size is not none
  }

  if (first.size == 8 or is_short) and is_address { first.parse_digits(16) } else { none }
}

// Whether the rest of a line is plainly just its bytes again, as text. That can look like more hex.
fn is_text_column(line: Str, before: Word, word: Word, row: [u8]) -> Bool {
  // hexdump's column is between bars.
  if word.text.starts_with("|")
      and with_plain_spaces(line[word.start + 1..]).trim().strip_suffix("|") is some(inside)
      and (shows(inside, row) or mostly_shows(inside, row)) {
    return true
  }

  // xxd's column comes after two spaces. It may begin with commas, which aren't part of any word.
  gap = with_plain_spaces(line[before.start + before.text.size..word.start])
  (_, some(lead)) = gap.cut_text("  ") else return false
  column = lead + with_plain_spaces(line[word.start..])
  rest = column.trim()
  has_other_text = rest.bytes.any(byte => byte != ' ' and byte.to_digit(16) is none)
  shows(rest, row) or (row.size == bytes_per_line and has_other_text and mostly_shows(rest, row))
}

fn with_plain_spaces(text: Str) -> Text { text.replace("\u{A0}", " ") }

fn is_printable(byte: u8) -> Bool { byte is 0x20..=0x7E }

// Spaces may have been trimmed, or run together.
fn shows(column: Str, row: [u8]) -> Bool {
  if column.size > row.size { return false }
  as_text = row.map(byte => if is_printable(byte) { byte } else { '.' })
  column.bytes.words().list() == as_text.words().list()
}

// Someone may have changed a few bytes, and left their text alone. It then still has no more than a
// character for each byte, and is right for most of them.
fn mostly_shows(column: Str, row: [u8]) -> Bool {
  if row.size > bytes_per_line { return false }
  chars = column.chars.list()

  // It may have begun with spaces that were trimmed.
  for start in 0..=row.size - chars.size {
    var right = 0
    for i, char in chars {
      if stands_for(char, row[start + i]) { right += 1 }
    }

    if right * 2 > row.size { return true }
  }

  false
}

// Tools differ in what they put for a byte that can't be printed.
fn stands_for(char: Char, byte: u8) -> Bool {
  if is_printable(byte) { char == Char(byte) } else { char is '.' | '?' or char > '~' }
}

fn bytes_of(word: Word) -> List<u8> {
  digits = without_prefix(word.text)
  if digits.is_empty() or digits.bytes.any(byte => byte.to_digit(16) is none) {
    fail word.problem(:not_hex(word.text))
  }

  codec.from_hex(digits) else fail word.problem(:odd_digits(word.text))
}

fn without_prefix(word: Str) -> Str {
  word.strip_prefix("0x") else word.strip_prefix("0X") else word
}

pub fn byte_text(byte: u8) -> Text { byte.hex(2).upper_ascii() }

pub fn address_text(address: Int) -> Text { address.hex(4).upper_ascii() }

// The address of the first byte of the slot at this position, as the page shows it.
pub fn slot_address(position: Size) -> Text { address_text(position * slot_size) }

// Writes a dump with a record on each line.
pub fn format(bytes: [u8]) -> Text {
  var text = ""
  for position, slot in bytes.chunks(slot_size) {
    text.add("{slot_address(position)}: {slot.map(byte_text).join(" ")}\n")
  }

  text
}
