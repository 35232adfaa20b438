// Reads the text of a hex dump. That can be bare hex, or what `xxd`, `hexdump -C` or
// `od -Ax -tx1` prints.
import codec
import ./order { half_range }
import ./record { slot_size }
import ./text_column

// The counter can't put more records than this in order.
pub const largest_dump = half_range * slot_size

const separators = ascii_set(" \t,")

pub type Mistake =
  | not_hex(word: Text)
  | odd_digits(word: Text)
  | wrong_address(expected: Int)
  | open_repeat
  | too_large

// Lines count from 1, and `start` and `end` are offsets in the line.
pub data Problem { mistake: Mistake, line: Size, start: Size, end: Size }

// `gap` is what separates it from the word before, and `onward` is it and the rest of its line.
data Word { text: Str, line: Size, start: Size, gap: Str, onward: Str }

fn Word.problem(self, take mistake: Mistake) -> Problem {
  Problem { mistake, line: @line, start: @start, end: @start + @text.size }
}

// Nothing that isn't understood is skipped, since one lost byte would shift every record after it.
pub fn parse(text: Str) -> List<u8> fails Problem {
  claim if succeeds { result.size <= largest_dump }

  // A browser or a mail program may have turned some spaces into no-break spaces.
  typed = with_line_feeds(text)
  plain = typed.replace("\u{A0}", " ")
  read_lines(plain) catch problem { fail problem.moved(from: plain, to: typed) }
}

fn read_lines(text: Str) -> List<u8> fails Problem {
  claim if succeeds { result.size <= largest_dump }

  var reader = Reader {}
  for index, line in text.lines() { reader.read_line(line, index + 1) }
  if reader.open_repeat is some(problem) { fail problem }
  reader.bytes
}

// The same place in a text that has as many characters, though some of them take more bytes.
fn Problem.moved(self, from: Str, to: Str) -> Problem {
  if from.size == to.size { return self }
  skipped = from.lines()[@line - 1][..@start].char_count()
  start = to.lines()[@line - 1].first_chars(skipped).size
  Problem { ..self, start, end: start + @end - @start }
}

// A line can also end with a carriage return, or with both.
pub fn with_line_feeds(text: Str) -> Text { text.replace("\r\n", "\n").replace("\r", "\n") }

type Reader {
  bytes: List<u8> = [],
  last_row: List<u8> = [],
  // How many characters the last address took, if there has been one.
  address_size: Size? = none,
  // A line with only a star stands for copies of the row above, up to the next address.
  open_repeat: Problem? = none,
}
  claim @bytes.size <= largest_dump

fn Reader.read_line(edit self, line: Str, number: Size) {
  words = split_words(line, number)
  first = words.first() else return
  if first.text.starts_with("#") { return }
  if first.text == "*" and words.size == 1 {
    @open_repeat = first.problem(:open_repeat)
    return
  }

  address = @address_in(words)
  if address is some(stated) { @go_to(stated, first) }
  if @open_repeat is some(problem) { fail problem }

  var row = List<u8>()
  for word in words[if address is none { 0 } else { 1 }..] {
    if address is not none and text_column.is_column(word.gap, word.onward, row) { break }
    row.append(bytes_of(word))
  }

  if @bytes.size + row.size > largest_dump { fail first.problem(:too_large) }
  @bytes.extend(row)
  @last_row = row
}

fn Reader.go_to(edit self, address: Int, word: Word) {
  @address_size = word.text.size
  if @open_repeat.take() is not none and not @last_row.is_empty() {
    while @bytes.size + @last_row.size <= address {
      if @bytes.size + @last_row.size > largest_dump { fail word.problem(:too_large) }
      @bytes.extend(@last_row)
    }
  }

  if address != @bytes.size { fail word.problem(:wrong_address(@bytes.size)) }
}

fn split_words(line: Str, number: Size) -> List<Word> {
  var words = List<Word>(), end: Size = 0
  loop {
    start = line.bytes.skip(end, separators)
    if start == line.size { return words }
    onward = line[start..]
    text = onward[..onward.bytes.find_in(separators) else onward.size]
    words.push(Word { text, line: number, start, gap: line[end..start], onward })
    end = start + text.size
  }
}

// An address may end with a colon. If not, it's followed by single bytes or, on the last line, by
// nothing. It then has eight digits, or four or six if the dump has begun that way.
fn Reader.address_in(self, words: [Word]) -> Int? {
  first = (try words.first()).text
  if first.strip_suffix(":") is some(digits) { return without_prefix(digits).parse_digits(16) }
  is_short = first.size is 4 | 6 and (@bytes.is_empty() or @address_size == first.size)
  is_address = if words.get(1) is some(second) {
    second.text.size == 2
  } else {
    @address_size is not none
  }

  if (first.size == 8 or is_short) and is_address { first.parse_digits(16) } else { none }
}

fn bytes_of(word: Word) -> List<u8> {
  digits = without_prefix(word.text)
  if digits.is_empty() or digits.bytes.any(byte => byte.to_digit(16) is none) {
    fail word.problem(:not_hex(word.text))
  }

  codec.from_hex(digits) else fail word.problem(:odd_digits(word.text))
}

fn without_prefix(word: Str) -> Str {
  word.strip_prefix("0x") else word.strip_prefix("0X") else word
}

pub fn byte_text(byte: u8) -> Text { byte.hex(2).upper_ascii() }

pub fn address_text(address: Int) -> Text { address.hex(4).upper_ascii() }

// The address of the first byte of the slot at this position, as the page shows it.
pub fn slot_address(position: Size) -> Text { address_text(position * slot_size) }

// Writes a dump with a record on each line.
pub fn format(bytes: [u8]) -> Text {
  var text = ""
  for position, slot in bytes.chunks(slot_size) {
    text.add("{slot_address(position)}: {slot.map(byte_text).join(" ")}\n")
  }

  text
}
