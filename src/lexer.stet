// Turns the bytes of a file into numbered lines of words, with no comments.
import unicode

pub data Mistake { line: Int, message: Text }

// Every kind of line ending has to be here, or a comment would swallow the line after it. Those
// that an editor doesn't count in its line numbers aren't counted. The first that matches is used.
table LineEnding      | text: Str  | is_counted: Bool {
  line_feed           | "\n"       | true
  return_and_feed     | "\r\n"     | true
  carriage_return     | "\r"       | true
  next_line           | "\u{85}"   | true
  line_separator      | "\u{2028}" | true
  paragraph_separator | "\u{2029}" | true
  vertical_tab        | "\u{b}"    | false
  form_feed           | "\u{c}"    | false
}

// This is by byte, and saves trying every ending at each one.
const may_start_ending =
  List.filled_by(256, byte => LineEnding.all.any(ending => Int(ending.text[0]) == byte))

// What a character within a line counts as.
type Kind =
  | ordinary
  | space              // It ends a word.
  | invisible          // It's dropped, as a byte order mark is.
  | blank              // It's refused, since it shows as a gap only in some fonts.
  | control            // It's refused.
  | invisible_control  // It's refused too, but a `#` after it can still begin a word.

// The Hangul fillers and the blank Braille pattern.
fn is_blank(char: Char) -> Bool {
  char is '\u{115f}' | '\u{1160}' | '\u{3164}' | '\u{ffa0}' | '\u{2800}'
}

// These are common beside Hebrew and Arabic names, so they're allowed, unlike the embeddings,
// overrides and isolates that also set the direction of text.
fn is_direction_mark(char: Char) -> Bool { char is '\u{200e}' | '\u{200f}' | '\u{61c}' }

fn kind_of(char: Char) -> Kind {
  if char.is_space() { return :space }
  if is_blank(char) { return :blank }
  if is_direction_mark(char) { return :invisible }
  if unicode.is_default_ignorable(char) {
    if char.is_unsafe_to_print() { :invisible_control } else { :invisible }
  } else {
    if char.is_unsafe_to_print() { :control } else { :ordinary }
  }
}

// Calls `handle` with each line's number and its words. Several lines may have one number.
pub fn for_each_line(file: [u8], handle: fn(Int, [Str]) fails Mistake) {
  var rest = file, number = 1
  loop {
    (line, found) = first_line(rest)
    text = as_it_looks(without_comment(line), number)
    handle(number, unicode.words(text))
    ending = found else return
    rest = rest[line.size + ending.text.size..]
    if ending.is_counted { number += 1 }
  }
}

// Returns the first line, and its ending if it has one.
fn first_line(bytes: [u8]) -> ([u8], LineEnding?) {
  for at, byte in bytes {
    if not may_start_ending[byte] { continue }
    for ending in LineEnding.all {
      if bytes[at..].starts_with(ending.text) { return (bytes[..at], ending) }
    }
  }

  (bytes, none)
}

// A comment starts at a `#` that begins a word. It may hold any bytes, so it has to be cut off
// before the line is checked as text.
fn without_comment(line: [u8]) -> [u8] {
  var at = 0, is_in_word = false
  while line.decode_char(at) is some((char, size)) {
    if char == '#' and not is_in_word { return line[..at] }
    match kind_of(char) {
      :space => is_in_word = false
      :ordinary | :blank | :control => is_in_word = true
      :invisible | :invisible_control => {}
    }

    at += size
  }

  line
}

// Drops invisible characters and joins accents to their letters, so that neither can make two names
// out of one.
fn as_it_looks(bytes: [u8], line: Int) -> Text {
  text = bytes.utf8() else fail Mistake { line, message: "this isn't UTF-8 text" }
  var visible = "", has_blank = false
  for char in text.chars {
    match kind_of(char) {
      :ordinary | :space => visible.push_char(char)
      :invisible => {}
      :blank => has_blank = true  // A control character is reported first, even a later one.
      :control | :invisible_control => fail Mistake {
        line,
        message: "there's a control character here",
      }
    }
  }

  if has_blank {
    fail Mistake { line, message: "there's a blank here that isn't a space" }
  }

  unicode.nfc(visible)
}
