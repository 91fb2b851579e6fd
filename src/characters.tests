// The tests' own lists of characters. They're kept apart from the lexer's, so that one slip can't
// change both.
import random
import unicode

pub fn characters_where(is_wanted: fn(Char) -> Bool) -> List<Char> {
  var found = List<Char>()
  for code in 0..0x110000 {
    if Char.of(u32(code)) is some(char) and is_wanted(char) { found.push(char) }
  }

  found
}

// This goes by Unicode's properties, so that it can't share a gap in the parser's list.
pub fn ends_a_line(char: Char) -> Bool {
  char.is_space() and char.is_unsafe_to_print() and char != '\t'
}

pub const endings = characters_where(char => ends_a_line(char)).map(char => "{char}") + ["\r\n"]

pub const blanks: List<Char> = ['\u{115f}', '\u{1160}', '\u{3164}', '\u{ffa0}', '\u{2800}']
pub const direction_marks: List<Char> = ['\u{200e}', '\u{200f}', '\u{61c}']

// These leave out the control characters and the blanks, which a layout may not have.
const spaces = characters_where(char => char.is_space() and not char.is_unsafe_to_print())

const invisibles = direction_marks + characters_where(
  char => unicode.is_default_ignorable(char)
    and not char.is_unsafe_to_print()
    and not blanks.has(char)
)

pub const punctuation =
  characters_where(char => char <= '~' and unicode.is_punctuation_or_symbol(char))

// Returns other text that looks the same.
pub fn retyped(edit rng: random.Rng, text: Str) -> Text {
  var typed = ""
  for char in text.chars {
    if rng.below(8) == 0 { typed.push_char(invisibles[rng.below(invisibles.size)]) }
    if rng.below(2) == 0 {
      typed.push_char(char)
    } else if char == ' ' {
      typed.push_char(spaces[rng.below(spaces.size)])
    } else {
      typed.add(unicode.nfd("{char}"))
    }
  }

  typed
}
