// These tests go through the parser, so that they see what a user would.
import random
import ./characters {
  blanks, characters_where, direction_marks, endings, ends_a_line, punctuation, retyped,
}
import ./layout { Layout, draw_layout }
import ./parser { complaint, one_route, parse }

fn one_of(edit rng: random.Rng, choices: [Str]) -> Text { choices[rng.below(choices.size)] }

// Line endings

test "a carriage return ends a line, and its comment" {
  layout = parse("# Mine\rsections A\rroute r from west over A\rtrain t on r at 0 for 1\r")
  expect layout.sections == ["A"] and layout.trains.size == 1
}

test "every line is read, however it ends, and is numbered as in an editor" (seed: u32) {
  var rng = random.new(seed)
  (layout, lines) = draw_layout(edit rng)
  var file = "", number = 1
  for line in lines {
    ending = endings[rng.below(endings.size)]
    file.add(line + one_of(edit rng, ["", " # a comment"]) + ending)
    if ending is not "\u{b}" | "\u{c}" { number += 1 }
  }

  expect parse(file) == layout
  expect parse(file + "delay 1") fails Mistake { line: number, message: "the delay is already set" }
}

// Comments

expect parse(one_route + "train t on r at 0 for 10 #slow").trains[0].times == [10]
expect parse("sections Track #1").sections == ["Track"]

test "a comment is the first word that looks as if it begins with #, and all that follows" {
  pieces = ["", "#", "x", " ", "\u{a0}", "\u{200b}", "\u{301}"]
  line = "sections S" + List.filled_by(4, _ => each(pieces)).join("") + "1 T"
  words = unicode.words(line.replace("\u{200b}", "")).map(word => unicode.nfc(word))
  comment_at = words.find_where(word => word.starts_with("#")) else words.size
  expect parse(line).sections == words[1..comment_at]
}

test "a comment may start a line or follow any space, and may hold any bytes" (seed: u32) {
  var rng = random.new(seed)
  (layout, lines) = draw_layout(edit rng)
  var file = List<u8>()
  for line in lines {
    for before in ["", line + one_of(edit rng, [" ", "\t"])] {
      file.extend(retyped(edit rng, before + "#"))

      // This leaves out the last byte of each line ending.
      file.extend(
        rng.bytes(rng.below(9)).filter(byte => byte is not '\n'..='\r' | 0x85 | 0xa8 | 0xa9)
      )
      file.push('\n')
    }
  }

  expect parse(file) == layout
}

// These are the bytes of the longer line endings, which other encodings use for letters.
const stray_bytes: List<u8> = [0xc2, 0x85, 0xe2, 0x80, 0xa8, 0xa9, ' ']

test "a comment hides all that's before a line ending, and nothing after it" {
  bytes = List.filled_by(3, _ => each(stray_bytes))
  comment = concat(["# ", bytes])
  if endings.any(ending => comment.contains(ending)) { return }
  expect parse(concat([comment, " delay 7"])).delay == 1
  for ending in endings {
    expect parse(concat([comment, ending, "delay 7"])).delay == 7
  }
}

test "no other character ends a comment" {
  var file = "#"
  for char in characters_where(char => not ends_a_line(char)) { file.push_char(char) }
  expect parse(file + " delay 7") == parse("")
}

// Words, and the characters that can't be seen

test "an entrance doesn't become its own rival by a difference that can't be seen" {
  pasted = each("Köln\u{a0}", "Köln\u{200b}", "Ko\u{308}ln")
  layout = parse("sections A\nroute r from Köln over A\nroute s from {pasted} over A")
  expect layout.entrances == ["Köln"]
}

test "files that look the same are the same layout" (seed: u32) {
  var rng = random.new(seed)
  (layout, lines) = draw_layout(edit rng)
  expect parse(retyped(edit rng, lines.join("\n"))) == layout
}

test "a name is read whole, whatever punctuation is in it" (seed: u32) {
  var rng = random.new(seed)
  for mark in punctuation {
    names =
      ["A", "A?", "A?1", "A?2", "A??1", "é?1", "서울?"].map(name => name.replace("?", "{mark}"))
    (layout, lines) = draw_layout(edit rng, names)
    expect parse(retyped(edit rng, lines.join("\n"))) == layout
  }
}

test "a stray character in a word either changes the layout or is a mistake" (seed: u32) {
  var rng = random.new(seed)
  (layout, lines) = draw_layout(edit rng)
  for stray in punctuation + ['x', '1', 'é', '＃'] {
    var changed = copy lines
    edit line = changed[rng.below(lines.size)]
    places = unicode.char_indices(line).filter(((_, char)) => char != ' ')
    (at, before) = places[rng.below(places.size)]
    line.insert(at + before.utf8_size(), "{stray}")
    read_back = parse(retyped(edit rng, changed.join("\n"))) catch _ { continue }
    expect read_back != layout
  }
}

// Unicode calls a few letters ignorable, though a font may give them a width like any other.
test "no letter is dropped from a word" {
  letter =
    each(characters_where(char => unicode.is_default_ignorable(char) and unicode.is_letter(char)))
  expect complaint("train t on r at 0 for 10{letter}5") != "none"
}

// The report and the timeline are made from the Layout alone.
type Outcome = accepted(Layout) | refused(Mistake)

fn outcome(file: Str) -> Outcome {
  :accepted(parse(file) catch mistake { return :refused(mistake) })
}

test "direction marks within its lines change neither a layout nor its mistake" (seed: u32) {
  var rng = random.new(seed)
  var (_, lines) = draw_layout(edit rng)
  stray = each("", "#", " #", " ", "x", "\u{301}", "\u{c}", "\u{1b}", "\u{202e}", "\u{3164}")
  edit line = lines[rng.below(lines.size)]
  places = unicode.char_indices(line).list()
  line.insert(places[rng.below(places.size)].0, stray)

  file = retyped(edit rng, lines.join("\n"))
  var marked = "", unmarked = ""
  for char in file.chars {
    if not direction_marks.has(char) { unmarked.push_char(char) }
    marked.push_char(char)
    for _ in 0..rng.below(3) {
      marked.push_char(direction_marks[rng.below(direction_marks.size)])
    }
  }

  expect outcome(marked) == outcome(unmarked)
}

// Text that's refused

expect parse([0xff]) fails Mistake { line: 1, message: "this isn't UTF-8 text" }

expect parse(concat(["sections A#", [0xff], " #"])) fails Mistake {
  line: 1,
  message: "this isn't UTF-8 text",
}

test complaint {
  "sections \u{1b}[2J"  => "3: there's a control character here"
  "sections C\u{202e}D" => "3: there's a control character here"
  "sections C#\u{1b}"   => "3: there's a control character here"
}

test "the other control characters are refused, with the embeddings, overrides and isolates" {
  controls = characters_where(char => char.is_unsafe_to_print() and not char.is_space())
  expect "\u{202a}\u{202b}\u{202c}\u{202d}\u{202e}\u{2066}\u{2067}\u{2068}\u{2069}".chars.all(
    char => controls.has(char)
  )
  for control in controls.filter(char => not direction_marks.has(char)) {
    for line in ["sections C{control}D", "{control}# a comment"] {
      expect complaint(line) == "3: there's a control character here"
    }
  }
}

const blank_message = "there's a blank here that isn't a space"

test "a blank is a mistake anywhere before a comment, and changes nothing inside one" (seed: u32) {
  var rng = random.new(seed)
  (layout, lines) = draw_layout(edit rng)
  index = rng.below(lines.size)
  line = retyped(edit rng, lines[index] + " # a comment")
  comment_at = line.find('#') else panic("it has a comment")
  blank = each(blanks)
  for (at, _) in unicode.char_indices(line) {
    var changed = copy lines
    changed[index] = "{line[..at]}{blank}{line[at..]}"
    if at <= comment_at {
      expect parse(changed.join("\n")) fails Mistake { line: index + 1, message: blank_message }
    } else {
      expect parse(changed.join("\n")) == layout
    }
  }
}

test "a line's control character is reported before its blank, unless it's in a comment" {
  blank = each(blanks)
  for line in [
    "sections C{blank} \u{1b}",
    "sections \u{1b} C{blank}",
    "sections C {blank}#\u{1b}",
  ] {
    expect complaint(line) == "3: there's a control character here"
  }

  expect complaint("sections C{blank} #\u{1b}") == "3: {blank_message}"
}

test "every character but the controls and the five blanks is accepted" {
  var line = "sections x"
  for char in characters_where(char => not char.is_unsafe_to_print() and not blanks.has(char)) {
    line.push_char(char)
  }

  expect complaint(line) == "none"
}
