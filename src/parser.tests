import random
import unicode
import ./samples { draw_reversals }

const start = "sections A B\nroute r from west over A\n"

test "a file with every kind of line" {
  layout = parse(
    "\u{feff}# A comment\r\nsections A B\r\nsections\tC\nentrances Köln west\n\ndelay 3\n"
      + "route r from west over B A  # another\nroute s from Köln over C\nroute t from west over C\n"
      + "train late on r at 9 for 1\ntrain z on s at 0 for 5\ntrain a on t at 0 for 1000000000"
  )
  expect layout.sections == ["A", "B", "C"] and layout.entrances == ["west", "Köln"]
  expect layout.delay == 3
  expect layout.reaches().map(reach => layout.section_names(reach.list())) == ["A B C", "C"]
  expect layout.trains.map(train => train.name) == ["z", "a", "late"]
  expect layout.trains[0] == Train { name: "z", route: 1, arrives: 0, times: [5] }
}

test "a carriage return ends a line, and its comment" {
  layout = parse("# Mine\rsections A\rroute r from west over A\rtrain t on r at 0 for 1\r")
  expect layout.sections == ["A"] and layout.trains.size == 1
}

test "an entrance doesn't become its own rival by a difference that can't be seen" {
  pasted = each("Köln\u{a0}", "Köln\u{200b}", "Ko\u{308}ln")
  layout = parse("sections A\nroute r from Köln over A\nroute s from {pasted} over A")
  expect layout.entrances == ["Köln"]
}

expect parse("").delay == 1
expect parse([0xff]) fails Mistake { line: 1, message: "this isn't UTF-8 text" }

expect parse(concat(["sections A#", [0xff], " #"])) fails Mistake {
  line: 1,
  message: "this isn't UTF-8 text",
}

expect parse(start + "train t on r at 0 for 10 #slow").trains[0].times == [10]
expect parse("sections Track #1").sections == ["Track"]

// What's said of this line, when it comes after `start`.
fn complaint(line: Str) -> Text {
  _ = parse(start + line) catch mistake { return "{mistake.line}: {mistake.message}" }
  "none"
}

test complaint {
  "signal 4"                      => "3: expected a line that begins with sections, entrances, route, train, tokens or delay"
  "sections"                      => "3: expected `sections NAME...`"
  "sections B"                    => "3: there's already a section B"
  "sections \u{1b}[2J"            => "3: there's a control character here"
  "sections C\u{202e}D"           => "3: there's a control character here"
  "sections C#\u{1b}"             => "3: there's a control character here"
  "entrances"                     => "3: expected `entrances NAME...`"
  "entrances west"                => "3: entrances must come before the first route"
  "route s from east over"        => "3: expected `route NAME from ENTRANCE over SECTION...`"
  "route r from east over B"      => "3: there's already a route r"
  "route s from east over Z"      => "3: no earlier line has a section Z"
  "route s from east over A B A"  => "3: this route has section A twice"
  "train t on r at 0"             => "3: expected `train NAME on ROUTE at SECOND for SECONDS...`"
  "train t on s at 0 for 1"       => "3: no earlier line has a route s"
  "train t on r at 0 for 1\ntrain t on r at 0 for 1" => "4: there's already a train t"
  "train t on r at -1 for 1"      => "3: -1 isn't a whole number of seconds from 0 to 1000000000"
  "train t on r at 0 for 0"       => "3: 0 isn't a whole number of seconds from 1 to 1000000000"
  "train t on r at 0 for 10#slow" => "3: 10#slow isn't a whole number of seconds from 1 to 1000000000"
  "delay 1000000001"              => "3: 1000000001 isn't a whole number of seconds from 1 to 1000000000"
  "delay 0"                       => "3: 0 isn't a whole number of seconds from 1 to 1000000000"
  "delay 1\ndelay 1"              => "4: the delay is already set"
}

// What's said of a train with these times, on a route of three sections.
fn complaint_about_times(times: Str) -> Text {
  complaint(
    "sections C\nroute westbound from east over C B A\ntrain t on westbound at 0 for {times}"
  )
}

test complaint_about_times {
  "30"             => "none"
  "10 5 15"        => "none"
  "999999998 1 1"  => "none"
  ""               => "5: expected `train NAME on ROUTE at SECOND for SECONDS...`"
  "10 5"           => "5: give one time, or one for each section of westbound"
  "10 5 #15"       => "5: give one time, or one for each section of westbound"
  "10 5 15 1"      => "5: give one time, or one for each section of westbound"
  "1000000000 1"   => "5: give one time, or one for each section of westbound"
  "999999999 1 1"  => "5: these times add up to more than 1000000000"
  "10 0 15"        => "5: 0 isn't a whole number of seconds from 1 to 1000000000"
  "1 1 1000000001" => "5: 1000000001 isn't a whole number of seconds from 1 to 1000000000"
}

// North is a rival of both the others, and yard has no route.
const chain = """
  sections A B C
  entrances west north east yard
  route w from west over A B
  route n from north over B C
  route e from east over C

  """

fn complaint_about_tokens(lines: Str) -> Text {
  _ = parse(chain + lines) catch mistake { return "{mistake.line}: {mistake.message}" }
  "none"
}

test complaint_about_tokens {
  "tokens with north not west"      => "none"
  "tokens"                          => "6: expected `tokens with ENTRANCE not RIVAL`"
  "tokens with yard and west"       => "6: expected `tokens with ENTRANCE not RIVAL`"
  "tokens for north not west"       => "6: expected `tokens with ENTRANCE not RIVAL`"
  "tokens with north not west east" => "6: expected `tokens with ENTRANCE not RIVAL`"
  "tokens with yard not south"      => "6: no earlier line has a route from yard"
  "tokens with west not south"      => "6: no earlier line has a route from south"
  "tokens with yard not yard"       => "6: no earlier line has a route from yard"
  "tokens with west not west"       => "6: no earlier routes make west and west rivals"
  "tokens with east not west\nroute x from east over A" => "6: no earlier routes make east and west rivals"
  "tokens with north not west\ntokens with west not north" => "7: the tokens of west and north are already placed"
  "tokens with west not north\ntokens with north not west" => "7: the tokens of north and west are already placed"
  "tokens with west not north\ntokens with west not north" => "7: the tokens of west and north are already placed"
}

test "a later route can make a cycle, which is reported at the last line that reverses a pair of it" {
  lines = "tokens with north not west\ntokens with east not north\n"
  closed = lines + "route x from east over A\n"
  expect complaint_about_tokens(lines) == "none"
  expect complaint_about_tokens(closed + each("", "tokens with west not east"))
    == "7: precedence would form a cycle: tokens with east not north, north not west, west not east"
  expect complaint_about_tokens(closed + "delay") == "9: expected `delay SECONDS`"
}

test "a cycle is listed from its last tokens line, even where several have one line number" {
  lines = ["route x from east over A", "tokens with north not west", "tokens with east not north"]
  expect complaint_about_tokens(lines.join("\u{c}"))
    == "6: precedence would form a cycle: tokens with east not north, north not west, west not east"
  expect complaint_about_tokens([lines[0], lines[2], lines[1]].join("\u{c}"))
    == "6: precedence would form a cycle: tokens with north not west, west not east, east not north"
}

test "a later tokens line can break a cycle" {
  lines = "route x from east over A\ntokens with east not west\n"
  expect complaint_about_tokens(lines)
    == "7: precedence would form a cycle: tokens with east not west, west not north, north not east"
  expect complaint_about_tokens(lines + "tokens with east not north") == "none"
}

const some_names: List<Text> = ["A", "a", "over", "7", "Köln", "Orléans", "서울"]

// Returns a layout, and the lines of a file that describes it.
fn draw_layout(edit rng: random.Rng, names: [Text] = some_names) -> (Layout, List<Text>) {
  section_names = rng.sample(names, rng.between(1, 4))
  entrances = rng.sample(names, rng.between(1, 3))
  delay = rng.between(1, 9)
  var lines = section_names.map(name => "sections {name}")
  lines.push("delay {delay}")

  var routes = List<Route>()
  for index, name in rng.sample(names, rng.between(entrances.size, 6)) {
    entrance = index % entrances.size
    crossed = rng.sample(List<Size>.filled_by(section_names.size, id => id), rng.between(1, 3))
    crossed_names = crossed.map(id => section_names[id]).join(" ")
    lines.push("route {name} from {entrances[entrance]} over {crossed_names}")
    routes.push(Route { name, entrance, sections: sections.of(crossed), path: crossed })
  }

  var trains = List<Train>()
  for name in rng.sample(names, rng.below(6)) {
    (route, arrives) = (rng.below(routes.size), rng.below(4))
    time_count = if rng.below(2) == 0 { 1 } else { routes[route].path.size }
    times = List.filled_by(time_count, _ => rng.between(1, 99))
    written = times.map(time => "{time}").join(" ")
    lines.push("train {name} on {routes[route].name} at {arrives} for {written}")
    trains.push(Train { name, route, arrives, times })
  }

  trains.sort_by(train => train.arrives)
  (Layout { sections: section_names, entrances, routes, trains, delay, reversals: Set() }, lines)
}

fn one_of(edit rng: random.Rng, choices: [Str]) -> Text { choices[rng.below(choices.size)] }

fn characters_where(is_wanted: fn(Char) -> Bool) -> List<Char> {
  var found = List<Char>()
  for code in 0..0x110000 {
    if Char.of(u32(code)) is some(char) and is_wanted(char) { found.push(char) }
  }

  found
}

// This goes by Unicode's properties, so that it can't share a gap in the parser's list.
fn ends_a_line(char: Char) -> Bool {
  char.is_space() and char.is_unsafe_to_print() and char != '\t'
}

const endings = characters_where(char => ends_a_line(char)).map(char => "{char}") + ["\r\n"]

test "every line is read, however it ends, and is numbered as in an editor" (seed: u32) {
  var rng = random.new(seed)
  (layout, lines) = draw_layout(edit rng)
  var file = "", number = 1
  for line in lines {
    ending = endings[rng.below(endings.size)]
    file.add(line + one_of(edit rng, ["", " # a comment"]) + ending)
    if ending is not "\u{b}" | "\u{c}" { number += 1 }
  }

  expect parse(file) == layout
  expect parse(file + "delay 1") fails Mistake { line: number, message: "the delay is already set" }
}

// These are the bytes of the longer line endings, which other encodings use for letters.
const stray_bytes: List<u8> = [0xc2, 0x85, 0xe2, 0x80, 0xa8, 0xa9, ' ']

test "a comment hides all that's before a line ending, and nothing after it" {
  bytes = List.filled_by(3, _ => each(stray_bytes))
  comment = concat(["# ", bytes])
  if endings.any(ending => comment.contains(ending)) { return }
  expect parse(concat([comment, " delay 7"])).delay == 1
  for ending in endings {
    expect parse(concat([comment, ending, "delay 7"])).delay == 7
  }
}

test "no other character ends a comment" {
  var file = "#"
  for char in characters_where(char => not ends_a_line(char)) { file.push_char(char) }
  expect parse(file + " delay 7") == parse("")
}

const blanks: List<Char> = ['\u{115f}', '\u{1160}', '\u{3164}', '\u{ffa0}', '\u{2800}']
const blank_message = "there's a blank here that isn't a space"
const direction_marks: List<Char> = ['\u{200e}', '\u{200f}', '\u{61c}']

// These leave out the control characters and the blanks, which a layout may not have.
const spaces = characters_where(char => char.is_space() and not char.is_unsafe_to_print())

const invisibles = direction_marks + characters_where(
  char => unicode.is_default_ignorable(char)
    and not char.is_unsafe_to_print()
    and not blanks.has(char)
)

const punctuation = characters_where(char => char <= '~' and unicode.is_punctuation_or_symbol(char))

// Returns other text that looks the same.
fn retyped(edit rng: random.Rng, text: Str) -> Text {
  var typed = ""
  for char in text.chars {
    if rng.below(8) == 0 { typed.push_char(invisibles[rng.below(invisibles.size)]) }
    if rng.below(2) == 0 {
      typed.push_char(char)
    } else if char == ' ' {
      typed.push_char(spaces[rng.below(spaces.size)])
    } else {
      typed.add(unicode.nfd("{char}"))
    }
  }

  typed
}

test "files that look the same are the same layout" (seed: u32) {
  var rng = random.new(seed)
  (layout, lines) = draw_layout(edit rng)
  expect parse(retyped(edit rng, lines.join("\n"))) == layout
}

test "a name is read whole, whatever punctuation is in it" (seed: u32) {
  var rng = random.new(seed)
  for mark in punctuation {
    names =
      ["A", "A?", "A?1", "A?2", "A??1", "é?1", "서울?"].map(name => name.replace("?", "{mark}"))
    (layout, lines) = draw_layout(edit rng, names)
    expect parse(retyped(edit rng, lines.join("\n"))) == layout
  }
}

test "a stray character in a word either changes the layout or is a mistake" (seed: u32) {
  var rng = random.new(seed)
  (layout, lines) = draw_layout(edit rng)
  for stray in punctuation + ['x', '1', 'é', '＃'] {
    var changed = copy lines
    edit line = changed[rng.below(lines.size)]
    places = unicode.char_indices(line).filter(((_, char)) => char != ' ')
    (at, before) = places[rng.below(places.size)]
    line.insert(at + before.utf8_size(), "{stray}")
    read_back = parse(retyped(edit rng, changed.join("\n"))) catch _ { continue }
    expect read_back != layout
  }
}

test "a comment is the first word that looks as if it begins with #, and all that follows" {
  pieces = ["", "#", "x", " ", "\u{a0}", "\u{200b}", "\u{301}"]
  line = "sections S" + List.filled_by(4, _ => each(pieces)).join("") + "1 T"
  words = unicode.words(line.replace("\u{200b}", "")).map(word => unicode.nfc(word))
  comment_at = words.find_where(word => word.starts_with("#")) else words.size
  expect parse(line).sections == words[1..comment_at]
}

test "a comment may start a line or follow any space, and may hold any bytes" (seed: u32) {
  var rng = random.new(seed)
  (layout, lines) = draw_layout(edit rng)
  var file = List<u8>()
  for line in lines {
    for before in ["", line + one_of(edit rng, [" ", "\t"])] {
      file.extend(retyped(edit rng, before + "#"))

      // This leaves out the last byte of each line ending.
      file.extend(
        rng.bytes(rng.below(9)).filter(byte => byte is not '\n'..='\r' | 0x85 | 0xa8 | 0xa9)
      )
      file.push('\n')
    }
  }

  expect parse(file) == layout
}

test "a blank is a mistake anywhere before a comment, and changes nothing inside one" (seed: u32) {
  var rng = random.new(seed)
  (layout, lines) = draw_layout(edit rng)
  index = rng.below(lines.size)
  line = retyped(edit rng, lines[index] + " # a comment")
  comment_at = line.find('#') else panic("it has a comment")
  blank = each(blanks)
  for (at, _) in unicode.char_indices(line) {
    var changed = copy lines
    changed[index] = "{line[..at]}{blank}{line[at..]}"
    if at <= comment_at {
      expect parse(changed.join("\n")) fails Mistake { line: index + 1, message: blank_message }
    } else {
      expect parse(changed.join("\n")) == layout
    }
  }
}

test "a line's control character is reported before its blank, unless it's in a comment" {
  blank = each(blanks)
  for line in [
    "sections C{blank} \u{1b}",
    "sections \u{1b} C{blank}",
    "sections C {blank}#\u{1b}",
  ] {
    expect complaint(line) == "3: there's a control character here"
  }

  expect complaint("sections C{blank} #\u{1b}") == "3: {blank_message}"
}

test "every character but the controls and the five blanks is accepted" {
  var line = "sections x"
  for char in characters_where(char => not char.is_unsafe_to_print() and not blanks.has(char)) {
    line.push_char(char)
  }

  expect complaint(line) == "none"
}

// Unicode calls a few letters ignorable, though a font may give them a width like any other.
test "no letter is dropped from a word" {
  letter =
    each(characters_where(char => unicode.is_default_ignorable(char) and unicode.is_letter(char)))
  expect complaint("train t on r at 0 for 10{letter}5") != "none"
}

// The report and the timeline are made from the Layout alone.
type Outcome = accepted(Layout) | refused(Mistake)

fn outcome(file: Str) -> Outcome {
  :accepted(parse(file) catch mistake { return :refused(mistake) })
}

test "direction marks within its lines change neither a layout nor its mistake" (seed: u32) {
  var rng = random.new(seed)
  var (_, lines) = draw_layout(edit rng)
  stray = each("", "#", " #", " ", "x", "\u{301}", "\u{c}", "\u{1b}", "\u{202e}", "\u{3164}")
  edit line = lines[rng.below(lines.size)]
  places = unicode.char_indices(line).list()
  line.insert(places[rng.below(places.size)].0, stray)

  file = retyped(edit rng, lines.join("\n"))
  var marked = "", unmarked = ""
  for char in file.chars {
    if not direction_marks.has(char) { unmarked.push_char(char) }
    marked.push_char(char)
    for _ in 0..rng.below(3) {
      marked.push_char(direction_marks[rng.below(direction_marks.size)])
    }
  }

  expect outcome(marked) == outcome(unmarked)
}

test "the other control characters are refused, with the embeddings, overrides and isolates" {
  controls = characters_where(char => char.is_unsafe_to_print() and not char.is_space())
  expect "\u{202a}\u{202b}\u{202c}\u{202d}\u{202e}\u{2066}\u{2067}\u{2068}\u{2069}".chars.all(
    char => controls.has(char)
  )
  for control in controls.filter(char => not direction_marks.has(char)) {
    for line in ["sections C{control}D", "{control}# a comment"] {
      expect complaint(line) == "3: there's a control character here"
    }
  }
}

// Declares the layout's entrances and up to two others, in any order and anywhere before the first
// route. Returns their names.
fn declare_entrances(edit rng: random.Rng, layout: Layout, edit lines: List<Text>) -> List<Text> {
  unused = some_names.filter(name => not layout.entrances.has(name))
  var names = layout.entrances + rng.sample(unused, rng.below(3))
  rng.shuffle(edit names)
  for group in names.chunks(rng.between(1, 4)) {
    lines.insert(rng.between(0, first_route(lines)), "entrances {group.join(" ")}")
  }

  names
}

fn first_route(lines: [Text]) -> Size {
  lines.find_where(line => line.starts_with("route")) else panic("a drawn layout has a route")
}

// The report and the timeline are made from the Layout alone.
test "declaring entrances leaves the layout as it was" (seed: u32) {
  var rng = random.new(seed)
  var (layout, lines) = draw_layout(edit rng)
  _ = declare_entrances(edit rng, layout, edit lines)
  expect parse(retyped(edit rng, lines.join("\n"))) == layout
}

test "an entrance that's undeclared, declared twice or declared late is a mistake" (seed: u32) {
  var rng = random.new(seed)
  var (layout, lines) = draw_layout(edit rng)
  declared = declare_entrances(edit rng, layout, edit lines)
  known = declared[rng.below(declared.size)]
  unknown = rng.sample(some_names.filter(name => not declared.has(name)), 1)[0]
  first = first_route(lines)
  for (at, line, message) in [
    (
      rng.between(first, lines.size),
      "route new from {unknown} over {layout.sections[0]}",
      "no earlier line has an entrance {unknown}",
    ),
    (first, "entrances {unknown} {known}", "there's already an entrance {known}"),
    (first, "entrances {unknown} {unknown}", "there's already an entrance {unknown}"),
    (
      rng.between(first + 1, lines.size),
      "entrances {unknown}",
      "entrances must come before the first route",
    ),
  ] {
    var changed = copy lines
    changed.insert(at, line)
    expect parse(retyped(edit rng, changed.join("\n"))) fails Mistake { line: at + 1, message }
  }
}

// Gives each pair of rivals a `tokens` line, anywhere after the routes that first make them rivals.
fn place_all_tokens(edit rng: random.Rng, layout: Layout, edit lines: List<Text>) {
  var placed = Set<(Id, Id)>()
  for index, route in layout.routes {
    for other in layout.routes[..index] {
      (later, earlier) = (max(route.entrance, other.entrance), min(route.entrance, other.entrance))
      if later == earlier or not route.sections.has_any(other.sections) { continue }
      if not placed.add((later, earlier)) { continue }
      var names = [layout.entrances[earlier], layout.entrances[later]]
      if layout.reversals.has((later, earlier)) { names.reverse() }
      route_at = lines.find_where(line => line.starts_with("route {route.name} "))
        else panic("each route has a line")
      lines.insert(rng.between(route_at + 1, lines.size), "tokens with {names.join(" not ")}")
    }
  }
}

test "tokens lines change only the pairs that they reverse, and so nothing if there are none" (
  seed: u32,
) {
  var rng = random.new(seed)
  var (layout, lines) = draw_layout(edit rng)
  if each(false, true) {
    layout.reversals = draw_reversals(edit rng, layout.reaches())
  }

  place_all_tokens(edit rng, layout, edit lines)
  if each(false, true) { _ = declare_entrances(edit rng, layout, edit lines) }
  expect parse(retyped(edit rng, lines.join("\n"))) == layout
}
