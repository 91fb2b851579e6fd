const start = "sections A B\nroute r from west over A\n"

test "a file with every kind of line" {
  layout = parse(
    "\u{feff}# A comment\r\nsections A B\r\nsections\tC\n\ndelay 3\n"
      + "route r from west over B A  # another\nroute s from Köln over C\nroute t from west over C\n"
      + "train late on r at 9 for 1\ntrain z on s at 0 for 5\ntrain a on t at 0 for 1000000000"
  )
  expect layout.sections == ["A", "B", "C"] and layout.entrances == ["west", "Köln"]
  expect layout.delay == 3
  expect layout.reaches().map(reach => layout.section_names(reach)) == ["A B C", "C"]
  expect layout.trains.map(train => train.name) == ["z", "a", "late"]
  expect layout.trains[0] == Train { name: "z", route: 1, arrives: 0, run_time: 5 }
}

test "a carriage return ends a line, and its comment" {
  layout = parse("# Mine\rsections A\rroute r from west over A\rtrain t on r at 0 for 1\r")
  expect layout.sections == ["A"] and layout.trains.size == 1
}

expect parse("").delay == 1
expect parse([0xff]) fails Mistake { line: 1, message: "this isn't UTF-8 text" }

// What's said of this line, when it comes after `start`.
fn complaint(line: Str) -> Text {
  _ = parse(start + line) catch mistake { return "{mistake.line}: {mistake.message}" }
  "none"
}

test complaint {
  "signal 4"                     => "3: expected a line that begins with sections, route, train or delay"
  "sections"                     => "3: expected `sections NAME...`"
  "sections B"                   => "3: there's already a section B"
  "sections \u{1b}[2J"           => "3: there's a control character here"
  "route s from east over"       => "3: expected `route NAME from ENTRANCE over SECTION...`"
  "route r from east over B"     => "3: there's already a route r"
  "route s from east over Z"     => "3: no earlier line has a section Z"
  "route s from east over A B A" => "3: this route has section A twice"
  "train t on r at 0"            => "3: expected `train NAME on ROUTE at SECOND for SECONDS`"
  "train t on s at 0 for 1"      => "3: no earlier line has a route s"
  "train t on r at 0 for 1\ntrain t on r at 0 for 1" => "4: there's already a train t"
  "train t on r at -1 for 1"     => "3: -1 isn't a whole number of seconds from 0 to 1000000000"
  "train t on r at 0 for 0"      => "3: 0 isn't a whole number of seconds from 1 to 1000000000"
  "delay 1000000001"             => "3: 1000000001 isn't a whole number of seconds from 1 to 1000000000"
  "delay 0"                      => "3: 0 isn't a whole number of seconds from 1 to 1000000000"
  "delay 1\ndelay 1"             => "4: the delay is already set"
}
