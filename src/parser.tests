import random
import ./characters { retyped }
import ./layout { draw_layout, set_reversals, some_names }
import ./samples { draw_reversals }

pub const one_route = "sections A B\nroute r from west over A\n"

test "a file with every kind of line" {
  layout = parse(
    "\u{feff}# A comment\r\nsections A B\r\nsections\tC\nentrances Köln west\n\ndelay 3\n"
      + "route r from west over B A  # another\nroute s from Köln over C\nroute t from west over C\n"
      + "train late on r at 9 for 1\ntrain z on s at 0 for 5\ntrain a on t at 0 for 1000000000"
  )
  expect layout.sections == ["A", "B", "C"] and layout.entrances == ["west", "Köln"]
  expect layout.delay == 3
  expect layout.plan.reaches.map(reach => layout.section_names(reach.list())) == ["A B C", "C"]
  expect layout.trains.map(train => train.name) == ["z", "a", "late"]
  expect layout.trains[0] == Train { name: "z", route: 1, arrives: 0, times: [5] }
}

expect parse("").delay == 1

// What's said of these lines, when they come after `start`.
pub fn complaint(lines: Str, start: Str = one_route) -> Text {
  _ = parse(start + lines) catch mistake { return "{mistake.line}: {mistake.message}" }
  "none"
}

test complaint {
  "signal 4"                      => "3: expected a line that begins with sections, entrances, route, train, tokens or delay"
  "sections"                      => "3: expected `sections NAME...`"
  "sections B"                    => "3: there's already a section B"
  "entrances"                     => "3: expected `entrances NAME...`"
  "entrances west"                => "3: entrances must come before the first route"
  "route s from east over"        => "3: expected `route NAME from ENTRANCE over SECTION...`"
  "route r from east over B"      => "3: there's already a route r"
  "route s from east over Z"      => "3: no earlier line has a section Z"
  "route s from east over A B A"  => "3: this route has section A twice"
  "train t on r at 0"             => "3: expected `train NAME on ROUTE at SECOND for SECONDS...`"
  "train t on s at 0 for 1"       => "3: no earlier line has a route s"
  "train t on r at 0 for 1\ntrain t on r at 0 for 1" => "4: there's already a train t"
  "train t on r at -1 for 1"      => "3: -1 isn't a whole number of seconds from 0 to 1000000000"
  "train t on r at 0 for 0"       => "3: 0 isn't a whole number of seconds from 1 to 1000000000"
  "train t on r at 0 for 10#slow" => "3: 10#slow isn't a whole number of seconds from 1 to 1000000000"
  "delay 1000000001"              => "3: 1000000001 isn't a whole number of seconds from 1 to 1000000000"
  "delay 0"                       => "3: 0 isn't a whole number of seconds from 1 to 1000000000"
  "delay 1\ndelay 1"              => "4: the delay is already set"
}

// What's said of a train with these times, on a route of three sections.
fn complaint_about_times(times: Str) -> Text {
  complaint(
    "sections C\nroute westbound from east over C B A\ntrain t on westbound at 0 for {times}"
  )
}

test complaint_about_times {
  "30"             => "none"
  "10 5 15"        => "none"
  "999999998 1 1"  => "none"
  ""               => "5: expected `train NAME on ROUTE at SECOND for SECONDS...`"
  "10 5"           => "5: give one time, or one for each section of westbound"
  "10 5 #15"       => "5: give one time, or one for each section of westbound"
  "10 5 15 1"      => "5: give one time, or one for each section of westbound"
  "1000000000 1"   => "5: give one time, or one for each section of westbound"
  "999999999 1 1"  => "5: these times add up to more than 1000000000"
  "10 0 15"        => "5: 0 isn't a whole number of seconds from 1 to 1000000000"
  "1 1 1000000001" => "5: 1000000001 isn't a whole number of seconds from 1 to 1000000000"
}

// `entrances` lines

// Declares the layout's entrances and up to two others, in any order and anywhere before the first
// route. Returns their names.
fn declare_entrances(edit rng: random.Rng, layout: Layout, edit lines: List<Text>) -> List<Text> {
  unused = some_names.filter(name => not layout.entrances.has(name))
  var names = layout.entrances + rng.sample(unused, rng.below(3))
  rng.shuffle(edit names)
  for group in names.chunks(rng.between(1, 4)) {
    lines.insert(rng.between(0, first_route(lines)), "entrances {group.join(" ")}")
  }

  names
}

fn first_route(lines: [Text]) -> Size {
  lines.find_where(line => line.starts_with("route")) else panic("a drawn layout has a route")
}

// The report and the timeline are made from the Layout alone.
test "declaring entrances leaves the layout as it was" (seed: u32) {
  var rng = random.new(seed)
  var (layout, lines) = draw_layout(edit rng)
  _ = declare_entrances(edit rng, layout, edit lines)
  expect parse(retyped(edit rng, lines.join("\n"))) == layout
}

test "an entrance that's undeclared, declared twice or declared late is a mistake" (seed: u32) {
  var rng = random.new(seed)
  var (layout, lines) = draw_layout(edit rng)
  declared = declare_entrances(edit rng, layout, edit lines)
  known = declared[rng.below(declared.size)]
  unknown = rng.sample(some_names.filter(name => not declared.has(name)), 1)[0]
  first = first_route(lines)
  for (at, line, message) in [
    (
      rng.between(first, lines.size),
      "route new from {unknown} over {layout.sections[0]}",
      "no earlier line has an entrance {unknown}",
    ),
    (first, "entrances {unknown} {known}", "there's already an entrance {known}"),
    (first, "entrances {unknown} {unknown}", "there's already an entrance {unknown}"),
    (
      rng.between(first + 1, lines.size),
      "entrances {unknown}",
      "entrances must come before the first route",
    ),
  ] {
    var changed = copy lines
    changed.insert(at, line)
    expect parse(retyped(edit rng, changed.join("\n"))) fails Mistake { line: at + 1, message }
  }
}

// `tokens` lines

// North is a rival of both the others, and yard has no route.
const chain = """
  sections A B C
  entrances west north east yard
  route w from west over A B
  route n from north over B C
  route e from east over C

  """

fn complaint_about_tokens(lines: Str) -> Text { complaint(lines, start: chain) }

test complaint_about_tokens {
  "tokens with north not west"      => "none"
  "tokens"                          => "6: expected `tokens with ENTRANCE not RIVAL`"
  "tokens with yard and west"       => "6: expected `tokens with ENTRANCE not RIVAL`"
  "tokens for north not west"       => "6: expected `tokens with ENTRANCE not RIVAL`"
  "tokens with north not west east" => "6: expected `tokens with ENTRANCE not RIVAL`"
  "tokens with yard not south"      => "6: no earlier line has a route from yard"
  "tokens with west not south"      => "6: no earlier line has a route from south"
  "tokens with yard not yard"       => "6: no earlier line has a route from yard"
  "tokens with west not west"       => "6: no earlier routes make west and west rivals"
  "tokens with east not west\nroute x from east over A" => "6: no earlier routes make east and west rivals"
  "tokens with north not west\ntokens with west not north" => "7: the tokens of west and north are already placed"
  "tokens with west not north\ntokens with north not west" => "7: the tokens of north and west are already placed"
  "tokens with west not north\ntokens with west not north" => "7: the tokens of west and north are already placed"
}

test "a later route can make a cycle, which is reported at the last line that reverses a pair of it" {
  lines = "tokens with north not west\ntokens with east not north\n"
  closed = lines + "route x from east over A\n"
  expect complaint_about_tokens(lines) == "none"
  expect complaint_about_tokens(closed + each("", "tokens with west not east"))
    == "7: precedence would form a cycle: tokens with east not north, north not west, west not east"
  expect complaint_about_tokens(closed + "delay") == "9: expected `delay SECONDS`"
}

test "a cycle is listed from its last tokens line, even where several have one line number" {
  lines = ["route x from east over A", "tokens with north not west", "tokens with east not north"]
  expect complaint_about_tokens(lines.join("\u{c}"))
    == "6: precedence would form a cycle: tokens with east not north, north not west, west not east"
  expect complaint_about_tokens([lines[0], lines[2], lines[1]].join("\u{c}"))
    == "6: precedence would form a cycle: tokens with north not west, west not east, east not north"
}

test "a later tokens line can break a cycle" {
  lines = "route x from east over A\ntokens with east not west\n"
  expect complaint_about_tokens(lines)
    == "7: precedence would form a cycle: tokens with east not west, west not north, north not east"
  expect complaint_about_tokens(lines + "tokens with east not north") == "none"
}

// Gives each pair of rivals a `tokens` line, anywhere after the routes that first make them rivals.
fn place_all_tokens(edit rng: random.Rng, layout: Layout, edit lines: List<Text>) {
  var placed = Set<(Id, Id)>()
  for index, route in layout.routes {
    for other in layout.routes[..index] {
      (later, earlier) = (max(route.entrance, other.entrance), min(route.entrance, other.entrance))
      if later == earlier or not route.sections.has_any(other.sections) { continue }
      if not placed.add((later, earlier)) { continue }
      var names = [layout.entrances[earlier], layout.entrances[later]]
      if layout.plan.reversals.has(Placing { owner: later, rival: earlier }) { names.reverse() }
      route_at = lines.find_where(line => line.starts_with("route {route.name} "))
        else panic("each route has a line")
      lines.insert(rng.between(route_at + 1, lines.size), "tokens with {names.join(" not ")}")
    }
  }
}

test "tokens lines change only the pairs that they reverse, and so nothing if there are none" (
  seed: u32,
) {
  var rng = random.new(seed)
  var (layout, lines) = draw_layout(edit rng)
  if each(false, true) {
    set_reversals(edit layout, draw_reversals(edit rng, layout.plan.reaches))
  }

  place_all_tokens(edit rng, layout, edit lines)
  if each(false, true) { _ = declare_entrances(edit rng, layout, edit lines) }
  expect parse(retyped(edit rng, lines.join("\n"))) == layout
}
