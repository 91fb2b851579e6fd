// Reads a layout from the file that describes it.
import ./entrance { Id }
import ./layout { Layout, Route, RouteTable, Seconds, Train }
import ./lexer { Mistake }
import ./plan { Placing }
import ./sections

// The largest number in a file, and the longest run: 31 years. It keeps the clock from overflow.
const max_seconds = 1_000_000_000

// Each Map of ids gives a name's position.
type Parser {
  line: Int = 0,
  section_ids: Map<Text, Size> = Map(),
  entrance_ids: Map<Text, Size> = Map(),
  route_ids: Map<Text, Size> = Map(),
  declared_entrances: Set<Text> = Set(),  // only a check, since positions come from first routes
  train_names: Set<Text> = Set(),
  route_table: RouteTable = RouteTable(),
  token_lines: Map<Placing, Int> = Map(),  // each one's line number, in reading order
  trains: List<Train> = [],
  delay: Seconds? = none,
}

pub fn parse(file: [u8]) -> Layout {
  var parser = Parser {}
  lexer.for_each_line(file, (number, words) => parser.read_line(number, words))

  // A cycle can only be judged now, since a later route can make one, and a later `tokens` line can
  // break one.
  Layout(
    sections: parser.section_ids.keys(),
    entrances: parser.entrance_ids.keys(),
    route_table: take parser.route_table,
    trains: take parser.trains,
    delay: parser.delay else 1,
    reversals: Set.of(parser.token_lines.keys().filter(placing => placing.is_reversal())),
  ) catch cycle {
    fail cycle_mistake(cycle.ring, parser.token_lines, parser.entrance_ids.keys())
  }
}

fn Parser.mistake(self, take message: Text) -> Mistake { Mistake { line: @line, message } }

fn Parser.read_line(edit self, number: Int, words: [Str]) {
  @line = number
  match words {
    [] => {}
    ["sections", _, ..] => for name in words[1..] { @add_section(name) }
    ["entrances", _, ..] => for name in words[1..] { @declare_entrance(name) }
    ["route", name, "from", entrance, "over", _, ..] => @add_route(name, entrance, words[5..])
    ["train", name, "on", route, "at", arrives, "for", _, ..] =>
      @add_train(name, route, @seconds(arrives, 0), words[7..].map(word => @seconds(word, 1)))
    ["tokens", "with", owner, "not", rival] => @add_placing(owner, rival)
    ["delay", seconds] => {
      if @delay is not none { fail @mistake("the delay is already set") }
      @delay = @seconds(seconds, 1)
    }
    [keyword, ..] => fail @mistake("expected {form_of(keyword)}")
  }
}

table form_of(keyword: Str) -> Str {
  "sections"  => "`sections NAME...`"
  "entrances" => "`entrances NAME...`"
  "route"     => "`route NAME from ENTRANCE over SECTION...`"
  "train"     => "`train NAME on ROUTE at SECOND for SECONDS...`"
  "tokens"    => "`tokens with ENTRANCE not RIVAL`"
  "delay"     => "`delay SECONDS`"
  else        => "a line that begins with sections, entrances, route, train, tokens or delay"
}

fn Parser.seconds(self, word: Str, least: Seconds) -> Seconds {
  if word.parse_digits(10) is some(seconds) and least <= seconds <= max_seconds {
    return Int(seconds)
  }

  fail @mistake("{word} isn't a whole number of seconds from {least} to {max_seconds}")
}

fn Parser.add_section(edit self, name: Str) {
  if @section_ids.has(name) { fail @mistake("there's already a section {name}") }
  @section_ids.put(name, @section_ids.size)
}

fn Parser.declare_entrance(edit self, name: Str) {
  if not @route_ids.is_empty() { fail @mistake("entrances must come before the first route") }
  if not @declared_entrances.add(name) { fail @mistake("there's already an entrance {name}") }
}

fn Parser.add_route(edit self, name: Str, entrance_name: Str, section_names: [Str]) {
  if @route_ids.has(name) { fail @mistake("there's already a route {name}") }
  if not @declared_entrances.is_empty() and not @declared_entrances.has(entrance_name) {
    fail @mistake("no earlier line has an entrance {entrance_name}")
  }

  var crossed = sections.empty(), path = List<Size>()
  for section in section_names {
    id = @section_ids.get(section) else fail @mistake("no earlier line has a section {section}")
    if not crossed.add(id) { fail @mistake("this route has section {section} twice") }
    path.push(id)
  }

  entrance = @entrance_ids.get_or_insert(entrance_name, @entrance_ids.size)
  @route_ids.put(name, @route_ids.size)
  @route_table.add(Route { name, entrance, sections: crossed, path })
}

fn Parser.add_train(edit self, name: Str, route_name: Str, arrives: Seconds, times: [Seconds]) {
  route = @route_ids.get(route_name) else fail @mistake("no earlier line has a route {route_name}")
  if not @train_names.add(name) { fail @mistake("there's already a train {name}") }
  if times.size != 1 and times.size != @route_table.routes[route].path.size {
    fail @mistake("give one time, or one for each section of {route_name}")
  }

  if times.sum() > max_seconds {
    fail @mistake("these times add up to more than {max_seconds}")
  }

  @trains.push(Train { name, route, arrives, times })
}

fn Parser.entrance_with_route(self, name: Str) -> Id {
  @entrance_ids.get(name) else fail @mistake("no earlier line has a route from {name}")
}

fn Parser.add_placing(edit self, owner_name: Str, rival_name: Str) {
  owner = @entrance_with_route(owner_name)
  rival = @entrance_with_route(rival_name)
  if not @route_table.are_rivals(owner, rival) {
    fail @mistake("no earlier routes make {owner_name} and {rival_name} rivals")
  }

  placing = Placing { owner, rival }
  if @token_lines.has(placing) or @token_lines.has(placing.reversed()) {
    fail @mistake("the tokens of {owner_name} and {rival_name} are already placed")
  }

  @token_lines[placing] = @line
}

// Lists the ring's pairs, starting from the last line that reverses one. Several lines may have one
// number, so this goes by the order that they were read in.
fn cycle_mistake(
  take ring: List<Placing>,
  token_lines: Map<Placing, Int>,
  names: [Text],
) -> Mistake {
  first = ring.find_max_by(
    placing => (placing.is_reversal(), token_lines.position(placing) else -1)
  ) else panic("a ring isn't empty")
  ring.rotate_left(first)
  listed = ring.map(placing => "{names[placing.owner]} not {names[placing.rival]}").join(", ")
  Mistake {
    line: token_lines[ring[0]],
    message: "precedence would form a cycle: tokens with {listed}",
  }
}
