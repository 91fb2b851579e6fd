import ./inspector { Reason, inspect }
import ./samples { busy_layout }
import ./threads

fn printed_trips(junction: Layout, events: [Event]) -> Text {
  var printed = List<u8>()
  write_trips(junction, trips.of(junction, events), bytes => printed.extend(bytes))
  printed.utf8_lossy()
}

// Splits each line about a wait into a reason for each of its seconds and sections.
fn read_reasons(junction: Layout, printed: Str) -> List<Reason> {
  section_names = Set.of(junction.sections)
  var reasons = List<Reason>(), train = ""
  for line in printed.lines() {
    words = line.words().list()
    match words {
      [name, "from", ..] => train = name
      [from, "to", until, ..] => for sentence in one_for_each_section(words[3..], section_names) {
        for second in seconds(from)..seconds(until) {
          reasons.push(Reason { train, second, words: sentence })
        }
      }
      else => expect line == "" or line == "TRIPS"
    }
  }

  reasons
}

fn seconds(word: Str) -> Int { word.to_int() else panic("a wait begins with two times") }

fn one_for_each_section(words: [Str], section_names: Set<Text>) -> List<Text> {
  sentence = words.join(" ")
  named = words.map(word => word.trim_suffix(":")).filter(word => section_names.has(word))
  if named.is_empty() { return [sentence] }
  named.map(section => sentence.replace(named.join(" "), section))
}

expect one_for_each_section(["up", "keeps", "A", "B:", "in", "use"], Set<Text>.of(["A", "B"]))
  == ["up keeps A: in use", "up keeps B: in use"]

test "in each second, a wait's lines say where every missing token is, and no more" (seed: u32) {
  junction = busy_layout(seed)
  events = threads.run(junction, 1)
  var untold = Set.of(inspect(junction, events))
  untrue = read_reasons(junction, printed_trips(junction, events))
    .filter(reason => not untold.swap_remove(reason))
  expect untrue == []
  expect untold.keys() == []
}
