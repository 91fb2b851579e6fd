import ./inspector { Reason, inspect }
import ./parser { parse }
import ./samples { busy_layout, station_layout }
import ./threads

// Returns all that a part of the report writes.
fn output_of(write_part: fn(fn([u8]) fails io.Error) fails io.Error) -> Text {
  var printed = List<u8>()
  write_part(bytes => printed.extend(bytes))
  printed.utf8_lossy()
}

fn printed_trips(junction: Layout, events: [Event]) -> Text {
  output_of(write => write_trips(junction, trips.of(junction, events), write))
}

// Splits each line about a wait into a reason for each of its seconds and sections.
fn read_reasons(junction: Layout, printed: Str) -> List<Reason> {
  section_names = Set.of(junction.sections)
  var reasons = List<Reason>(), train = ""
  for line in printed.lines() {
    words = line.words().list()
    match words {
      [name, "from", ..] => train = name
      [from, "to", until, ..] => for sentence in one_for_each_section(words[3..], section_names) {
        for second in number(from)..number(until) {
          reasons.push(Reason { train, second, words: sentence })
        }
      }
      ["releases", ..] => {}  // These have their own test.
      else => expect line == "" or line == "TRIPS"
    }
  }

  reasons
}

fn number(word: Str) -> Int { word.to_int() else panic("the report has a number here") }

fn one_for_each_section(words: [Str], section_names: Set<Text>) -> List<Text> {
  sentence = words.join(" ")
  named = words.map(word => word.trim_suffix(":")).filter(word => section_names.has(word))
  if named.is_empty() { return [sentence] }
  named.map(section => sentence.replace(named.join(" "), section))
}

expect one_for_each_section(["up", "keeps", "A", "B:", "in", "use"], Set<Text>.of(["A", "B"]))
  == ["up keeps A: in use", "up keeps B: in use"]

test "in each second, a wait's lines say where every missing token is, and no more" (seed: u32) {
  junction = each(busy_layout(seed), station_layout(seed))
  events = threads.run(junction, 1)
  var untold = Set.of(inspect(junction, events))
  untrue = read_reasons(junction, printed_trips(junction, events))
    .filter(reason => not untold.swap_remove(reason))
  expect untrue == []
  expect untold.keys() == []
}

test "a trip ends with its releases if it has several times, and has none otherwise" (seed: u32) {
  junction = busy_layout(seed)
  printed = printed_trips(junction, threads.run(junction, 1))

  // Only a trip's first line begins with its train's name.
  paragraphs = printed.split_text("\nt").list()
  for id, train in junction.trains {
    lines = paragraphs[id + 1].lines()
    expect lines.count(line => line.contains("releases")) == Int(train.times.size > 1)
    if train.times.size == 1 { continue }
    var time = number(lines[0].split_text(", ").list()[1].trim_prefix("enters "))
    var parts = List<Text>()
    for step, section in junction.route_of(id).path {
      time += train.times[step]
      parts.push("{junction.sections[section]} at {time}")
    }

    expect lines[lines.size - 1] == "    releases {parts.join(", ")}"
  }
}

fn is_reached(junction: Layout, entrance: Int, section: Int) -> Bool {
  junction.routes.any(route => route.entrance == entrance and route.sections.has(section))
}

test "each pair of rivals is listed once, with all that it shares" (seed: u32) {
  junction = busy_layout(seed)
  var pairs = ""
  for first, first_name in junction.entrances {
    for second in first + 1..junction.entrances.size {
      var shared = ""
      for section, name in junction.sections {
        if is_reached(junction, first, section) and is_reached(junction, second, section) {
          shared.add(" {name}")
        }
      }

      if shared != "" {
        var names = [first_name, junction.entrances[second]]
        if junction.plan.reversals.has(Placing { owner: second, rival: first }) { names.reverse() }
        pairs.add("{names.join(" and ")} share{shared}\n")
      }
    }
  }

  last_line = if pairs == "" {
    "No two entrances share a section."
  } else {
    "The first of each pair starts with their tokens. A message takes {junction.delay} s."
  }

  expect output_of(write => write_rivals(junction, write)) == "RIVALS\n{pairs}{last_line}\n"
}

test "each section token is first sent by the entrance that RIVALS names first" (seed: u32) {
  junction = each(busy_layout(seed), station_layout(seed))
  printed = output_of(write => write_rivals(junction, write))
  var moved = Set<(Id, Id, Size)>()
  for Event { entrance, deed, .. } in threads.run(junction, 1) {
    :sent(rival, message) = deed else continue
    for section in message.tokens {
      if not moved.add((min(entrance, rival), max(entrance, rival), section)) { continue }
      expect printed.contains("\n{junction.entrances[entrance]} and {junction.entrances[rival]} ")
    }
  }
}

test "each row of totals counts its trips, those that waited and the longest wait" (seed: u32) {
  junction = busy_layout(seed)
  events = threads.run(junction, 1)
  var waits = Map.of(junction.entrances + ["(all)"], name => (name, List<Int>()))
  for event in events {
    :entered(train) = event.deed else continue
    wait = event.time - junction.trains[train].arrives
    waits[junction.entrances[event.entrance]].push(wait)
    waits["(all)"].push(wait)
  }

  tallies = tally.by_entrance(junction, events, trips.of(junction, events))
  text = output_of(write => write_totals(junction, tallies, write))
  rows = text.lines()[3..3 + waits.size].map(line => line.words().list()[..4].join(" "))
  expect rows == waits.map((name, own) => {
    "{name} {own.size} {own.count(wait => wait != 0)} {own.max() else 0}"
  })
}

// Reads the totals and their quotient back from the report, and checks them in whole numbers.
fn expect_nearest_tenth(junction: Layout, tallies: [Tally]) {
  text = output_of(write => write_totals(junction, tallies, write))
  words = text.lines().last_items(2).flat_map(line => line.words().list())
  ["(all)", trip_count, _, _, _, _, messages, "Messages", "per", "trip:", quotient] =
    words else panic("the report ends with the totals and their quotient")
  (whole, some(tenth)) = quotient.cut('.') else panic("a quotient has a point")
  expect tenth.size == 1

  // The exact quotient is at most half a tenth below what's printed, and less than that above it.
  tenths = 10 * number(whole) + number(tenth)
  excess = 20 * number(messages) - 2 * tenths * number(trip_count)
  expect -number(trip_count) <= excess < number(trip_count)
}

test "messages per trip is the nearest tenth, with a half going up, for all small totals" {
  junction = parse("sections A\nroute r from west over A")
  for trip_count in 1..=40 {
    for messages in 0..=5 * trip_count {
      expect_nearest_tenth(junction, [Tally { trips: trip_count, messages }])
    }
  }
}

test "messages per trip is exact at a half and on each side of it, for large totals" (
  scale: u32,
  tenths: u16,
) {
  junction = parse("sections A\nroute r from west over A\nroute s from east over A")
  twentieth = Int(scale) + 1
  messages = (2 * Int(tenths) + 1) * twentieth + each(-1, 0, 1)
  expect_nearest_tenth(junction, [Tally { trips: 20 * twentieth }, Tally { messages }])
}
