// What a run costs when a layout is large. In a test, the runtime counts steps and allocated bytes,
// so these limits are the same on every machine.
import random
import tasks
import ./parser { parse }
import ./report
import ./threads
import ./trips

fn run_within(limits: tasks.Limits, file: Str) {
  tasks.isolated(limits, f: () => {
    junction = parse(file)
    report.write_rivals(junction, _ => {})
    report.write_trips(junction, trips.of(junction, threads.run(junction, 1)), _ => {})
  })
}

fn declare_sections(count: Int) -> Text {
  "sections {List.filled_by(count, section => "S{section}").join(" ")}\n"
}

test "a dispute over the last of many sections takes little memory" {
  var file = declare_sections(20_000)
  file.add("route r0 from west over S19999\nroute r1 from east over S19999\n")
  for train in 0..2000 { file.add("train t{train} on r{train % 2} at 0 for 5\n") }
  expect run_within(tasks.Limits { memory: 8 << 20 }, file) succeeds
}

test "no kind of message or wait takes memory for sections that it doesn't name" (seed: u32) {
  var rng = random.new(seed)
  var file = "delay {rng.between(1, 4)}\n" + declare_sections(20_000)
  used = List.filled_by(4, index => "S{19_999 - 100 * index}")
  for route in 0..6 {
    crossed = rng.sample(used, rng.between(1, 3)).join(" ")
    file.add("route r{route} from e{route % 3} over {crossed}\n")
  }

  for train in 0..1000 {
    file.add("train t{train} on r{rng.below(6)} at {rng.below(6000)} for {rng.between(1, 9)}\n")
  }

  expect run_within(tasks.Limits { memory: 8 << 20 }, file) succeeds
}

// Each entrance has one train, over its own section and the one that `other_section` gives.
fn many_entrances(count: Int, other_section: fn(Int) -> Int) -> Text {
  var file = declare_sections(count + 1)
  for id in 1..=count {
    file.add("route r{id} from e{id} over S{id} S{other_section(id)}\n")
    file.add("train t{id} on r{id} at 0 for 5\n")
  }

  file
}

test "a long line of entrances takes little time" {
  file = many_entrances(4000, id => id - 1)
  expect run_within(tasks.Limits { cpu: :total(1s) }, file) succeeds
}

test "so does one with a tokens line for each pair" {
  var file = many_entrances(4000, id => id - 1)
  for id in 2..=4000 { file.add("tokens with e{id} not e{id - 1}\n") }
  expect run_within(tasks.Limits { cpu: :total(1s) }, file) succeeds
}

test "so does any layout whose entrances have few rivals" {
  var rng = random.new(u32(each(0..5)))  // Each of these runs takes over a second.
  file = many_entrances(4000, id => rng.between(id / 2, id - 1))
  expect run_within(tasks.Limits { cpu: :total(1s) }, file) succeeds
}

test "so does an entrance with thousands of trains inside" {
  var file = declare_sections(5001)
  for id in 1..=5000 {
    file.add("route r{id} from west over S0 S{id}\ntrain t{id} on r{id} at 0 for 1 9000\n")
  }

  expect run_within(tasks.Limits { cpu: :total(1s) }, file) succeeds
}
