// What a run costs when a layout is large. In a test, the runtime counts steps and allocated bytes,
// so these limits are the same on every machine.
import tasks
import ./layout { parse }
import ./report
import ./threads
import ./trips

fn run_within(limits: tasks.Limits, file: Str) {
  junction = parse(file)
  tasks.isolated(limits, f: () => {
    report.write_rivals(junction, _ => {})
    report.write_trips(junction, trips.of(junction, threads.run(junction, 1)), _ => {})
  })
}

fn declare_sections(count: Int) -> Text {
  "sections {List.filled_by(count, section => "S{section}").join(" ")}\n"
}

test "a dispute over the last of many sections takes little memory" {
  var file = declare_sections(20_000)
  file.add("route r0 from west over S19999\nroute r1 from east over S19999\n")
  for train in 0..2000 { file.add("train t{train} on r{train % 2} at 0 for 5\n") }
  expect run_within(tasks.Limits { memory: 8 << 20 }, file) succeeds
}
