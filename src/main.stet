// junction [--timeline] [--whole-routes] [--threads N] [FILE]
//
// Reads a layout and its trains, runs them through the junction, and reports on the run.
import cli
import io
import system
import ./parser
import ./report
import ./tally
import ./threads
import ./trips

// Simulates a junction whose entrances share track by passing tokens to their rivals.
data Options {
  file: cli.FileOrDash?,  // the layout and its trains (standard input if it's left out)
  timeline: Bool,  // also list every movement and message, in order of time
  whole_routes: Bool,  // have each train hold its whole route for the sum of its times
  threads: threads.ThreadCount = threads.most_threads,  // run the entrances on at most N threads
}

Options is cli.Cli { file as "FILE" }

fn main() -> u8 {
  options = cli.read<Options>("junction") catch e { return cli.report(e) }
  file = io.reader_or_stdin(options.file?.path()).read_all() catch e {
    return io.report(2, "junction: {e}")
  }

  var junction = parser.parse(file) catch mistake {
    return io.report(1, "junction: line {mistake.line}: {system.unquoted_line(mistake.message)}")
  }

  if options.whole_routes { junction.hold_whole_routes() }
  events = threads.run(junction, options.threads)
  all_trips = trips.of(junction, events)
  io.with_stdout(write => {
    report.write_rivals(junction, write)
    if options.timeline { report.write_timeline(junction, events, write) }
    report.write_trips(junction, all_trips, write)
    report.write_totals(junction, tally.by_entrance(junction, events, all_trips), write)
  }) catch e {
    return io.report(3, "junction: output was lost: {e}")
  }

  0
}
