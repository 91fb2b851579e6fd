import ./inspector { inspect }
import ./parser { parse }
import ./samples { busy_layout, station_layout }
import ./trips

// Each route crosses both of the others, and every entrance has two trains at once.
const ring = """
  sections A B C
  route ab from one over A B
  route bc from two over B C
  route ca from three over C A
  train T1 on ab at 0 for 10
  train T2 on bc at 0 for 10
  train T3 on ca at 0 for 10
  train T4 on ab at 0 for 10
  train T5 on bc at 0 for 10
  train T6 on ca at 0 for 10
  """

test "the trains of a ring go one at a time, and each entrance has a turn before any has two" {
  junction = parse(ring)
  entries = trips.of(junction, run(junction, 3)).map(trip => trip.enters).sorted()
  expect entries[0] == 0
  for index in 1..6 { expect entries[index] - entries[index - 1] >= 11 }
  first_three = trips.of(junction, run(junction, 3))[..3].map(trip => trip.enters)
  expect first_three.sorted() == entries[..3]
}

fn story(events: [Event]) -> List<Text> { events.map(event => "{event}") }

test "a run is the same on any number of threads, in whatever order they go" {
  junction = parse(ring)
  alone = story(run(junction, 1))
  thread_count = each(2, 3)
  expect story(simulate(only: [], () => run(junction, thread_count))) == alone
}

test "every run keeps the spec's rules" (seed: u32) {
  junction = each(busy_layout(seed), station_layout(seed))
  inspect(junction, run(junction, 2))
}

// The longest that a train waits to cross both lines, while each has `flood` trains queued up. The
// lines' trains overlap, so there's never a moment when both of its sections happen to be free.
fn wait_in_flood(flood: Int, place: Size) -> Int {
  var routes: List<Text> = ["route up from up over A", "route down from down over B"]
  routes.insert(place, "route across from branch over A B")
  var file = "sections A B\n{routes.join("\n")}\ntrain X on across at 23 for 10\n"
  for train in 0..flood {
    file.add("train U{train} on up at 0 for 10\ntrain D{train} on down at 5 for 10\n")
  }

  junction = parse(file)
  events = run(junction, 1)
  inspect(junction, events)
  trips.of(junction, events)[junction.trains.size - 1].enters - 23
}

test "busy rivals can't starve a train" {
  flood = each(5, 100)

  // It waits only for the trains that are running when it asks. The later clears at 30, and its
  // token takes a second.
  expect wait_in_flood(flood, each(1, 2)) == 8

  // If the branch starts with the tokens, the up line runs 2 s later, since it has to ask first.
  expect wait_in_flood(flood, 0) == 10
}
