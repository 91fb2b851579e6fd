import ./layout { parse }
import ./trips

// Each route crosses both of the others, and every entrance has two trains at once.
const ring = """
  sections A B C
  route ab from one over A B
  route bc from two over B C
  route ca from three over C A
  train T1 on ab at 0 for 10
  train T2 on bc at 0 for 10
  train T3 on ca at 0 for 10
  train T4 on ab at 0 for 10
  train T5 on bc at 0 for 10
  train T6 on ca at 0 for 10
  """

test "the trains of a ring go one at a time, and each entrance has a turn before any has two" {
  junction = parse(ring)
  entries = trips.of(junction, run(junction, 3)).map(trip => trip.enters).sorted()
  expect entries[0] == 0
  for index in 1..6 { expect entries[index] - entries[index - 1] >= 11 }
  first_three = trips.of(junction, run(junction, 3))[..3].map(trip => trip.enters)
  expect first_three.sorted() == entries[..3]
}

fn story(events: [Event]) -> List<Text> { events.map(event => "{event}") }

test "a run is the same on any number of threads, in whatever order they go" {
  junction = parse(ring)
  alone = story(run(junction, 1))
  thread_count = each(2, 3)
  expect story(simulate(only: [], () => run(junction, thread_count))) == alone
}
