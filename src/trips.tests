import ./samples { busy_layout }
import ./sections
import ./threads

test "every second of every wait has a cause, and no other second does" (seed: u32) {
  junction = busy_layout(seed)
  for id, trip in of(junction, threads.run(junction, 1)) {
    arrives = junction.trains[id].arrives
    expect trip.waits.all(wait => arrives <= wait.from < wait.until <= trip.enters)
    expect trip.waits.map(wait => wait.from).is_sorted()
    for second in arrives..trip.enters {
      expect trip.waits.any(wait => wait.from <= second < wait.until)
    }
  }
}

test "a train that's blamed for a wait is where the cause says it is" (seed: u32) {
  junction = busy_layout(seed)
  trips = of(junction, threads.run(junction, 1))
  for id, trip in trips {
    route = junction.route_of(id)
    for wait in trip.waits {
      match wait.cause {
        :behind(ahead) => expect junction.route_of(ahead).entrance == route.entrance
          and trips[ahead].clears == wait.until
        :kept(rival, hold) => {
          blamed = trips[hold.train]
          expect junction.route_of(hold.train).entrance == rival
          expect junction.route_of(hold.train).sections.has_all(sections.of(hold.sections))
          expect route.sections.has_all(sections.of(hold.sections))
          if hold.is_in_use {
            expect blamed.enters <= wait.from and wait.until <= blamed.clears
          } else {
            expect junction.trains[hold.train].arrives <= wait.from and wait.until <= blamed.enters
          }
        }
        :asking(_, named) | :yielding(_, named) | :coming(_, named) =>
          expect route.sections.has_all(sections.of(named))
            and wait.until == wait.from + junction.delay
      }
    }
  }
}
