import ./samples { busy_layout, station_layout }
import ./sections
import ./threads

test "every second of every wait has a cause, and no other second does" (seed: u32) {
  junction = each(busy_layout(seed), station_layout(seed))
  for id, trip in of(junction, threads.run(junction, 1)) {
    arrives = junction.trains[id].arrives
    expect trip.waits.all(wait => arrives <= wait.from < wait.until <= trip.enters)
    expect trip.waits.map(wait => wait.from).is_sorted()
    for second in arrives..trip.enters {
      expect trip.waits.any(wait => wait.from <= second < wait.until)
    }
  }
}

test "a train that's blamed for a wait is where the cause says it is" (seed: u32) {
  junction = each(busy_layout(seed), station_layout(seed))
  trips = of(junction, threads.run(junction, 1))
  for id, trip in trips {
    route = junction.route_of(id)
    for wait in trip.waits {
      match wait.cause {
        :behind(ahead) => expect junction.route_of(ahead).entrance == route.entrance
          and trips[ahead].enters + junction.trains[ahead].times[0] == wait.until
        :following(ahead, named) => {
          expect junction.route_of(ahead).entrance == route.entrance
          expect junction.route_of(ahead).sections.has_all(sections.of(named))
          expect route.sections.has_all(sections.of(named)) and named.is_sorted()
          expect trips[ahead].enters < wait.from and wait.until <= trips[ahead].clears
        }
        :kept(rival, kept) => {
          blamed = trips[kept.train]
          expect junction.route_of(kept.train).entrance == rival
          expect junction.route_of(kept.train).sections.has_all(sections.of(kept.sections))
          expect route.sections.has_all(sections.of(kept.sections))
          if kept.is_in_use {
            expect blamed.enters <= wait.from and wait.until <= blamed.clears
          } else {
            expect junction.trains[kept.train].arrives <= wait.from and wait.until <= blamed.enters
          }
        }
        :asking(_, named) | :yielding(_, named) | :coming(_, named) =>
          expect route.sections.has_all(sections.of(named))
            and wait.until == wait.from + junction.delay
      }
    }
  }
}

fn blamed_train(cause: Cause) -> TrainId? {
  match cause {
    :behind(train) | :following(train, _) => train
    :kept(_, kept) => kept.train
    :asking(_, _) | :yielding(_, _) | :coming(_, _) => none
  }
}

test "a wait is never split, and lines that begin together are in their trains' order" (seed: u32) {
  junction = each(busy_layout(seed), station_layout(seed))
  for trip in of(junction, threads.run(junction, 1)) {
    for index, wait in trip.waits {
      train = blamed_train(wait.cause) else continue
      for later in trip.waits[index + 1..] {
        other = blamed_train(later.cause) else continue
        if junction.route_of(other).entrance != junction.route_of(train).entrance { continue }
        if later.from == wait.from { expect train < other }
        if later.from == wait.until { expect later.cause != wait.cause }
      }
    }
  }
}
