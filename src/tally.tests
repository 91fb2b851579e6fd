import ./parser { parse }
import ./samples { busy_layout, station_layout }
import ./threads

fn tallies_for(junction: Layout) -> List<Tally> {
  events = threads.run(junction, 1)
  by_entrance(junction, events, trips.of(junction, events))
}

test "a yield is counted each time a token leaves while a waiting train needs it" (seed: u32) {
  junction = each(busy_layout(seed), station_layout(seed))
  events = threads.run(junction, 1)
  var needed = List<List<Size>>.filled(junction.entrances.size, [])
  var yields = List.filled(junction.entrances.size, 0)
  for Event { entrance, deed, .. } in events {
    match deed {
      :reached_signal(train) => needed[entrance] = junction.route_of(train).sections.list()
      :entered(_) => needed[entrance] = []
      :sent(_, message) => if needed[entrance].any(section => message.tokens.has(section)) {
        yields[entrance] += 1
      }
      else => {}
    }
  }

  expect tallies_for(junction).map(tally => tally.yields) == yields
}

// This is proved of the entrances (pair.stet). Here it's tried on the whole program.
test "two rivals exchange at most five messages a trip, and one for each early release" (
  seed: u32,
) {
  junction = each(busy_layout(seed), station_layout(seed))
  trains = junction.trains_by_entrance()
  var counts = Map<(Size, Size), Int>()
  for event in threads.run(junction, 1) {
    if event.deed is :sent(rival, _) {
      counts.increment((min(event.entrance, rival), max(event.entrance, rival)))
    }
  }

  allowed = trains.map(own => own.sum(train => 5 + (junction.trains[train].times.size - 1)))
  for (a, b), count in counts { expect count <= allowed[a] + allowed[b] }
  expect total(tallies_for(junction)).messages == counts.values().sum()
}

test "an entrance keeps its tokens until they're asked for, so only its first trip costs messages" {
  var file = "sections A\nroute w from west over A\nroute e from east over A\n"
  for train in 0..50 { file.add("train T{train} on e at {train * 10} for 5\n") }
  expect tallies_for(parse(file))
    == [Tally { messages: 1 }, Tally { trips: 50, delayed: 1, longest_wait: 2, messages: 1 }]
}
