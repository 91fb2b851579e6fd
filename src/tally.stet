// The counts for each entrance at the end of a run.
import ./layout { Layout, Seconds }
import ./log { Event }
import ./trips { Trip }

pub data Tally {
  trips: Int = 0,
  delayed: Int = 0,  // trips that had to wait
  longest_wait: Seconds = 0,
  yields: Int = 0,  // messages that gave up tokens that the entrance's own train needed
  messages: Int = 0,
}

// Returns a tally for each of the layout's entrances.
pub fn by_entrance(layout: Layout, events: [Event], trips: [Trip]) -> List<Tally> {
  var tallies = List.filled(layout.entrances.size, Tally {})
  for train, trip in trips {
    wait = trip.enters - layout.trains[train].arrives
    tallies[layout.route_of(train).entrance].add(Tally {
      trips: 1,
      delayed: Int(wait > 0),
      longest_wait: wait,
    })
  }

  for event in events {
    if event.deed is :sent(_, message) {
      tallies[event.entrance].add(Tally {
        messages: 1,
        yields: Int(not message.yielded().is_empty()),
      })
    }
  }

  tallies
}

pub fn total(tallies: [Tally]) -> Tally {
  var sum = Tally {}
  for tally in tallies { sum.add(tally) }
  sum
}

pub type Tenths = Decimal(1)

pub fn Tally.messages_per_trip(self) -> Tenths {
  require @trips > 0

  // It's the exact quotient to the nearest tenth, and a half goes up.
  claim if @messages >= 0 {
    (2 * result.units - 1) * @trips <= 20 * @messages < (2 * result.units + 1) * @trips
  }

  Tenths.from_ratio(@messages, @trips, :half_up) else panic("no run has that many messages")
}

fn Tally.add(edit self, other: Tally) {
  @trips += other.trips
  @delayed += other.delayed
  @longest_wait = max(@longest_wait, other.longest_wait)
  @yields += other.yields
  @messages += other.messages
}
