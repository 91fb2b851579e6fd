// What happened to each train, worked out from the log of a run.
import ./layout { Layout, Seconds }
import ./signal_box { Event }

pub data Trip { at_signal: Seconds = 0, enters: Seconds = 0, clears: Seconds = 0 }

// Returns a trip for each of the layout's trains.
pub fn of(layout: Layout, events: [Event]) -> List<Trip> {
  var trips = List.filled(layout.trains.size, Trip {})
  for event in events {
    match event.deed {
      :reached_signal(train) => trips[train].at_signal = event.time
      :entered(train) => trips[train].enters = event.time
      :cleared(train) => trips[train].clears = event.time
      :marked(_) | :sent(_, _) => {}
    }
  }

  trips
}
