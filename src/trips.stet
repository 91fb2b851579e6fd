// What happened to each train, and why it waited, worked out from the log of a run.
import ./entrance { Id }
import ./layout { Layout, Seconds, TrainId }
import ./link { Message }
import ./sections { SectionList }
import ./signal_box { Event, Hold }

pub type Cause =
  | behind(TrainId)                 // An earlier train at the same entrance hasn't cleared.
  | asking(rival: Id, SectionList)  // Our request is on the wire.
  // So are tokens that we need, with a request to have them back.
  | yielding(rival: Id, SectionList)
  | kept(rival: Id, Hold)
  | coming(rival: Id, SectionList)  // The tokens are on the wire.

pub data Wait { from: Seconds, until: Seconds, cause: Cause }

pub data Trip {
  enters: Seconds = 0,
  clears: Seconds = 0,
  // the sections that it released before it cleared, and when
  releases: List<(Size, Seconds)> = [],
  waits: List<Wait> = [],  // in the order that they began. Waits for different tokens can overlap.
}

type Reader {
  trips: List<Trip>,
  latest_train: Map<Id, TrainId> = Map(),  // the last to reach each entrance's signal

  // By keeper and asker, the position in the asker's waits of a hold that hasn't ended.
  open_holds: Map<(Id, Id), Size> = Map(),
}

// Returns a trip for each of the layout's trains.
pub fn of(layout: Layout, events: [Event]) -> List<Trip> {
  var reader = Reader { trips: List.filled(layout.trains.size, Trip {}) }
  for Event { time, entrance, deed } in events {
    match deed {
      :reached_signal(train) =>
        reader.reach_signal(time, entrance, train, layout.trains[train].arrives)
      :entered(train) => reader.trips[train].enters = time
      :released(train, section) => reader.trips[train].releases.push((section, time))
      :cleared(train) => reader.trips[train].clears = time
      :marked(_) => {}
      :sent(rival, message) => reader.send(time, time + layout.delay, entrance, rival, message)
      :keeps(rival, hold) => reader.keep(time, entrance, rival, hold)
    }
  }

  take reader.trips
}

// A train can't enter while its entrance has a request out. So a request, and whatever a rival does
// about it, belong to the last train that reached that entrance's signal.
fn Reader.waits_at(self, entrance: Id) -> edit List<Wait> { @trips[@latest_train[entrance]].waits }

fn Reader.reach_signal(edit self, now: Seconds, entrance: Id, train: TrainId, arrived: Seconds) {
  if arrived < now {
    cause = Cause.behind(@latest_train[entrance])
    @trips[train].waits.push(Wait { from: arrived, until: now, cause })
  }

  @latest_train[entrance] = train
}

fn Reader.send(edit self, from: Seconds, until: Seconds, sender: Id, rival: Id, message: Message) {
  yielded = message.yielded()
  asked = message.asked()
  if not yielded.is_empty() {
    @waits_at(sender).push(Wait { from, until, cause: :yielding(rival, yielded) })
  }

  if not asked.is_empty() {
    @waits_at(sender).push(Wait { from, until, cause: :asking(rival, asked) })
  }

  if not message.tokens.is_empty() {
    @waits_at(rival).push(Wait { from, until, cause: :coming(sender, message.tokens) })
  }
}

fn Reader.keep(edit self, now: Seconds, keeper: Id, asker: Id, hold: Hold?) {
  if @open_holds.swap_remove((keeper, asker)) is some(index) { @waits_at(asker)[index].until = now }
  if hold is some(begun) {
    @open_holds.put((keeper, asker), @waits_at(asker).size)
    @waits_at(asker).push(Wait { from: now, until: now, cause: :kept(keeper, begun) })
  }
}
