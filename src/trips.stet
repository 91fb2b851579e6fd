// What happened to each train, and why it waited, worked out from the log of a run.
import ./entrance { Id }
import ./layout { Layout, Route, Seconds, TrainId }
import ./link { Message }
import ./log { Event, KeptTokens }
import ./sections { SectionList }

pub type Cause =
  | behind(TrainId)                  // The train just ahead hasn't released its first section.
  | following(TrainId, SectionList)  // A train from the same entrance holds these.
  | asking(rival: Id, SectionList)   // Our request is on the wire.
  // So are tokens that we need, with a request to have them back.
  | yielding(rival: Id, SectionList)
  | kept(rival: Id, KeptTokens)
  | coming(rival: Id, SectionList)  // The tokens are on the wire.

pub data Wait { from: Seconds, until: Seconds, cause: Cause }

pub data Release { train: TrainId, section: Size, time: Seconds }

pub data Trip {
  enters: Seconds = 0,
  clears: Seconds = 0,
  releases: List<Release> = [],  // only a sectional train's, in the order of travel
  waits: List<Wait> = [],  // in the order that they began. Waits for different tokens can overlap.
}

type Reader {
  trips: List<Trip>,
  latest_train: Map<Id, TrainId> = Map(),            // the last to reach each entrance's signal
  latest_release: Map<(Id, Size), Release> = Map(),  // by entrance and section

  // By asker and the train that it's kept for, where a `kept` wait that hasn't ended is.
  open_waits: Map<(Id, TrainId), Size> = Map(),
}

// Returns a trip for each of the layout's trains.
pub fn of(layout: Layout, events: [Event]) -> List<Trip> {
  var reader = Reader { trips: List.filled(layout.trains.size, Trip {}) }
  for Event { time, entrance, deed } in events {
    match deed {
      :reached_signal(train) => reader.reach_signal(layout, time, entrance, train)
      :entered(train) => reader.trips[train].enters = time
      :released(train, section) => reader.release(entrance, Release { train, section, time })
      :cleared(train) => reader.clear(layout, time, entrance, train)
      :marked(_) => {}
      :sent(rival, message) => reader.send(time, time + layout.delay, entrance, rival, message)
      :keeps(rival, kept) => reader.keep(time, entrance, rival, kept)
      :stops_keeping(rival, train) => reader.stop_keeping(time, rival, train)
    }
  }

  take reader.trips
}

// A train can't enter while its entrance has a request out. So a request, and whatever a rival does
// about it, belong to the last train that reached that entrance's signal.
fn Reader.waits_at(self, entrance: Id) -> edit List<Wait> { @trips[@latest_train[entrance]].waits }

fn Reader.release(edit self, entrance: Id, release: Release) {
  @trips[release.train].releases.push(release)
  @latest_release[(entrance, release.section)] = release
}

fn Reader.clear(edit self, layout: Layout, now: Seconds, entrance: Id, train: TrainId) {
  @trips[train].clears = now

  // The log has only `cleared` for a sectional train's last section, but its trip lists them all.
  if layout.trains[train].is_sectional() {
    path = layout.route_of(train).path
    @release(entrance, Release { train, section: path[path.size - 1], time: now })
  }
}

// When a train released its first section, which it has to have done. One that isn't sectional
// releases that with all the rest, as it clears.
fn Reader.first_release_time(self, layout: Layout, train: TrainId) -> Seconds {
  trip = @trips[train]
  if layout.trains[train].is_sectional() { trip.releases[0].time } else { trip.clears }
}

// A train that's late to the signal has queued until the one just ahead released its first section,
// and has then waited for its entrance's trains to leave its route. Either wait may be empty.
fn Reader.reach_signal(edit self, layout: Layout, now: Seconds, entrance: Id, train: TrainId) {
  arrived = layout.trains[train].arrives
  if arrived < now {
    ahead = @latest_train[entrance]
    queued_until = max(arrived, @first_release_time(layout, ahead))
    if arrived < queued_until {
      @trips[train].waits.push(Wait { from: arrived, until: queued_until, cause: :behind(ahead) })
    }

    if queued_until < now { @follow(queued_until, train, layout.route_of(train)) }
  }

  @latest_train[entrance] = train
}

// Adds a wait for each train from the same entrance that held some of this one's route at `from`.
// No other has entered there since, so each was the last to release those sections. A train that
// isn't sectional is never among them, because the next queues behind it until it clears.
fn Reader.follow(edit self, from: Seconds, train: TrainId, route: Route) {
  var held = Map<TrainId, SectionList>(), ends = Map<TrainId, Seconds>()
  for section in route.sections.list() {
    Release { train: holder, time, .. } =
      @latest_release.get((route.entrance, section)) else continue
    if time <= from { continue }
    held.get_or_insert(holder, []).push(section)
    ends[holder] = max(time, ends.get(holder) else time)
  }

  for holder in held.keys().sorted() {
    cause = Cause.following(holder, held[holder])
    @trips[train].waits.push(Wait { from, until: ends[holder], cause })
  }
}

fn Reader.send(edit self, from: Seconds, until: Seconds, sender: Id, rival: Id, message: Message) {
  yielded = message.yielded()
  asked = message.asked()
  if not yielded.is_empty() {
    @waits_at(sender).push(Wait { from, until, cause: :yielding(rival, yielded) })
  }

  if not asked.is_empty() {
    @waits_at(sender).push(Wait { from, until, cause: :asking(rival, asked) })
  }

  if not message.tokens.is_empty() {
    @waits_at(rival).push(Wait { from, until, cause: :coming(sender, message.tokens) })
  }
}

fn Reader.keep(edit self, now: Seconds, keeper: Id, asker: Id, kept: KeptTokens) {
  @open_waits.put((asker, kept.train), @waits_at(asker).size)
  @waits_at(asker).push(Wait { from: now, until: now, cause: :kept(keeper, kept) })
}

fn Reader.stop_keeping(edit self, now: Seconds, asker: Id, train: TrainId) {
  index = @open_waits.swap_remove((asker, train)) else panic("a wait begins before it ends")
  @waits_at(asker)[index].until = now
}
