// What one entrance's thread owns: its Entrance, its trains and its log. In each turn, a box takes
// its mail, moves its trains and answers its rivals.
import ./entrance { Entrance, Id }
import ./keeping
import ./layout { Layout, Seconds, TrainId, covers }
import ./link { Item, Message }
import ./log { Deed, Event, messages_in, movements_in, shows_held, times_inside }
import ./plan { Plan }
import ./sections { Sections }
import ./wires { Letter }

// The end of one of a train's times. `step` is that one's position among them.
data DueRelease { time: Seconds, train: TrainId, step: Size }

// An entrance's trains enter in the order of their ids.
fn is_sooner(a: DueRelease, b: DueRelease) -> Bool { (a.time, a.train) < (b.time, b.train) }

pub type SignalBox {
  id: Id,
  entrance: Entrance,
  rivals: List<Id>,
  trains: List<TrainId>,  // in order of arrival
  entered_count: Size = 0,
  inside: Map<TrainId, Sections> = Map(),  // what each train in the junction still holds
  releases: Heap<DueRelease> = Heap(),     // the next for each train that's inside
  ledger: keeping.Ledger = keeping.Ledger(),
  log: List<Event> = [],
}
  claim every rival: Id { @rivals.has(rival) == @entrance.links.has(rival) }

// How many of these letters, to or from this rival, carry the item.
spec fn copies_in(letters: [Letter<Message>], rival: Id, item: Item) -> Int {
  letters.count(letter => letter.peer == rival and letter.message.carries(item))
}

spec fn SignalBox.needs_next_route(self, layout: Layout) -> Bool {
  @trains.get(@entered_count) is some(train) and every section: Int {
    @entrance.needed.has(section) == layout.crosses(train, section)
  }
}

spec fn is_held_by(inside: Map<TrainId, Sections>, train: TrainId, section: Int) -> Bool {
  inside.get(train) is some(held) and held.has(section)
}

// No train can enter while it's inside.
spec fn SignalBox.has_only_new_trains_left(self) -> Bool {
  every i in @entered_count..@trains.size {
    not @inside.has(@trains[i]) and every j in 0..i { @trains[j] < @trains[i] }
  }
}

// An entrance protects only the sections that it's told of. So it has to have in use just what its
// trains hold, each section for one train, and to need the route of one that waits. And the log has
// to show those trains on those sections, and no others.
pub spec fn SignalBox.protects_its_trains(self, layout: Layout) -> Bool {
  (not @entrance.is_waiting or @needs_next_route(layout))
    and @has_only_new_trains_left()
    and (every section: Int {
      @inside.values().count(held => held.has(section)) == Int(@entrance.in_use.has(section))
    })
    and every train: TrainId {
      times_inside(movements_in(@log), train) == Int(@inside.has(train)) and every section: Int {
        shows_held(movements_in(@log), layout, train, section)
          == is_held_by(@inside, train, section)
      }
    }
}

// No section is ever held by two trains from one entrance.
pub proof fn followers_never_meet(
  box: SignalBox,
  layout: Layout,
  a: TrainId,
  b: TrainId,
  section: Int,
) {
  require box.protects_its_trains(layout), a != b
  claim not (shows_held(movements_in(box.log), layout, a, section)
    and shows_held(movements_in(box.log), layout, b, section))

  prove box.inside.values().count(held => held.has(section))
    >= Int(is_held_by(box.inside, a, section)) + Int(is_held_by(box.inside, b, section))
}

pub spec fn SignalBox.is_set_up_for(self, id: Id, layout: Layout) -> Bool {
  @id == id
    and covers(layout.plan.reaches, layout.routes)
    and @entrance.is_new(id, layout.plan.reaches, layout.plan.reversals)
    and layout.are_trains_of(@trains, id)
    and @entered_count == 0
}

pub fn SignalBox.new(id: Id, plan: Plan, trains: [TrainId]) -> SignalBox {
  entrance = Entrance(id, plan)
  SignalBox { id, rivals: entrance.links.keys(), entrance, trains }
}

// Does all that's due in this second, and returns the letters to send: at most one to each rival.
pub fn SignalBox.take_turn(
  edit self,
  layout: Layout,
  now: Seconds,
  mail: [Letter<Message>],
) -> List<Letter<Message>> {
  proved require @protects_its_trains(layout)
  claim @protects_its_trains(layout)

  // Every rival is answered in full.
  claim @entrance.owes_nothing()

  // All that was here or came in the mail is now either here or in one letter, and nothing else is.
  claim every rival: Id {
    every item: Item {
      Int(@entrance.has(rival, item)) + copies_in(result, rival, item)
        == Int((old @entrance).has(rival, item) or copies_in(mail, rival, item) > 0)
    }
  }

  // The report counts messages from the log.
  claim messages_in(@log) == messages_in(old @log) + result.size

  receive_all(edit @entrance, mail)
  @move_trains(layout, now)
  if @entrance.gather() is some(marking) { @note(now, :marked(marking)) }

  // The proof of the count is quicker with this.
  prove messages_in(@log) == messages_in(old @log)
  @answer_rivals(now)
}

fn receive_all(edit entrance: Entrance, mail: [Letter<Message>]) {
  claim entrance.has_same_rivals(old entrance)
  claim every rival: Id {
    every item: Item {
      entrance.has(rival, item)
        == ((old entrance).has(rival, item) or copies_in(mail, rival, item) > 0)
    }
  }

  for letter in mail { entrance.receive(letter.peer, letter.message) }
}

fn SignalBox.answer_rivals(edit self, now: Seconds) -> List<Letter<Message>> {
  proved require @entrance.is_ready_to_send()
  claim @entrance.owes_nothing()
  claim messages_in(@log) == messages_in(old @log) + result.size
  claim identical(movements_in(@log), movements_in(old @log))
  claim @entrance.has_same_trains(old @entrance)

  // The letters carry exactly what was due.
  claim every rival: Id {
    every item: Item {
      copies_in(result, rival, item) == Int((old @entrance).owes(rival, item))
        and @entrance.has(rival, item) == (old @entrance).retains(rival, item)
    }
  }

  var letters = List<Letter<Message>>()
  for index in 0..@rivals.size {
    invariant messages_in(@log) == messages_in(old @log) + letters.size
    invariant identical(movements_in(@log), movements_in(old @log))
    invariant every rival: Id {
      every item: Item {
        if @rivals[..index].has(rival) {
          not @entrance.owes(rival, item)
            and copies_in(letters, rival, item) == Int((old @entrance).owes(rival, item))
            and @entrance.has(rival, item) == (old @entrance).retains(rival, item)
        } else {
          @entrance.owes(rival, item) == (old @entrance).owes(rival, item)
            and copies_in(letters, rival, item) == 0
            and @entrance.has(rival, item) == (old @entrance).has(rival, item)
        }
      }
    }

    rival = @rivals[index]
    if @entrance.next_message(rival) is some(message) {
      @note(now, :sent(rival, message))
      letters.push(Letter { peer: rival, message })
    }

    @note_kept_tokens(now, rival)
  }

  letters
}

// When it next needs a turn, if no mail comes first.
pub fn SignalBox.alarm(self, layout: Layout) -> Seconds? {
  release_time = @releases.peek()?.time
  train = @train_for_signal(layout) else return release_time
  arrives = layout.trains[train].arrives
  min(arrives, release_time else arrives)
}

// Returns the log of a run that has ended.
pub fn SignalBox.close(take self) -> List<Event> {
  if @next_train() is not none or not @inside.is_empty() {
    panic("a run ends only when every train has cleared")
  }

  take @log
}

// The earliest train that hasn't entered, which may not have arrived yet.
fn SignalBox.next_train(self) -> TrainId? { @trains.get(@entered_count) }

// The next train, if nothing but its own arrival can keep it from coming to the signal.
fn SignalBox.train_for_signal(self, layout: Layout) -> TrainId? {
  train = try @next_train()
  if @entrance.is_waiting or @entrance.in_use.has_any(layout.route_of(train).sections) {
    return none
  }

  ahead = @trains.get(@entered_count - 1) else return train
  held = @inside.get(ahead) else return train
  if held.has(layout.route_of(ahead).path[0]) { none } else { train }
}

fn SignalBox.move_trains(edit self, layout: Layout, now: Seconds) {
  proved require @protects_its_trains(layout)
  claim @protects_its_trains(layout)
  claim messages_in(@log) == messages_in(old @log)
  claim identical(@entrance.links, old @entrance.links)

  while @releases.peek()?.time == now { @release_next(layout) }

  if @train_for_signal(layout) is some(train) and layout.trains[train].arrives <= now {
    @entrance.start(layout.route_of(train).sections)
    @note(now, :reached_signal(train))
  }

  @try_to_enter(layout, now)
}

fn SignalBox.try_to_enter(edit self, layout: Layout, now: Seconds) {
  proved require @protects_its_trains(layout)
  claim @protects_its_trains(layout)
  claim messages_in(@log) == messages_in(old @log)
  claim identical(@entrance.links, old @entrance.links)

  if not @entrance.try_to_enter() { return }
  train = @trains[@entered_count]
  @entered_count += 1
  @inside[train] = layout.route_of(train).sections
  @releases.push(
    DueRelease { time: now + layout.trains[train].times[0], train, step: 0 },
    is_sooner,
  )
  @note(now, :entered(train))
}

fn SignalBox.release_next(edit self, layout: Layout) {
  proved require @protects_its_trains(layout)
  claim @protects_its_trains(layout)
  claim messages_in(@log) == messages_in(old @log)
  claim identical(@entrance.links, old @entrance.links)

  DueRelease { time, train, step } = @releases.pop(is_sooner) else panic("a release is due")
  if layout.trains[train].times.get(step + 1) is some(next_time) {
    section = layout.route_of(train).path[step]
    if not @inside[train].remove(section) { panic("a path has each section of its route once") }
    @entrance.release(sections.of([section]))
    @note(time, :released(train, section))
    @releases.push(DueRelease { time: time + next_time, train, step: step + 1 }, is_sooner)
  } else {
    @entrance.release(@inside.swap_remove(train) else panic("a train clears only once"))
    @note(time, :cleared(train))
  }
}

// Logs any change in what we're keeping from this rival, once all that's due to it has been sent.
fn SignalBox.note_kept_tokens(edit self, now: Seconds, rival: Id) {
  claim messages_in(@log) == messages_in(old @log)
  claim identical(movements_in(@log), movements_in(old @log))

  changes = @ledger.update(rival, @entrance, @inside, @next_train()) else return
  for kept in changes.ended {
    invariant messages_in(@log) == messages_in(old @log)
    invariant identical(movements_in(@log), movements_in(old @log))

    @note(now, :stops_keeping(rival, kept.train))
  }

  for kept in changes.begun {
    invariant messages_in(@log) == messages_in(old @log)
    invariant identical(movements_in(@log), movements_in(old @log))

    @note(now, :keeps(rival, kept))
  }
}

fn SignalBox.note(edit self, time: Seconds, take deed: Deed) {
  claim every train: TrainId {
    times_inside(movements_in(@log), train)
      == times_inside(movements_in(old @log), train)
        + Int(old deed == :entered(train))
        - Int(old deed == :cleared(train))
  }

  @log.push(Event { time, entrance: @id, deed })
}
