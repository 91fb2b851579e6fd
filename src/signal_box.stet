// What one entrance's thread owns: its Entrance, its trains and its log.
import ./entrance { Entrance, Id, Marking }
import ./layout { Layout, Seconds, TrainId }
import ./link { Item, Message }
import ./plan { Plan }
import ./sections { SectionList }
import ./wires { Letter }

pub data Event { time: Seconds, entrance: Id, deed: Deed }

pub type Deed =
  | reached_signal(TrainId)
  | entered(TrainId)
  | cleared(TrainId)
  | marked(Marking)
  | sent(rival: Id, message: Message)
  | keeps(rival: Id, Hold?)  // It stands until the next of these for that rival.

// Tokens that a rival has asked for, and that are kept for one of our trains. If that isn't using
// them yet, we have precedence.
pub data Hold { sections: SectionList, train: TrainId, is_in_use: Bool }

pub type SignalBox {
  id: Id,
  entrance: Entrance,
  rivals: List<Id>,
  trains: List<TrainId>,  // in order of arrival
  cleared_count: Size = 0,
  clears_at: Seconds = 0,        // while a train is running
  holds: Map<Id, Hold> = Map(),  // by rival, as they were last logged
  log: List<Event> = [],
}
  claim every rival: Id { @rivals.has(rival) == @entrance.links.has(rival) }

// How many of these letters, to or from this rival, carry the item.
spec fn copies_in(letters: [Letter<Message>], rival: Id, item: Item) -> Int {
  letters.count(letter => letter.peer == rival and letter.message.carries(item))
}

spec fn messages_in(log: [Event]) -> Int { log.count(event => event.deed is :sent(_, _)) }

spec fn movements_in(log: [Event]) -> [Event] {
  log.filter(event => event.deed is :entered(_) | :cleared(_))
}

// How many more times the train has entered than it has cleared.
spec fn times_inside(movements: [Event], train: TrainId) -> Int {
  movements.count(event => event.deed is :entered(each) and each == train)
    - movements.count(event => event.deed is :cleared(each) and each == train)
}

spec fn SignalBox.has_route_of_its_train(self, layout: Layout) -> Bool {
  @trains.get(@cleared_count) is some(train) and every section: Int {
    (if @entrance.is_waiting { @entrance.needed } else { @entrance.in_use }).has(section)
      == layout.crosses(train, section)
  }
}

// An entrance protects only the sections that it's told of, and only while it's running. So it has
// to have its train's route, and the log may have no other train in the junction.
pub spec fn SignalBox.protects_its_train(self, layout: Layout) -> Bool {
  (not (@entrance.is_waiting or @is_running()) or @has_route_of_its_train(layout))
    and every train: TrainId {
      times_inside(movements_in(@log), train)
        == Int(@is_running() and @trains.get(@cleared_count) == train)
    }
}

pub spec fn SignalBox.is_set_up_for(self, id: Id, layout: Layout, plan: Plan) -> Bool {
  @id == id
    and layout.is_covered_by(plan.reaches)
    and @entrance.is_new(id, plan.reaches)
    and layout.are_trains_of(@trains, id)
    and @cleared_count == 0
}

pub fn SignalBox.new(id: Id, plan: Plan, trains: [TrainId]) -> SignalBox {
  entrance = Entrance(id, plan)
  SignalBox { id, rivals: entrance.links.keys(), entrance, trains }
}

// Does all that's due in this second, and returns the letters to send: at most one to each rival.
pub fn SignalBox.take_turn(
  edit self,
  layout: Layout,
  now: Seconds,
  mail: [Letter<Message>],
) -> List<Letter<Message>> {
  proved require @protects_its_train(layout)
  claim @protects_its_train(layout)

  // Every rival is answered in full.
  claim @entrance.owes_nothing()

  // All that was here or came in the mail is now either here or in one letter, and nothing else is.
  claim every rival: Id {
    every item: Item {
      Int(@entrance.holds(rival, item)) + copies_in(result, rival, item)
        == Int((old @entrance).holds(rival, item) or copies_in(mail, rival, item) > 0)
    }
  }

  // The report counts messages from the log.
  claim messages_in(@log) == messages_in(old @log) + result.size

  receive_all(edit @entrance, mail)
  @move_trains(layout, now)
  if @entrance.gather() is some(marking) { @note(now, :marked(marking)) }
  @answer_rivals(now)
}

fn receive_all(edit entrance: Entrance, mail: [Letter<Message>]) {
  claim entrance.has_same_rivals(old entrance)
  claim every rival: Id {
    every item: Item {
      entrance.holds(rival, item)
        == ((old entrance).holds(rival, item) or copies_in(mail, rival, item) > 0)
    }
  }

  for letter in mail { entrance.receive(letter.peer, letter.message) }
}

fn SignalBox.answer_rivals(edit self, now: Seconds) -> List<Letter<Message>> {
  proved require @entrance.is_ready_to_send()
  claim @entrance.owes_nothing()
  claim messages_in(@log) == messages_in(old @log) + result.size
  claim identical(movements_in(@log), movements_in(old @log))
  claim @entrance.has_same_trains(old @entrance)

  // The letters carry exactly what was due.
  claim every rival: Id {
    every item: Item {
      copies_in(result, rival, item) == Int((old @entrance).owes(rival, item))
        and @entrance.holds(rival, item) == (old @entrance).keeps(rival, item)
    }
  }

  var letters = List<Letter<Message>>()
  for index in 0..@rivals.size {
    invariant messages_in(@log) == messages_in(old @log) + letters.size
    invariant identical(movements_in(@log), movements_in(old @log))
    invariant every rival: Id {
      every item: Item {
        if @rivals[..index].has(rival) {
          not @entrance.owes(rival, item)
            and copies_in(letters, rival, item) == Int((old @entrance).owes(rival, item))
            and @entrance.holds(rival, item) == (old @entrance).keeps(rival, item)
        } else {
          @entrance.owes(rival, item) == (old @entrance).owes(rival, item)
            and copies_in(letters, rival, item) == 0
            and @entrance.holds(rival, item) == (old @entrance).holds(rival, item)
        }
      }
    }

    rival = @rivals[index]
    if @entrance.next_message(rival) is some(message) {
      @note(now, :sent(rival, message))
      letters.push(Letter { peer: rival, message })
    }

    @note_hold(now, rival)
  }

  letters
}

// When it next needs a turn, if no mail comes first.
pub fn SignalBox.alarm(self, layout: Layout) -> Seconds? {
  if @entrance.is_waiting { return none }
  if @is_running() { @clears_at } else { layout.trains[try @first_train()].arrives }
}

fn SignalBox.is_running(self) -> Bool { not @entrance.in_use.is_empty() }

// Returns the log of a run that has ended.
pub fn SignalBox.close(take self) -> List<Event> {
  if @first_train() is not none { panic("a run ends only when every train has cleared") }
  take @log
}

// The earliest train that hasn't cleared, which may not have arrived yet.
fn SignalBox.first_train(self) -> TrainId? { @trains.get(@cleared_count) }

fn SignalBox.move_trains(edit self, layout: Layout, now: Seconds) {
  proved require @protects_its_train(layout)
  claim @protects_its_train(layout)
  claim messages_in(@log) == messages_in(old @log)
  claim identical(@entrance.links, old @entrance.links)

  if @is_running() and @clears_at == now {
    @entrance.release(layout.route_of(@trains[@cleared_count]).path)
    @note(now, :cleared(@trains[@cleared_count]))
    @cleared_count += 1
  }

  // The proof deals with the train that leaves before the one that arrives.
  prove @protects_its_train(layout)
  train = @first_train() else return
  if not @entrance.is_waiting and not @is_running() and layout.trains[train].arrives <= now {
    @entrance.start(layout.route_of(train).sections)
    @note(now, :reached_signal(train))
  }

  if @entrance.try_to_enter() {
    @clears_at = now + layout.trains[train].run_time()
    @note(now, :entered(train))
  }
}

// Logs any change in what we're keeping from this rival, once all that's due to it has been sent.
fn SignalBox.note_hold(edit self, now: Seconds, rival: Id) {
  claim messages_in(@log) == messages_in(old @log)
  claim identical(movements_in(@log), movements_in(old @log))

  link = @entrance.links[rival]
  if not link.has_requests() {
    if @holds.swap_remove(rival) is not none { @note(now, :keeps(rival, none)) }
    return
  }

  hold = Hold {
    sections: link.requested().list(),
    train: @trains[@cleared_count],
    is_in_use: @is_running(),
  }

  if @holds.get(rival) == hold { return }
  @holds[rival] = hold
  @note(now, :keeps(rival, hold))
}

fn SignalBox.note(edit self, time: Seconds, take deed: Deed) {
  claim every train: TrainId {
    times_inside(movements_in(@log), train)
      == times_inside(movements_in(old @log), train)
        + Int(old deed == :entered(train))
        - Int(old deed == :cleared(train))
  }

  @log.push(Event { time, entrance: @id, deed })
}
