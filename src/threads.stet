// Runs a layout's trains, with a thread for each entrance.
import cores
import tasks
import ./entrance { Id }
import ./layout { Layout, TrainId }
import ./link { Message }
import ./log { Event }
import ./signal_box { SignalBox }
import ./wires

// This is as many as the runtime can start.
pub const most_threads = 256
pub type ThreadCount = Int where 1 <= it <= most_threads

locked port Wires = wires.Wires<Message>
locked port Threads = cores.Crew<List<Id>>
locked port Logs = LogShelf { hand_in, collect }

type LogShelf { logs: List<List<Event>> }

fn LogShelf.hand_in(edit self, id: Id, take log: List<Event>) { @logs[id] = log }

fn LogShelf.collect(edit self) -> List<Event> {
  var events = List<Event>()
  for edit log in @logs { events.append(replace(edit log, [])) }
  events.sort_by_int(event => event.time)
  events
}

// Returns all that happened, in order of time and then of entrance. If there are more entrances
// than threads, each thread runs several as tasks.
pub fn run(layout: Layout, max_threads: ThreadCount) -> List<Event> {
  entrance_count = layout.entrances.size
  thread_count = min(entrance_count, max_threads)
  trains = layout.trains_by_entrance()
  bells = List.filled_by(entrance_count, _ => tasks.Notify.new())

  with Wires = wires.Wires<Message>.new(bells, layout.delay),
      Logs = LogShelf { logs: List.filled(entrance_count, []) },
      Threads = cores.Crew<List<Id>>.new() {
    cores.with_threads(
      Threads,
      () => work_all(start_others(entrance_count, thread_count), layout, trains, bells),
      ids => work_all(ids, layout, trains, bells),
    )

    Logs.collect()
  }
}

// Deals the entrances out to the threads, and returns those that this one has to run: its own
// share, and the share of any thread that the system won't start.
fn start_others(entrance_count: Size, thread_count: Size) -> List<Id> {
  var shares = List<List<Id>>.filled(thread_count, [])
  for id in 0..entrance_count { shares[id % thread_count].push(id) }
  var ours = List<Id>()
  for thread, share in shares {
    if thread == 0 or not Threads.start(share) { ours.extend(share) }
  }

  ours
}

fn work_all(ids: [Id], layout: Layout, trains: [List<TrainId>], bells: [tasks.Notify]) {
  proved require every id in 0..trains.size { layout.are_trains_of(trains[id], id) }
  claim before work(box, id, _, _) { box.is_set_up_for(id, layout) }

  tasks.each_index(ids.size, index => {
    id = ids[index]
    work(SignalBox(id, layout.plan, trains[id]), id, layout, bells[id])
  })
}

fn work(take box: SignalBox, id: Id, layout: Layout, bell: tasks.Notify) {
  proved require box.protects_its_trains(layout)

  // The box gets the mail that the wires last gave this station, and the wires get all its letters.
  claim before SignalBox.take_turn(_, _, now, mail) {
    last wait_for_turn(id, _) returned :at(time, given) and time == now and identical(given, mail)
  }

  claim before Wires.end_turn(station, letters, _) {
    station == id and last SignalBox.take_turn returned written and identical(written, letters)
  }

  // No turn is skipped or repeated.
  claim if succeeds {
    SignalBox.take_turn.calls.size == wait_for_turn.calls.size - 1
      and Wires.end_turn.calls.size == SignalBox.take_turn.calls.size
      and last wait_for_turn returned :over
  }

  loop {
    :at(now, mail) = wait_for_turn(id, bell) else break
    letters = box.take_turn(layout, now, mail)
    Wires.end_turn(id, letters, box.alarm(layout))
  }

  Logs.hand_in(id, box.close())
}

fn wait_for_turn(id: Id, bell: tasks.Notify) -> wires.Turn<Message> {
  :ok(turn) = bell.wait_for_item(() => Wires.begin_turn(id)) else panic("nothing cancels a run")
  turn
}
