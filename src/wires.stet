// The wires between threads, and the simulated clock that they share.
//
// This is the world that the entrances live in, and not an arbiter. It doesn't know the type of a
// message, so it can't look inside one. It gives a thread a turn when its mail or its alarm is due,
// and moves the clock on when no thread is busy. A message takes at least a second, so nothing that
// a thread does can affect another in the same second. That's why a run always has the same result,
// in whatever order its threads go.
import tasks

// `peer` is the receiver when a thread sends this, and the sender when it gets it.
pub data Letter<M> { peer: Size, message: M }

pub type Turn<M> = at(now: Int, mail: List<Letter<M>>) | over

type Delivery<M> { due: Int, to: Size, letter: Letter<M> }

type Station<M> {
  bell: tasks.Notify,
  is_called: Bool = true,  // It has a turn that it hasn't taken yet.
  mail: List<Letter<M>> = [],
  alarm: Int? = none,
}

pub port type Wires<M: Owned> {
  delay: Int,
  stations: List<Station<M>>,
  busy: Size,  // the stations that have been called in this second, and haven't ended their turn
  now: Int = 0,
  in_transit: Deque<Delivery<M>> = Deque(),  // in order, since every message takes the same time
  alarms: Heap<(Int, Size)> = Heap(),
  is_over: Bool = false,
}

// There's a station for each bell, which is rung when it has a turn. All have one at second 0.
pub fn Wires.new<M: Owned>(bells: [tasks.Notify], delay: Int) -> Wires<M> {
  require delay >= 1

  Wires { delay, stations: bells.map(bell => Station<M> { bell }), busy: bells.size }
}

// Returns none if the station has to wait for its bell.
pub fn Wires.begin_turn(edit self, id: Size) -> Turn<M>? {
  if @is_over { return :over }
  edit station = @stations[id]
  if not station.is_called { return none }
  station.is_called = false
  :at(@now, replace(edit station.mail, []))
}

// Sends the letters, and asks for a turn at `alarm`. An earlier turn's alarm isn't canceled.
pub fn Wires.end_turn(edit self, id: Size, take letters: List<Letter<M>>, alarm: Int?) {
  require @busy > 0, alarm is none or (alarm is some(time) and time > @now)

  for letter in take letters {
    Letter { peer, message } = take letter
    @in_transit.push_back(Delivery {
      due: @now + @delay,
      to: peer,
      letter: Letter { peer: id, message },
    })
  }

  if alarm is some(time) and alarm != @stations[id].alarm {
    @stations[id].alarm = alarm
    @alarms.push((time, id), is_sooner)
  }

  @busy -= 1
  if @busy == 0 { @advance() }
}

fn is_sooner(a: (Int, Size), b: (Int, Size)) -> Bool { a < b }

fn Wires.next_time(self) -> Int? {
  mail_time = @in_transit.first()?.due
  (alarm_time, _) = @alarms.peek() else return mail_time
  min(alarm_time, mail_time else alarm_time)
}

fn Wires.advance(edit self) {
  @now = @next_time() else {
    @is_over = true
    for station in @stations { station.bell.wake_all() }
    return
  }

  while @in_transit.first()?.due == @now and @in_transit.pop_front() is some(delivery) {
    @stations[delivery.to].mail.push(delivery.letter)
    @call(delivery.to)
  }

  while @alarms.peek() is some((time, id)) and time == @now {
    @alarms.pop(is_sooner)
    @call(id)
  }
}

fn Wires.call(edit self, id: Size) {
  edit station = @stations[id]
  if station.is_called { return }
  station.is_called = true
  station.bell.wake_all()
  @busy += 1
}
