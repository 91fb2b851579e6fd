// The wires between threads, and the simulated clock that they share.
//
// This is the world that the entrances live in, and not an arbiter. It doesn't know the type of a
// message, so it can't look inside one. It gives a thread a turn when its mail or its alarm is due,
// and moves the clock on when no thread is busy. A message takes at least a second, so nothing that
// a thread does can affect another in the same second. That's why a run always has the same result,
// in whatever order its threads go.
import tasks

// `peer` is the receiver when a thread sends this, and the sender when it gets it.
pub data Letter<M> { peer: Size, message: M }

pub type Turn<M> = at(now: Int, mail: List<Letter<M>>) | over

type Delivery<M> { due: Int, to: Size, letter: Letter<M> }

// A station that's called has a turn that it hasn't begun yet.
type Status = asleep | called | working

type Station<M> {
  bell: tasks.Notify,
  status: Status = :called,
  mail: List<Letter<M>> = [],
  alarm: Int? = none,
}

pub port type Wires<M: Owned> {
  delay: Int,
  stations: List<Station<M>>,
  busy: Size,  // the stations that have been called in this second, and haven't ended their turn
  now: Int = 0,
  in_transit: Deque<Delivery<M>> = Deque(),  // in order, since every message takes the same time
  alarms: Heap<(Int, Size)> = Heap(),
  is_over: Bool = false,
}
  claim @delay >= 1
  claim every method { @delay == old @delay }
  claim @busy == @stations.count(station => station.status != :asleep)

  // Mail is never left for a station that hasn't been called to fetch it.
  claim every station in @stations { station.status == :called or station.mail.size == 0 }

  // The clock never passes a letter or an alarm.
  claim is_due_in_order(@in_transit.items(), @now, @now + @delay)
  claim is_heap(@alarms.items(), is_sooner) and every alarm in @alarms.items() { alarm.0 >= @now }

  // A run doesn't end with a letter unread.
  claim if @is_over { @busy == 0 and @in_transit.size == 0 }

spec fn is_due_in_order<M: Owned>(deliveries: [Delivery<M>], earliest: Int, latest: Int) -> Bool {
  (every delivery in deliveries { earliest <= delivery.due <= latest })
    and every i in 0..deliveries.size {
      every j in i..deliveries.size { deliveries[i].due <= deliveries[j].due }
    }
}

// The letters that have been sent to a station and that it hasn't had yet, oldest first. Each is
// given as the second in which it arrives, its sender and its message.
spec fn Wires.unread(self, id: Size) -> [(Int, Size, M)] {
  require id < @stations.size

  stamped(@stations[id].mail, @now) + bound_for(@in_transit.items(), id)
}

spec fn stamped<M: Owned>(mail: [Letter<M>], now: Int) -> [(Int, Size, M)] {
  mail.map(letter => (now, letter.peer, letter.message))
}

spec fn bound_for<M: Owned>(deliveries: [Delivery<M>], id: Size) -> [(Int, Size, M)] {
  deliveries
    .filter(each => each.to == id)
    .map(each => (each.due, each.letter.peer, each.letter.message))
}

spec fn posted<M: Owned>(letters: [Letter<M>], from: Size, to: Size, due: Int) -> [(Int, Size, M)] {
  letters.filter(letter => letter.peer == to).map(letter => (due, from, letter.message))
}

// There's a station for each bell, which is rung when it has a turn. All have one at second 0.
pub fn Wires.new<M: Owned>(bells: [tasks.Notify], delay: Int) -> Wires<M> {
  require delay >= 1
  claim result.delay == delay

  Wires { delay, stations: bells.map(bell => Station<M> { bell }), busy: bells.size }
}

// Returns none if the station has to wait for its bell.
pub fn Wires.begin_turn(edit self, id: Size) -> Turn<M>? {
  // A station gets its oldest unread letters, in their own second, and no other letter is touched.
  claim every other in 0..@stations.size {
    if other == id and result is some(:at(now, mail)) {
      identical((old self).unread(other), stamped(mail, now) + @unread(other))
    } else {
      identical((old self).unread(other), @unread(other))
    }
  }

  claim if result is some(:over) {
    every other in 0..@stations.size { @unread(other).size == 0 }
  }

  if @is_over { return :over }
  edit station = @stations[id]
  if station.status != :called { return none }
  station.status = :working
  :at(@now, replace(edit station.mail, []))
}

// Sends the letters, and asks for a turn at `alarm`. An earlier turn's alarm isn't canceled.
pub fn Wires.end_turn(edit self, id: Size, take letters: List<Letter<M>>, alarm: Int?) {
  require @stations[id].status == :working, alarm is none or (alarm is some(time) and time > @now)

  // Each letter joins its receiver's unread ones, to arrive after the delay, and none is lost.
  claim every to in 0..@stations.size {
    identical(@unread(to), (old self).unread(to) + posted(old letters, id, to, old @now + @delay))
  }

  // The wires never stall.
  claim @busy > 0 or @is_over

  @post(id, letters)
  if alarm is some(time) and alarm != @stations[id].alarm {
    @stations[id].alarm = alarm
    @alarms.push((time, id), is_sooner)
  }

  @stations[id].status = :asleep
  @busy -= 1
  if @busy == 0 { @advance() }
}

fn Wires.post(edit self, id: Size, take letters: List<Letter<M>>) {
  proved require not @is_over
  claim every to in 0..@stations.size {
    identical(@unread(to), (old self).unread(to) + posted(old letters, id, to, @now + @delay))
  }

  for index, letter in take letters {
    invariant is_due_in_order(@in_transit.items(), @now, @now + @delay)
    invariant every to in 0..@stations.size {
      identical(
        bound_for(@in_transit.items(), to),
        bound_for((old @in_transit).items(), to)
          + posted((old letters)[..index], id, to, @now + @delay),
      )
    }

    Letter { peer, message } = take letter
    @in_transit.push_back(Delivery {
      due: @now + @delay,
      to: peer,
      letter: Letter { peer: id, message },
    })
  }
}

fn is_sooner(a: (Int, Size), b: (Int, Size)) -> Bool { a < b }

fn Wires.next_time(self) -> Int? {
  claim (result is none) == (@in_transit.size == 0 and @alarms.size == 0)
  claim if result is some(time) {
    time >= @now
      and (@in_transit.first()?.due == time or @alarms.peek()?.0 == time)
      and (every delivery in @in_transit.items() { time <= delivery.due })
      and every alarm in @alarms.items() { time <= alarm.0 }
  }

  mail_time = @in_transit.first()?.due
  (alarm_time, _) = @alarms.peek() else return mail_time
  min(alarm_time, mail_time else alarm_time)
}

fn Wires.advance(edit self) {
  proved require @busy == 0, not @is_over
  claim @has_same_letters(old self)
  claim @busy > 0 or @is_over

  @now = @next_time() else {
    @is_over = true
    for station in @stations { station.bell.wake_all() }
    return
  }

  while @in_transit.first()?.due == @now {
    invariant @busy > 0 or @in_transit.first()?.due == @now or @alarms.peek()?.0 == @now

    @deliver_first()
  }

  while @alarms.peek() is some((time, id)) and time == @now {
    invariant @busy > 0 or @alarms.peek()?.0 == @now

    @alarms.pop(is_sooner)
    @stations[id].call(edit @busy)
  }
}

spec fn Wires.has_same_letters(self, before: Wires<M>) -> Bool {
  @stations.size == before.stations.size
    and every id in 0..@stations.size { identical(@unread(id), before.unread(id)) }
}

fn Wires.deliver_first(edit self) {
  proved require @in_transit.first()?.due == @now
  claim @has_same_letters(old self)
  claim @busy > 0

  delivery = @in_transit.pop_front() else panic("a letter is due")
  @stations[delivery.to].mail.push(delivery.letter)
  @stations[delivery.to].call(edit @busy)
}

fn Station.call(edit self, edit busy: Size) {
  if @status == :asleep {
    @bell.wake_all()
    busy += 1
  }

  @status = :called
}
