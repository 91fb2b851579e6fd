// How often a train at its signal can be passed, and how long it can stand there.
import ./layout { Layout, Seconds, TrainId }
import ./log { Event }
import ./parser { parse }
import ./samples { busy_layout, flooded_layout, station_layout }
import ./threads

// A train's time at its signal.
data Stop { from: Seconds = 0, until: Seconds = 0 }

fn stops_in(junction: Layout, events: [Event]) -> List<Stop> {
  var stops = List.filled(junction.trains.size, Stop {})
  for event in events {
    if event.deed is :reached_signal(train) { stops[train].from = event.time }
    if event.deed is :entered(train) { stops[train].until = event.time }
  }

  stops
}

// The trains that took a part of this one's route while it waited, once its requests had had time
// to arrive.
fn passers(junction: Layout, stops: [Stop], train: TrainId) -> List<TrainId> {
  var passed_by = List<TrainId>()
  for other, stop in stops {
    if stops[train].from + junction.delay <= stop.until < stops[train].until
        and junction.route_of(other).sections.has_any(junction.route_of(train).sections) {
      passed_by.push(other)
    }
  }

  passed_by
}

// Each entrance that's ahead of a waiting train spends its precedence once, and is then behind it.
// It may first wait for a rival that already had all its precedence tokens, and then for its own
// sections. Each of those takes a run at most, and the two take seven messages between them.
fn wait_limit(junction: Layout) -> Seconds {
  longest_run = junction.trains.map(train => train.run_time()).max() else 0
  junction.entrances.size * (2 * longest_run + 7 * junction.delay)
}

fn expect_fair(junction: Layout) {
  events = threads.run(junction, 1)
  stops = stops_in(junction, events)
  spendings = events.filter(event => event.deed is :marked(:spent))
  limit = wait_limit(junction)
  for train, stop in stops {
    expect stop.until - stop.from <= limit

    // A rival that has heard the request, and has then spent its precedence, doesn't pass again.
    for passer in passers(junction, stops, train) {
      expect not spendings.any(spending => {
        spending.entrance == junction.route_of(passer).entrance
          and stop.from + junction.delay <= spending.time < stops[passer].until
      })
    }
  }
}

test "on a busy junction, waits and passes keep to their limits" (seed: u32) {
  expect_fair(each(busy_layout(seed), station_layout(seed)))
}

test "so they do in floods that outlast the longest wait that's allowed" (seed: u32) {
  flood_time = 500
  junction = flooded_layout(seed, flood_time)
  expect junction.trains.all(train => train.arrives + wait_limit(junction) < flood_time)
  expect_fair(junction)
}

test "an entrance with only one rival passes each of its trains once at most" (seed: u32) {
  junction = flooded_layout(seed, 100)
  stops = stops_in(junction, threads.run(junction, 1))
  reaches = junction.plan.reaches
  for entrance, reach in reaches {
    rival_count = reaches.count(other => other.has_any(reach)) - 1
    if rival_count != 1 { continue }
    for train in 0..stops.size {
      passed_by = passers(junction, stops, train)
      expect passed_by.count(passer => junction.route_of(passer).entrance == entrance) <= 1
    }
  }
}

// X shares no section with L. But C waits for L, so e2 keeps its precedence over e3, which keeps
// its own over e1. Until L clears, e1 can't finish gathering, and so stays ahead of X.
fn chain_layout(long_run: Seconds, flood: Int) -> Layout {
  var file = """
    sections S0 S1 S2 S4 S6 S7
    route r1 from e1 over S2 S7
    route r3 from e4 over S0 S2 S4 S6
    route r4 from e0 over S1
    route r6 from e1 over S0 S4 S7
    route r8 from e3 over S2
    route r9 from e2 over S1
    route r10 from e3 over S0 S1 S4
    route r11 from e4 over S7
    route r12 from e1 over S0 S6
    route r13 from e3 over S4
    train L on r4 at 2 for {long_run}
    train A on r13 at 2 for 5
    train B on r11 at 0 for 5
    train C on r9 at 3 for 5
    train D on r6 at 8 for 5
    train X on r3 at 8 for 5
    """

  for train in 0..flood { file.add("\ntrain F{train} on r12 at 11 for 5") }
  parse(file)
}

// How long X waits, and how many trains pass it.
fn wait_behind_chain(long_run: Seconds, flood: Int) -> (Seconds, Int) {
  junction = chain_layout(long_run, flood)
  stops = stops_in(junction, threads.run(junction, 1))
  x = junction.trains.find_where(train => train.name == "X") else panic("the layout has X")
  (stops[x].until - stops[x].from, passers(junction, stops, x).size)
}

// The wait follows L's run, and a longer flood adds nothing to it. D is one of those that pass.
test wait_behind_chain {
  2000, 0    => (9, 1)
  2000, 1000 => (2001, 399)
  2000, 3000 => (2001, 399)
  4000, 1000 => (4001, 799)
}

test "a train that's held up through a chain is still within the limits" {
  expect_fair(chain_layout(100, 300))
}
