import random
import ./plan { Reversals }
import ./samples { draw_reversals }

type Count = Int where 1 <= it <= 5

fn some_of(edit rng: random.Rng, numbers: [Size]) -> Sections {
  sections.of(rng.sample(numbers, 1 + rng.below(numbers.size)))
}

// A train that's in the junction.
data Runner { entrance: Id, held: List<Size> }

// Makes one call, chosen at random. Messages may overtake each other. Returns true if a train has
// cleared.
fn Network.act_at_random(
  edit self,
  edit rng: random.Rng,
  edit trains_left: [Int],
  edit runners: List<Runner>,
) -> Bool {
  id = rng.below(@entrances.size)
  match rng.below(8) {
    0 => if not @entrances[id].is_waiting and trains_left[id] > 0 {
      route = some_of(edit rng, @reaches[id].list())
      if @entrances[id].in_use.has_any(route) { return false }
      trains_left[id] -= 1
      @start(id, route)
    }
    1 => if not runners.is_empty() {
      var runner = runners.swap_remove(rng.below(runners.size))
      released = runner.held.split_off(rng.below(runner.held.size))
      @release(runner.entrance, sections.of(released))
      if runner.held.is_empty() { return true }
      runners.push(runner)
    }
    2 => {
      held = @entrances[id].needed.list()
      if @try_to_enter(id) { runners.push(Runner { entrance: id, held }) }
    }
    3 => @gather(id)
    4 | 5 => if rng.choice(@entrances[id].links.keys()) is some(rival) { @send(id, rival) }
    else => if not @envelopes.is_empty() { @deliver(rng.below(@envelopes.size)) }
  }

  false
}

test "in any order of calls, trains never meet and all get through" (
  seed: u32,
  entrance_count: Count,
  section_count: Count,
) {
  var rng = random.new(seed)
  all = List<Size>.filled_by(section_count, section => section)
  reaches = List.filled_by(entrance_count, _ => some_of(edit rng, all))
  reversals: Reversals = if each(false, true) { draw_reversals(edit rng, reaches) } else { Set() }
  var network = Network(Plan(reaches, reversals))
  var trains_left = List.filled(entrance_count, 4), runners = List<Runner>(), cleared = 0
  for _ in 0..100_000 {
    if network.act_at_random(edit rng, edit trains_left, edit runners) { cleared += 1 }
    expect all.all(section => runners.count(runner => runner.held.has(section)) <= 1)
    if cleared == 4 * entrance_count { break }
  }

  expect cleared == 4 * entrance_count
}

// Tries on a copy whether the junction is at rest, since a test can't call a spec function.
fn Network.does_nothing(self) -> Bool {
  var trial = copy self
  for id, entrance in @entrances {
    if not entrance.in_use.is_empty() or trial.try_to_enter(id) { return false }
    for rival, _ in entrance.links { trial.send(id, rival) }
  }

  trial.envelopes.is_empty()
}

// `never_locks_up` would say nothing if a junction never came to rest.
test "a junction isn't at rest from a train's arrival until it has cleared" {
  route = sections.of([0])
  var network = Network(Plan([route, route]))
  expect network.does_nothing()
  network.start(1, route)
  for (from, to) in [(1, 0), (0, 1)] {
    expect not network.does_nothing()
    network.send(from, to)
    expect not network.does_nothing()
    network.deliver(0)
  }

  expect not network.does_nothing()
  expect network.try_to_enter(1) and not network.does_nothing()
  network.release(1, route)
  expect network.does_nothing()
}

test "a train with all its tokens enters, unless a rival who's ahead has asked for one of them" {
  var network = Network(Plan([sections.of([0, 1]), sections.of([0, 1])]))
  network.start(1, sections.of([0]))
  network.gather(1)
  network.send(1, 0)
  has_arrived = each(false, true)
  if has_arrived { network.deliver(0) }

  section = each(0, 1)
  network.start(0, sections.of([section]))
  expect network.try_to_enter(0) == not (has_arrived and section == 0)
}
