import random

type Count = Int where 1 <= it <= 5

fn some_of(edit rng: random.Rng, numbers: [Size]) -> Sections {
  sections.of(rng.sample(numbers, 1 + rng.below(numbers.size)))
}

// Makes one call, chosen at random. Messages may overtake each other. Returns true if a train has
// cleared.
fn Network.act_at_random(edit self, edit rng: random.Rng, edit trains_left: [Int]) -> Bool {
  id = rng.below(@entrances.size)
  match rng.below(8) {
    0 => if @entrances[id].phase == :idle and trains_left[id] > 0 {
      trains_left[id] -= 1
      route = some_of(edit rng, @reaches[id].list())
      @start(id, route)
    }
    1 => if @entrances[id].phase == :running {
      @clear(id)
      return true
    }
    2 => _ = @try_to_enter(id)
    3 => @gather(id)
    4 | 5 => if rng.choice(@entrances[id].links.keys()) is some(rival) { @send(id, rival) }
    else => if not @letters.is_empty() { @deliver(rng.below(@letters.size)) }
  }

  false
}

test "in any order of calls, trains never meet and all get through" (
  seed: u32,
  entrance_count: Count,
  section_count: Count,
) {
  var rng = random.new(seed)
  all = List<Size>.filled_by(section_count, section => section)
  var network = Network(List.filled_by(entrance_count, _ => some_of(edit rng, all)))
  var trains_left = List.filled(entrance_count, 4), cleared = 0
  for _ in 0..100_000 {
    if network.act_at_random(edit rng, edit trains_left) { cleared += 1 }
    running =
      network.entrances.filter_map(each => if each.phase == :running { each.needed } else { none })
    expect all.all(section => running.count(route => route.has(section)) <= 1)
    if cleared == 4 * entrance_count { break }
  }

  expect cleared == 4 * entrance_count
}

test "a junction isn't at rest from a train's arrival until it has cleared" {
  route = sections.of([0])
  var network = Network([route, route])
  expect network.is_at_rest()
  network.start(1, route)
  for (from, to) in [(1, 0), (0, 1)] {
    expect not network.is_at_rest()
    network.send(from, to)
    expect not network.is_at_rest()
    network.deliver(0)
  }

  expect not network.is_at_rest()
  expect network.try_to_enter(1) and not network.is_at_rest()
  network.clear(1)
  expect network.is_at_rest()
}
