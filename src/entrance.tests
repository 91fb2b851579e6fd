fn entrances_reaching(reaches: [List<Size>]) -> List<Entrance> {
  plan = Plan(reaches.map(reach => sections.of(reach)))
  List.filled_by(reaches.size, id => Entrance(id, plan))
}

// Lets the entrances act in turn until all are quiet, and returns the number of messages.
fn settle(edit entrances: [Entrance]) -> Int {
  var sent = 0
  loop {
    before = sent
    for id in 0..entrances.size {
      _ = entrances[id].try_to_enter()
      _ = entrances[id].gather()
      for rival in entrances[id].links.keys() {
        message = entrances[id].next_message(rival) else continue
        entrances[rival].receive(id, message)
        sent += 1
      }
    }

    if sent == before { return sent }
  }
}

fn phases(entrances: [Entrance]) -> List<Phase> { entrances.map(entrance => entrance.phase) }

test "entrances are rivals only if they share a section" {
  entrances = entrances_reaching([[0, 1], [1, 2], [2], [3]])
  expect entrances.map(entrance => entrance.links.keys()) == [[1], [0, 2], [1], []]
}

test "a train whose entrance holds the tokens costs no message" {
  var entrances = entrances_reaching([[0], [0]])
  entrances[0].start(sections.of([0]))
  expect settle(edit entrances) == 0 and phases(entrances) == [:running, :idle]
}

test "rivals' trains run together if their routes don't cross" {
  var entrances = entrances_reaching([[0, 1], [0, 1]])
  entrances[0].start(sections.of([0]))
  entrances[1].start(sections.of([1]))
  expect settle(edit entrances) == 2 and phases(entrances) == [:running, :running]
}

test "two busy rivals take turns" {
  var entrances = entrances_reaching([[0], [0]])
  route = sections.of([0])
  for edit entrance in entrances { entrance.start(route) }
  for round in 0..6 {
    _ = settle(edit entrances)
    runner = round % 2
    expect entrances[runner].phase == :running and entrances[1 - runner].phase == :waiting
    entrances[runner].clear()
    entrances[runner].start(route)
  }
}

test "a ring of three, each needing both neighbors' sections, doesn't lock up" {
  routes: List<List<Size>> = [[0, 1], [1, 2], [2, 0]]
  var entrances = entrances_reaching(routes)
  for id, route in routes { entrances[id].start(sections.of(route)) }
  for _ in routes {
    _ = settle(edit entrances)
    expect phases(entrances).count(phase => phase == :running) == 1
    for edit entrance in entrances {
      if entrance.phase == :running { entrance.clear() }
    }
  }

  expect phases(entrances) == [:idle, :idle, :idle]
}
