fn entrances_reaching(reaches: [List<Size>]) -> List<Entrance> {
  plan = Plan(reaches.map(reach => sections.of(reach)))
  List.filled_by(reaches.size, id => Entrance(id, plan))
}

// Lets the entrances act in turn until all are quiet, and returns the number of messages.
fn settle(edit entrances: [Entrance]) -> Int {
  var sent = 0
  loop {
    before = sent
    for id in 0..entrances.size {
      _ = entrances[id].try_to_enter()
      _ = entrances[id].gather()
      for rival in entrances[id].links.keys() {
        message = entrances[id].next_message(rival) else continue
        entrances[rival].receive(id, message)
        sent += 1
      }
    }

    if sent == before { return sent }
  }
}

type Phase = idle | waiting | running

// Where each entrance's latest train is.
fn phases(entrances: [Entrance]) -> List<Phase> {
  entrances.map(each => {
    if each.is_waiting { Phase.waiting } else if each.in_use.is_empty() { :idle } else { :running }
  })
}

test "entrances are rivals only if they share a section" {
  entrances = entrances_reaching([[0, 1], [1, 2], [2], [3]])
  expect entrances.map(entrance => entrance.links.keys()) == [[1], [0, 2], [1], []]
}

test "a train whose entrance has the tokens costs no message" {
  var entrances = entrances_reaching([[0], [0]])
  entrances[0].start(sections.of([0]))
  expect settle(edit entrances) == 0 and phases(entrances) == [:running, :idle]
}

test "in a reversed pair, that's the later entrance" {
  route = sections.of([0])
  plan = Plan([route, route], Reversals.of([Placing { owner: 1, rival: 0 }]))
  var entrances = List.filled_by(2, id => Entrance(id, plan))
  expect entrances[1].links[0].precedence == :spent and entrances[0].links[1].precedence == :absent
  entrances[1].start(route)
  expect settle(edit entrances) == 0 and phases(entrances) == [:idle, :running]
}

test "rivals' trains run together if their routes don't cross" {
  var entrances = entrances_reaching([[0, 1], [0, 1]])
  entrances[0].start(sections.of([0]))
  entrances[1].start(sections.of([1]))
  expect settle(edit entrances) == 2 and phases(entrances) == [:running, :running]
}

test "two busy rivals take turns" {
  var entrances = entrances_reaching([[0], [0]])
  route = sections.of([0])
  for edit entrance in entrances { entrance.start(route) }
  for round in 0..6 {
    _ = settle(edit entrances)
    runner = round % 2
    expect phases(entrances)[runner] == :running and phases(entrances)[1 - runner] == :waiting
    entrances[runner].release(route)
    entrances[runner].start(route)
  }
}

test "a ring of three, each needing both neighbors' sections, doesn't lock up" {
  routes: List<List<Size>> = [[0, 1], [1, 2], [2, 0]]
  var entrances = entrances_reaching(routes)
  for id, route in routes { entrances[id].start(sections.of(route)) }
  for _ in routes {
    _ = settle(edit entrances)
    expect phases(entrances).count(phase => phase == :running) == 1
    for edit entrance in entrances { entrance.release(entrance.in_use) }
  }

  expect phases(entrances) == [:idle, :idle, :idle]
}

test "a rival gets a released section, while the rest of the route is still in use" {
  var entrances = entrances_reaching([[0, 1], [0], [1]])
  for id, route in [sections.of([0, 1]), sections.of([0]), sections.of([1])] {
    entrances[id].start(route)
  }

  _ = settle(edit entrances)
  expect phases(entrances) == [:running, :waiting, :waiting]
  entrances[0].release(sections.of([0]))
  expect settle(edit entrances) == 1 and phases(entrances) == [:running, :running, :waiting]
}

test "an entrance can yield for one train while it keeps tokens for another" {
  var entrances = entrances_reaching([[0, 1], [0, 1]])
  for edit entrance in entrances { entrance.start(sections.of([0, 1])) }
  _ = settle(edit entrances)
  entrances[0].release(sections.of([0]))
  entrances[0].start(sections.of([0]))
  expect entrances[0].next_message(1) is some(message)
    and message.tokens == [0]
    and message.yielded() == [0]
}

// This is why a Plan refuses such a start.
test "a ring would lock up if each started with the tokens that it shares with the next" {
  routes = [sections.of([0, 1]), sections.of([1, 2]), sections.of([2, 0])]
  var entrances = List.filled_by(3, id => Entrance {
    links: Map<Id, Link>.of_pairs([
      ((id + 1) % 3, Link(routes[id], routes[(id + 1) % 3], true)),
      ((id + 2) % 3, Link(routes[id], routes[(id + 2) % 3], false)),
    ]),
  })

  for id in 0..3 { entrances[id].start(routes[id]) }
  _ = settle(edit entrances)
  expect phases(entrances) == [:waiting, :waiting, :waiting]
}
