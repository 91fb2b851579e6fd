// Whether the owners of tokens lead from one entrance to the other, in at most this many steps.
fn leads_to(placings: [Placing], from: Id, to: Id, steps: Int) -> Bool {
  steps > 0 and placings.any(placing => {
    placing.owner == from
      and (placing.rival == to or leads_to(placings, placing.rival, to, steps - 1))
  })
}

type Relation = strangers | usual | reversed

test "among four entrances, just the starts that have a cycle are refused, with a real one" {
  var reaches = List.filled(4, sections.empty()), placings = List<Placing>()
  var reversals: Reversals = Set()
  for later in 0..4 {
    for earlier in 0..later {
      relation = each(Relation.all)
      if relation == :strangers { continue }
      for id in [earlier, later] { reaches[id].add(placings.size) }
      (owner, rival) = if relation == :reversed { (later, earlier) } else { (earlier, later) }
      placings.push(Placing { owner, rival })
      if relation == :reversed { reversals.add(Placing { owner, rival }) }
    }
  }

  plan = Plan(reaches, reversals) catch cycle {
    ring = cycle.ring
    expect ring.size >= 3
    for at, placing in ring {
      expect placings.has(placing) and placing.rival == ring[(at + 1) % ring.size].owner
    }

    return
  }

  for id in 0..4 { expect not leads_to(placings, id, id, 4) }
  for placing in placings {
    expect plan.placing(placing.owner, placing.rival) == placing
    expect plan.placing(placing.rival, placing.owner) == placing
  }
}
