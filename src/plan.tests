// Whether the owners of tokens lead from one entrance to the other, in at most this many steps.
fn leads_to(pairs: [(Int, Int)], from: Int, to: Int, steps: Int) -> Bool {
  steps > 0 and pairs.any(((owner, rival)) => {
    owner == from and (rival == to or leads_to(pairs, rival, to, steps - 1))
  })
}

type Relation = strangers | usual | reversed

test "among four entrances, just the starts that have a cycle are refused, with a real one" {
  var reaches = List.filled(4, sections.empty()), pairs = List<(Int, Int)>()
  var reversals: Reversals = Set()
  for later in 0..4 {
    for earlier in 0..later {
      relation = each(Relation.all)
      if relation == :strangers { continue }
      for id in [earlier, later] { reaches[id].add(pairs.size) }
      if relation == :reversed { reversals.add((later, earlier)) }
      pairs.push(if relation == :reversed { (later, earlier) } else { (earlier, later) })
    }
  }

  var plan = Plan(reaches)
  plan.place_tokens(reversals) catch cycle {
    ring = cycle.nodes.map(node => Int(node))
    expect ring.size >= 3 and plan.reversals.is_empty()
    for at, id in ring { expect pairs.has((id, ring[(at + 1) % ring.size])) }
    return
  }

  for id in 0..4 { expect not leads_to(pairs, id, id, 4) }
  for (owner, rival) in pairs {
    expect starts_with_tokens(plan.reversals, owner, rival)
    expect not starts_with_tokens(plan.reversals, rival, owner)
  }
}
