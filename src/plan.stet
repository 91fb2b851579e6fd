// Which sections each entrance can reach, who its rivals are, and who starts with their tokens.
import graph { Graph }
import ./entrance { Id }
import ./sections { Sections }

// Two rivals, and which of them starts with their tokens, as in `tokens with OWNER not RIVAL`.
pub data Placing { owner: Id, rival: Id }

pub fn Placing.reversed(self) -> Placing { Placing { owner: @rival, rival: @owner } }

// The usual choice of owner is the earlier entrance.
pub fn Placing.is_reversal(self) -> Bool { @owner > @rival }

// The placings that differ from the usual choice.
pub type Reversals = Set<Placing>

// A ring of rivals, in which each placing's rival is the next one's owner.
pub data Cycle { ring: List<Placing> }

pub type Plan {
  pub readonly reaches: List<Sections>,  // by entrance, all the sections that its routes cross
  users: Map<Int, List<Id>>,             // by section, the entrances that reach it
  pub readonly ranks: List<Int>,         // by entrance
  pub readonly reversals: Reversals,
}
  claim every section: Int {
    every id: Id {
      lists(@users, section, id) == (id < @reaches.size and @reaches[id].has(section))
    }
  }

  // Of two rivals, the lower in rank starts with their tokens, so precedence starts with no cycle.
  claim @ranks.size == @reaches.size and every rank in @ranks { 0 <= rank < @ranks.size }
  claim every a in 0..@reaches.size {
    every b in 0..@reaches.size {
      if is_owner(@reaches, @reversals, a, b) { @ranks[a] < @ranks[b] }
    }
  }

// How the tokens of these two rivals start, whichever of them is given first.
pub fn Plan.placing(self, a: Id, b: Id) -> Placing { placing_under(@reversals, a, b) }

fn placing_under(reversals: Reversals, a: Id, b: Id) -> Placing {
  usual = Placing { owner: min(a, b), rival: max(a, b) }
  if reversals.has(usual.reversed()) { usual.reversed() } else { usual }
}

// Whether these two are rivals, and `a` starts with their tokens.
spec fn is_owner(reaches: [Sections], reversals: Reversals, a: Id, b: Id) -> Bool {
  a < reaches.size
    and b < reaches.size
    and a != b
    and reaches[b].has_any(reaches[a])
    and placing_under(reversals, a, b).owner == a
}

spec fn lists(users: Map<Int, List<Id>>, section: Int, id: Id) -> Bool {
  users.get(section) is some(ids) and ids.has(id)
}

// Fails with a Cycle if precedence would start in one, which could lock up the junction.
pub fn Plan.new(take reaches: List<Sections>, take reversals: Reversals = Set()) -> Plan {
  claim if succeeds {
    identical(result.reaches, old reaches) and identical(result.reversals, old reversals)
  }

  claim if fails { not (old reversals).is_empty() }

  var users = Map<Int, List<Id>>()
  for id, reach in reaches { add_user(edit users, id, reach.list()) }
  usual = Plan { reaches, users, ranks: List.filled_by(reaches.size, id => id), reversals: Set() }
  ranks = if reversals.is_empty() {
    usual.ranks
  } else {
    ranks_along(usual.reaches.size, usual.edges_under(reversals)) catch found {
      fail cycle_through(found.nodes)
    }
  }

  Plan { ..usual, ranks, reversals }
}

fn cycle_through(ids: [u32]) -> Cycle {
  next = ids[1..] + ids[..1]
  Cycle { ring: List.filled_by(ids.size, at => Placing { owner: ids[at], rival: next[at] }) }
}

// The edges of a graph, from each entrance to the rivals whose tokens it would start with.
fn Plan.edges_under(self, reversals: Reversals) -> List<(Int, Int)> {
  claim every a in 0..@reaches.size {
    every b in 0..@reaches.size {
      if is_owner(@reaches, reversals, a, b) { result.has((a, b)) }
    }
  }

  var edges = List<(Int, Int)>()
  for id in 0..@reaches.size {
    spec before = edges
    rivals = @rivals_of(id)
    for index, rival in rivals {
      invariant every edge in before { edges.has(edge) }
      invariant every b in rivals[..index] {
        if placing_under(reversals, id, b).owner == id { edges.has((id, b)) }
      }

      if placing_under(reversals, id, rival).owner == id { edges.push((id, rival)) }
    }
  }

  edges
}

// Ranks the nodes so that every edge leads upward, or fails with a `graph.Cycle`.
fn ranks_along(node_count: Size, edges: [(Int, Int)]) -> List<Int> {
  claim if succeeds {
    result.size == node_count and every rank in result { 0 <= rank < node_count }
  }

  claim if succeeds {
    every edge in edges { result[edge.0] < result[edge.1] }
  }

  nodes =
    Graph.from_edges(node_count, edges) else panic("there are under a billion pairs of rivals")
  var ranks = List.filled(node_count, 0)
  order = nodes.reverse_toposort()
  prove every node in 0..node_count { order.has(u32(node)) }
  top = node_count - 1
  for position, node in reverse order {
    invariant every i in position..order.size {
      top - i <= ranks[order[i]] <= top and order[top - ranks[order[i]]] == order[i]
    }

    ranks[node] = top - position
  }

  prove every edge in edges { ranks[edge.0] < ranks[edge.1] } by { prove 0 <= edge.0 < node_count }

  ranks
}

fn add_user(edit users: Map<Int, List<Id>>, id: Id, reach: [Size]) {
  claim every section: Int {
    every other: Id {
      lists(users, section, other)
        == (lists(old users, section, other)
          or (other == id and any each in reach { each == section }))
    }
  }

  for section in reach { users.get_or_insert(section, []).push(id) }
}

// Returns them in order.
pub fn Plan.rivals_of(self, id: Id) -> List<Id> {
  require id < @reaches.size
  claim every other: Id {
    result.has(other)
      == (other < @reaches.size and other != id and @reaches[other].has_any(@reaches[id]))
  }

  var rivals = List<Id>()
  reach = @reaches[id].list()
  for index, section in reach {
    invariant every other: Id {
      rivals.has(other) == any each in reach[..index] { lists(@users, each, other) }
    }

    rivals.extend(@users[section])
  }

  prove every other: Id {
    rivals.has(other) == (other < @reaches.size and @reaches[other].has_any(@reaches[id]))
  }

  rivals.retain(other => other != id)
  rivals.sort()
  rivals.dedup()
  rivals
}
