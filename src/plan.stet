// Which sections each entrance can reach, who its rivals are, and who starts with their tokens.
import graph { Graph }
import ./entrance { Id }
import ./sections { Sections }

// The pairs of rivals whose later entrance starts with their tokens, each as (later, earlier).
pub type Reversals = Set<(Id, Id)>

pub type Plan {
  pub readonly reaches: List<Sections>,  // by entrance, all the sections that its routes cross
  users: Map<Int, List<Id>>,             // by section, the entrances that reach it
  pub readonly ranks: List<Int>,         // by entrance
  pub readonly reversals: Reversals = Set(),
}
  claim every section: Int {
    every id: Id {
      lists(@users, section, id) == (id < @reaches.size and @reaches[id].has(section))
    }
  }

  // Of two rivals, the lower in rank starts with their tokens, so precedence starts with no cycle.
  claim @ranks.size == @reaches.size and every rank in @ranks { 0 <= rank < @ranks.size }
  claim every a in 0..@reaches.size {
    every b in 0..@reaches.size {
      if is_owner(@reaches, @reversals, a, b) { @ranks[a] < @ranks[b] }
    }
  }

pub fn starts_with_tokens(reversals: Reversals, id: Id, rival: Id) -> Bool {
  if id < rival { not reversals.has((rival, id)) } else { reversals.has((id, rival)) }
}

// Whether these two are rivals, and `a` starts with their tokens.
spec fn is_owner(reaches: [Sections], reversals: Reversals, a: Id, b: Id) -> Bool {
  a < reaches.size
    and b < reaches.size
    and a != b
    and reaches[b].has_any(reaches[a])
    and starts_with_tokens(reversals, a, b)
}

spec fn lists(users: Map<Int, List<Id>>, section: Int, id: Id) -> Bool {
  users.get(section) is some(ids) and ids.has(id)
}

pub fn Plan.new(reaches: [Sections]) -> Plan {
  claim identical(result.reaches, reaches) and result.reversals.is_empty()

  var users = Map<Int, List<Id>>()
  for id, reach in reaches { add_user(edit users, id, reach.list()) }
  Plan { reaches, users, ranks: List.filled_by(reaches.size, id => id) }
}

// Fails if precedence would start in a cycle, which could lock up the junction. Each entrance of
// that `graph.Cycle` would start with the tokens that it shares with the next.
pub fn Plan.place_tokens(edit self, reversals: Reversals) {
  claim if succeeds { identical(@reversals, reversals) }
  claim identical(@reaches, old @reaches)

  if reversals != @reversals {
    @ranks = ranks_along(@reaches.size, @owners_and_rivals(reversals))
  }

  @reversals = reversals
}

// Each pair of rivals, with the one that would start with their tokens first.
fn Plan.owners_and_rivals(self, reversals: Reversals) -> List<(Int, Int)> {
  claim every a in 0..@reaches.size {
    every b in 0..@reaches.size {
      if is_owner(@reaches, reversals, a, b) { result.has((a, b)) }
    }
  }

  var pairs = List<(Int, Int)>()
  for id in 0..@reaches.size {
    spec before = pairs
    rivals = @rivals_of(id)
    for index, rival in rivals {
      invariant every pair in before { pairs.has(pair) }
      invariant every b in rivals[..index] {
        if starts_with_tokens(reversals, id, b) { pairs.has((id, b)) }
      }

      if starts_with_tokens(reversals, id, rival) { pairs.push((id, rival)) }
    }
  }

  pairs
}

// Ranks the nodes so that every edge leads upward, or fails with a `graph.Cycle`.
fn ranks_along(node_count: Size, edges: [(Int, Int)]) -> List<Int> {
  claim if succeeds {
    result.size == node_count and every rank in result { 0 <= rank < node_count }
  }

  claim if succeeds {
    every edge in edges { result[edge.0] < result[edge.1] }
  }

  nodes =
    Graph.from_edges(node_count, edges) else panic("there are under a billion pairs of rivals")
  var ranks = List.filled(node_count, 0)
  order = nodes.reverse_toposort()
  prove every node in 0..node_count { order.has(u32(node)) }
  top = node_count - 1
  for position, node in reverse order {
    invariant every i in position..order.size {
      top - i <= ranks[order[i]] <= top and order[top - ranks[order[i]]] == order[i]
    }

    ranks[node] = top - position
  }

  prove every edge in edges { ranks[edge.0] < ranks[edge.1] } by { prove 0 <= edge.0 < node_count }

  ranks
}

fn add_user(edit users: Map<Int, List<Id>>, id: Id, reach: [Size]) {
  claim every section: Int {
    every other: Id {
      lists(users, section, other)
        == (lists(old users, section, other)
          or (other == id and any each in reach { each == section }))
    }
  }

  for section in reach { users.get_or_insert(section, []).push(id) }
}

// Returns them in order.
pub fn Plan.rivals_of(self, id: Id) -> List<Id> {
  require id < @reaches.size
  claim every other: Id {
    result.has(other)
      == (other < @reaches.size and other != id and @reaches[other].has_any(@reaches[id]))
  }

  var rivals = List<Id>()
  reach = @reaches[id].list()
  for index, section in reach {
    invariant every other: Id {
      rivals.has(other) == any each in reach[..index] { lists(@users, each, other) }
    }

    rivals.extend(@users[section])
  }

  prove every other: Id {
    rivals.has(other) == (other < @reaches.size and @reaches[other].has_any(@reaches[id]))
  }

  rivals.retain(other => other != id)
  rivals.sort()
  rivals.dedup()
  rivals
}
