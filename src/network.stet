// The rules of a whole junction, as claims about all its entrances and the messages between them.
//
// The program never has such a value, since each entrance lives in its own thread. But each method
// here is one call that a thread makes on its real Entrance, and they can come in any order. So the
// claims hold however the threads are scheduled, and however late a message is.
import ./entrance { Entrance, Id, Marking }
import ./link { Item, Message }
import ./plan { Plan }
import ./sections { Sections }

// A message on its way from one entrance to another.
pub data Envelope { from: Id, to: Id, message: Message }

pub type Network {
  pub readonly reaches: List<Sections>,
  pub readonly entrances: List<Entrance>,
  pub readonly envelopes: List<Envelope>,  // sent, and not yet received

  // The proof that precedence has no cycle: it always goes to the entrance with the higher rank.
  ranks: List<Int>,
  rank_limit: Int,
}
  claim is_wired(@reaches, @entrances)
  claim every envelope in @envelopes { are_rivals(@reaches, envelope.from, envelope.to) }
  // Every token and slip exists exactly once, and there are no others.
  claim every a in 0..@entrances.size {
    every b in 0..@entrances.size {
      every item: Item {
        copies(@entrances, @envelopes, a, b, item) == Int(is_issued(@reaches, a, b, item))
      }
    }
  }

  claim @ranks.size == @entrances.size
    and every rank in @ranks { -@rank_limit < rank < @rank_limit }
  claim every a in 0..@entrances.size {
    every b in 0..@entrances.size {
      match @entrances[a].precedence_with(b) {
        :fresh => @ranks[a] > @ranks[b]
        :spent => @ranks[a] < @ranks[b]
        :absent => true
      }
    }
  }
  claim every envelope in @envelopes {
    if envelope.message.passes_precedence { @ranks[envelope.to] > @ranks[envelope.from] }
  }

  // Only an entrance that's gathering has precedence, or has it coming, or has asked for it.
  claim every a in 0..@entrances.size {
    every b in 0..@entrances.size {
      if are_rivals(@reaches, a, b) and not @entrances[a].is_gathering {
        match @entrances[a].precedence_with(b) {
          :fresh => false
          :spent => true
          :absent => @entrances[a].has(b, :precedence_slip)
        }
      }
    }
  }
  claim every envelope in @envelopes {
    if envelope.message.passes_precedence { @entrances[envelope.to].is_gathering }
  }

  // Once an entrance is ahead of a rival, it stays ahead for as long as its train waits.
  claim every method {
    every a in 0..@entrances.size {
      every b in 0..@entrances.size {
        if (old self).is_ahead(a, b) and @entrances[a].is_waiting { @is_ahead(a, b) }
      }
    }
  }

spec fn are_rivals(reaches: [Sections], a: Id, b: Id) -> Bool {
  a < reaches.size and b < reaches.size and a != b and reaches[a].has_any(reaches[b])
}

spec fn is_shared(reaches: [Sections], a: Id, b: Id, section: Int) -> Bool {
  a < reaches.size
    and b < reaches.size
    and a != b
    and reaches[a].has(section)
    and reaches[b].has(section)
}

// Each entrance knows its rivals and what it shares with them, and its trains keep to its reach.
spec fn is_wired(reaches: [Sections], entrances: [Entrance]) -> Bool {
  entrances.size == reaches.size and every a in 0..entrances.size {
    (every section: Int {
      if entrances[a].needed.has(section) or entrances[a].in_use.has(section) {
        reaches[a].has(section)
      }
    })
      and (every b: Id { entrances[a].links.has(b) == are_rivals(reaches, a, b) })
      and every b: Id {
        every section: Int {
          entrances[a].shares(b, section) == is_shared(reaches, a, b, section)
        }
      }
  }
}

spec fn is_issued(reaches: [Sections], a: Id, b: Id, item: Item) -> Bool {
  match item {
    :token(section) | :slip(section) => is_shared(reaches, a, b, section)
    :precedence_token | :precedence_slip => are_rivals(reaches, a, b)
  }
}

spec fn Envelope.carries(self, a: Id, b: Id, item: Item) -> Bool {
  ((@from == a and @to == b) or (@from == b and @to == a)) and @message.carries(item)
}

spec fn Envelope.passes_precedence(self, from: Id, to: Id) -> Bool {
  @from == from and @to == to and @message.passes_precedence
}

// How many there are of one of a pair's items, at either end or on the way.
spec fn copies(entrances: [Entrance], envelopes: [Envelope], a: Id, b: Id, item: Item) -> Int {
  Int(entrances.get(a) is some(first) and first.has(b, item))
    + Int(entrances.get(b) is some(second) and second.has(a, item))
    + envelopes.count(envelope => envelope.carries(a, b, item))
}

pub fn Network.new(plan: Plan) -> Network {
  Network {
    reaches: plan.reaches,
    entrances: List.filled_by(plan.reaches.size, id => Entrance(id, plan)),
    envelopes: [],
    ranks: plan.ranks,
    rank_limit: plan.reaches.size + 1,
  }
}

pub fn Network.start(edit self, id: Id, route: Sections) {
  require id < @reaches.size, @reaches[id].has_all(route)
  require not @entrances[id].is_waiting, not @entrances[id].in_use.has_any(route)

  @entrances[id].start(route)
}

pub fn Network.release(edit self, id: Id, released: Sections) { @entrances[id].release(released) }

pub fn Network.try_to_enter(edit self, id: Id) -> Bool {
  claim result == (old @entrances)[id].may_enter()

  // A train never takes a section that a rival who's ahead has been heard to ask for.
  claim every rival in 0..@entrances.size {
    every section: Int {
      if (old self).is_ahead(rival, id)
          and not (old @entrances)[id].in_use.has(section)
          and @entrances[id].in_use.has(section) {
        not (old @entrances)[id].has(rival, :slip(section))
      }
    }
  }

  @entrances[id].try_to_enter()
}

pub fn Network.gather(edit self, id: Id) -> ignorable Marking? {
  // To spend precedence is to fall behind every rival that has been heard to ask for it.
  claim every rival in 0..@entrances.size {
    if result == :spent and @entrances[id].has(rival, :precedence_slip) { @is_ahead(rival, id) }
  }

  spec before = self
  marking = try @entrances[id].gather()

  // It has all of its precedence tokens, so none is on a wire, and it's free to take any rank.
  prove every envelope in @envelopes {
    if envelope.message.passes_precedence { envelope.from != id and envelope.to != id }
  } by {
    is_at_neither_end(before, envelope)
  }

  @ranks[id] = if marking == :refreshed { @rank_limit } else { -@rank_limit }
  @rank_limit += 1
  marking
}

pub fn Network.send(edit self, from: Id, to: Id) {
  spec before = self
  message = @entrances[from].next_message(to) else return
  @envelopes.push(Envelope { from, to, message })

  // Whoever was owed precedence stays ahead, since it's now on its way.
  prove if before.entrances[from].owes(to, :precedence_token) { @is_ahead(to, from) }
}

pub fn Network.deliver(edit self, index: Size) {
  spec before = self
  envelope = @envelopes.remove(index)

  // The proof of who stays ahead is much quicker with this.
  prove every from: Id {
    every to: Id {
      before.envelopes.count(each => each.passes_precedence(from, to))
        == @envelopes.count(each => each.passes_precedence(from, to))
          + Int(envelope.passes_precedence(from, to))
    }
  }

  @entrances[envelope.to].receive(envelope.from, envelope.message)

  // A precedence token that's owed is here already, so this envelope didn't bring it.
  prove every a in 0..@entrances.size {
    every b in 0..@entrances.size {
      if before.entrances[b].owes(a, :precedence_token) { @entrances[b].owes(a, :precedence_token) }
    }
  } by {
    if envelope.message.passes_precedence { is_at_neither_end(before, envelope) }
  }
}

// No train is running or could enter, and no message is due or on its way.
pub spec fn Network.is_at_rest(self) -> Bool {
  @envelopes.is_empty() and every entrance in @entrances {
    entrance.in_use.is_empty() and not entrance.may_enter() and entrance.owes_nothing()
  }
}

// The junction never locks up: when it's at rest, no train is waiting. A rival that kept a token
// from this entrance would have to be waiting too, at a higher rank, and ranks run out.
pub proof fn never_locks_up(network: Network, id: Id) {
  require id < network.entrances.size, network.is_at_rest()
  claim not network.entrances[id].is_waiting
  decreases network.rank_limit - network.ranks[id]

  entrance = network.entrances[id]
  prove every rival, link in entrance.links {
    link.retains_all(entrance.in_use, entrance.needed)
  } by {
    if network.ranks[rival] > network.ranks[id] { never_locks_up(network, rival) }
    prove every section: Int {
      if link.shared.has(section) and entrance.needed.has(section) {
        entrance.retains(rival, :token(section))
      }
    } by {
      is_not_kept(network, id, rival, section)
    }
  }
}

proof fn is_not_kept(network: Network, id: Id, rival: Id, section: Int) {
  require id < network.entrances.size, rival < network.entrances.size, network.is_at_rest()
  require network.entrances[id].shares(rival, section), network.entrances[id].needed.has(section)
  require if network.ranks[rival] > network.ranks[id] { not network.entrances[rival].is_waiting }
  claim network.entrances[id].retains(rival, :token(section))

  prove copies(network.entrances, network.envelopes, id, rival, :token(section)) == 1
  prove copies(network.entrances, network.envelopes, id, rival, :slip(section)) == 1
  prove not network.entrances[rival].owes(id, :token(section))
}

// No section is ever held by trains from two entrances.
pub proof fn trains_never_meet(network: Network, a: Id, b: Id, section: Int) {
  require a < network.entrances.size, b < network.entrances.size, a != b
  claim not (network.entrances[a].in_use.has(section) and network.entrances[b].in_use.has(section))

  prove copies(network.entrances, network.envelopes, a, b, :token(section)) <= 1
}

// Whether `a` has precedence over `b`, or will have once a message or a request has arrived.
pub spec fn Network.precedes(self, a: Id, b: Id) -> Bool {
  a < @entrances.size
    and b < @entrances.size
    and (@entrances[a].precedence_with(b) == :fresh
      or @entrances[b].precedence_with(a) == :spent
      or any envelope in @envelopes {
        envelope.from == b and envelope.to == a and envelope.message.passes_precedence
      })
}

// Whether `a` has precedence over `b`, or `b` has sent it or has to.
pub spec fn Network.is_ahead(self, a: Id, b: Id) -> Bool {
  a < @entrances.size
    and b < @entrances.size
    and (@entrances[a].precedence_with(b) == :fresh
      or @entrances[b].owes(a, :precedence_token)
      or @envelopes.count(envelope => envelope.passes_precedence(from: b, to: a)) > 0)
}

// Gathering never locks up. Once all that's due has been sent and received, if any entrance is
// gathering, then one has all its precedence tokens. That one spends them when its train is in.
pub proof fn someone_finishes_gathering(network: Network, id: Id) {
  require id < network.entrances.size, network.entrances[id].is_gathering
  require network.envelopes.is_empty(),
    every entrance in network.entrances { entrance.owes_nothing() }
  claim any entrance in network.entrances { entrance.is_gathering and entrance.has_gathered() }
  decreases network.rank_limit - network.ranks[id]

  entrance = network.entrances[id]
  if entrance.links.keys().first_where(each => not entrance.retains(each, :precedence_token))
      is some(rival) {
    prove are_rivals(network.reaches, id, rival)
    prove copies(network.entrances, network.envelopes, id, rival, :precedence_token) == 1
    prove copies(network.entrances, network.envelopes, id, rival, :precedence_slip) == 1
    prove network.entrances[rival].precedence_with(id) == :fresh
    someone_finishes_gathering(network, rival)
  }
}

// A chain of entrances, each preceding the next, never comes back to its start.
pub proof fn precedence_has_no_cycle(network: Network, chain: [Id]) {
  require chain.size >= 2, every i in 1..chain.size { network.precedes(chain[i - 1], chain[i]) }
  claim chain[0] != chain[chain.size - 1]

  ranks_fall(network, chain, chain.size - 1)
}

proof fn ranks_fall(network: Network, chain: [Id], end: Int) {
  require 1 <= end < chain.size,
    every i in 1..chain.size { network.precedes(chain[i - 1], chain[i]) }
  claim chain[0] < network.ranks.size and chain[end] < network.ranks.size
  claim network.ranks[chain[0]] > network.ranks[chain[end]]

  if end > 1 { ranks_fall(network, chain, end - 1) }
}

proof fn is_at_neither_end(network: Network, envelope: Envelope) {
  require network.envelopes.has(envelope), envelope.message.passes_precedence
  claim are_rivals(network.reaches, envelope.from, envelope.to)
    and are_rivals(network.reaches, envelope.to, envelope.from)
  claim not network.entrances[envelope.from].has(envelope.to, :precedence_token)
  claim not network.entrances[envelope.to].has(envelope.from, :precedence_token)

  prove copies(network.entrances, network.envelopes, envelope.from, envelope.to, :precedence_token)
    <= 1
}
