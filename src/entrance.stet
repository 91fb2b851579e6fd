// An entrance, which is one of the drinking philosophers. It knows only its own links, and decides
// by itself when a train may enter. It has no clock and does no input or output.
//
// To enter, a train needs the section tokens for its route, and nothing else. The precedence tokens
// make sure that it gets them in the end: an entrance whose train has to wait gathers them from all
// of its rivals, and with all of them it wins every dispute. Once it has them all and no train
// waiting, it spends them all at once. That puts it behind every rival, which can't make a cycle.
import ./link { Item, Link, Message, Precedence }
import ./plan { Placing, Plan, Reversals }
import ./sections { Sections }

// An entrance's position in the layout.
pub type Id = Size

pub type Entrance {
  pub readonly links: Map<Id, Link>,                 // by rival
  pub readonly is_waiting: Bool = false,             // whether a train is at the signal
  pub readonly needed: Sections = sections.empty(),  // that train's route
  pub readonly in_use: Sections = sections.empty(),  // what the trains inside haven't released
  pub readonly is_gathering: Bool = false,           // the paper's "hungry" and "eating"
}
  // A section is in use only while the entrance has every token for it.
  claim every _, link in @links {
    every section: Int {
      if link.shared.has(section) and @in_use.has(section) { link.tokens.has(section) }
    }
  }

  // Only a train at the signal needs anything, and none of the trains ahead holds it.
  claim every section: Int {
    if @needed.has(section) { @is_waiting and not @in_use.has(section) }
  }

pub spec fn Entrance.has(self, rival: Id, item: Item) -> Bool {
  @links.get(rival) is some(link) and link.has(item)
}

pub spec fn Entrance.shares(self, rival: Id, section: Int) -> Bool {
  @links.get(rival) is some(link) and link.shared.has(section)
}

pub spec fn Entrance.precedence_with(self, rival: Id) -> Precedence {
  if @links.get(rival) is some(link) { link.precedence } else { :absent }
}

pub spec fn Entrance.owes(self, rival: Id, item: Item) -> Bool {
  @links.get(rival) is some(link) and link.owes(item, @in_use, @needed, @is_gathering)
}

pub spec fn Entrance.owes_nothing(self) -> Bool {
  every rival: Id {
    every item: Item { not @owes(rival, item) }
  }
}

// Whether it has this item, and doesn't have to send it.
pub spec fn Entrance.retains(self, rival: Id, item: Item) -> Bool {
  @has(rival, item) and not @owes(rival, item)
}

pub spec fn Entrance.has_gathered(self) -> Bool {
  every rival, _ in @links { @retains(rival, :precedence_token) }
}

// Whether a train is waiting, and its entrance can retain every token for its route.
pub spec fn Entrance.may_enter(self) -> Bool {
  @is_waiting and every _, link in @links { link.retains_all(@in_use, @needed) }
}

// Whether a waiting train has set off a gathering, and there's no precedence left to spend.
pub spec fn Entrance.is_ready_to_send(self) -> Bool {
  if @is_waiting { @is_gathering } else { not (@is_gathering and @has_gathered()) }
}

pub spec fn Entrance.has_same_rivals(self, before: Entrance) -> Bool {
  (every rival: Id { @links.has(rival) == before.links.has(rival) }) and every rival: Id {
    every section: Int { @shares(rival, section) == before.shares(rival, section) }
  }
}

pub spec fn Entrance.has_same_trains(self, before: Entrance) -> Bool {
  @is_waiting == before.is_waiting
    and identical(@needed, before.needed)
    and identical(@in_use, before.in_use)
}

// Of two rivals, the earlier starts with their tokens, unless their pair is reversed.
pub spec fn Entrance.is_new(self, id: Id, reaches: [Sections], reversals: Reversals) -> Bool {
  id < reaches.size
    and not @is_waiting
    and @needed.is_empty()
    and @in_use.is_empty()
    and not @is_gathering
    and (every other: Id {
      @links.has(other)
        == (other < reaches.size and other != id and reaches[other].has_any(reaches[id]))
    })
    and every other, link in @links {
      is_reversed = reversals.has(Placing { owner: max(id, other), rival: min(id, other) })
      other < reaches.size and link.is_new(reaches[id], reaches[other], (id < other) != is_reversed)
    }
}

pub fn Entrance.new(id: Id, plan: Plan) -> Entrance {
  require id < plan.reaches.size
  claim result.is_new(id, plan.reaches, plan.reversals)

  var links = Map<Id, Link>()
  rivals = plan.rivals_of(id)
  for index, rival in rivals {
    invariant every other: Id { links.has(other) == rivals[..index].has(other) }

    has_tokens = plan.placing(id, rival).owner == id
    links[rival] = Link(plan.reaches[id], plan.reaches[rival], has_tokens)
  }

  Entrance { links }
}

// A train has come up to the signal.
pub fn Entrance.start(edit self, route: Sections) {
  require not @is_waiting, not @in_use.has_any(route)
  claim @is_waiting and every section: Int { @needed.has(section) == route.has(section) }

  @is_waiting = true
  @needed = route
}

// A train has left these sections.
pub fn Entrance.release(edit self, released: Sections) {
  claim every section: Int {
    @in_use.has(section) == ((old @in_use).has(section) and not released.has(section))
  }

  @in_use.remove_all(released)
}

pub fn Entrance.receive(edit self, rival: Id, message: Message) {
  claim @has_same_rivals(old self) and @has_same_trains(old self)
  claim every other: Id {
    every item: Item {
      @has(other, item)
        == ((old self).has(other, item) or (other == rival and message.carries(item)))
    }
  }

  claim every other: Id {
    @precedence_with(other)
      == if other == rival and message.passes_precedence {
        :fresh
      } else {
        (old self).precedence_with(other)
      }
  }

  edit link = @links.get(rival) else panic("only rivals send messages")
  link.receive(message)
}

// Lets the waiting train in if it has its tokens, and returns whether it did.
pub fn Entrance.try_to_enter(edit self) -> Bool {
  claim result == (old self).may_enter()

  // It takes its whole route, none of which was in use.
  claim if result {
    not @is_waiting and every section: Int {
      Int(@in_use.has(section)) == Int((old @in_use).has(section)) + Int((old @needed).has(section))
    }
  } else {
    @has_same_trains(old self)
  }

  if not @is_waiting or not @links.all((_, link) => link.admits(@needed)) { return false }
  @in_use.add_all(@needed)
  @needed = sections.empty()
  @is_waiting = false
  true
}

// What an entrance does with its precedence tokens when it has all of them.
pub type Marking = refreshed | spent

// Starts or finishes gathering the precedence tokens, and returns what it did to them, if anything.
// A train that can enter at once costs no gathering, so call this after `try_to_enter`.
pub fn Entrance.gather(edit self) -> Marking? {
  // It gathers from when a train has to wait, until that's in and it has all its precedence tokens.
  claim (result == :spent) == (old @is_gathering and not @is_waiting and (old self).has_gathered())
  claim @is_gathering == (@is_waiting or (old @is_gathering and result != :spent))

  // If it has them all sooner, the train has precedence over every rival.
  claim (result == :refreshed)
    == (@is_waiting
      and (old self).has_gathered()
      and any _, link in old @links { link.precedence == :spent })

  claim @has_same_rivals(old self) and @has_same_trains(old self)
  claim every rival: Id {
    every item: Item { @has(rival, item) == (old self).has(rival, item) }
  }

  claim every rival: Id {
    if result is some(marking) and @links.has(rival) {
      (old self).has(rival, :precedence_token)
        and @precedence_with(rival) == if marking == :spent { :spent } else { :fresh }
    } else {
      @precedence_with(rival) == (old self).precedence_with(rival)
    }
  }

  if @is_waiting { @is_gathering = true }
  if not @is_gathering or not @links.all((_, link) => link.retains_precedence_token()) {
    return none
  }

  @is_gathering = @is_waiting
  if @is_gathering and @links.all((_, link) => link.precedence == :fresh) { return none }
  for _, edit link in @links { link.mark_precedence(is_fresh: @is_gathering) }
  if @is_gathering { :refreshed } else { :spent }
}

// Returns what's due to this rival, if anything is. The caller has to deliver it.
pub fn Entrance.next_message(edit self, rival: Id) -> Message? {
  claim @has_same_rivals(old self) and @has_same_trains(old self)
  claim every other: Id {
    every item: Item {
      Int(@has(other, item))
          + Int(other == rival and result is some(message) and message.carries(item))
        == Int((old self).has(other, item))
    }
  }

  claim every item: Item {
    (result is some(message) and message.carries(item)) == (old self).owes(rival, item)
  }

  claim if result is some(message) { not message.is_empty() }

  // One message settles all that's due to this rival.
  claim every other: Id {
    every item: Item {
      @owes(other, item) == (other != rival and (old self).owes(other, item))
    }
  }

  // Only a spent precedence token is passed on.
  claim every other: Id {
    if other == rival and result is some(message) and message.passes_precedence {
      (old self).precedence_with(other) == :spent and @precedence_with(other) == :absent
    } else {
      @precedence_with(other) == (old self).precedence_with(other)
    }
  }

  edit link = @links.get(rival) else panic("only rivals get messages")
  link.next_message(@in_use, @needed, @is_gathering)
}
