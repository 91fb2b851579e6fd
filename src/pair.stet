// The rules that depend on a wire keeping its messages in order, as claims about any two rivals.
//
// As with a Network, the program never has such a value, but each method is a call that a thread
// makes on its real Entrance. They can come in any order, and other rivals may say anything.
part proofs/message_limit, proofs/order

import ./entrance { Entrance, Id }
import ./link { Item, Message, Precedence }
import ./plan { Plan }
import ./sections { Sections }

// Credit is only there to prove the limit on messages (proofs/message_limit.stet).
type Credit = Int where 0 <= it <= 3

// A message on its way, with the credit that pays for any replies to it.
data PaidMessage { message: Message, credit: Credit }

data Side {
  entrance: Entrance,
  rival: Id,
  inbox: List<PaidMessage> = [],  // on their way here, oldest first
  trips: Int = 0,
  trains_inside: Size = 0,
  early_releases: Int = 0,  // sections that were released before their trains cleared
  messages_sent: Int = 0,
  credit: Credit = 0,
}

// Each method acts on `near`, so the sides have to be swapped for the other to act.
pub type Pair { near: Side, far: Side }
  claim @near.faces(@far) and @far.faces(@near)
  claim every item: Item {
    @near.owned(item) + @far.owned(item) == Int(@near.is_issued(item))
  }
  claim @near.is_orderly(@far) and @far.is_orderly(@near)
  claim @near.asks_for_both(@far) and @far.asks_for_both(@near)
  claim @near.can_pay(@far) and @far.can_pay(@near)
  claim @near.has_paid_inbox(@far) and @far.has_paid_inbox(@near)
  claim @near.most_messages() + @far.most_messages()
    <= 5 * (@near.trips + @far.trips) + @near.early_releases + @far.early_releases

pub proof fn trips_cost_few_messages(pair: Pair) {
  claim pair.near.messages_sent + pair.far.messages_sent
    <= 5 * (pair.near.trips + pair.far.trips) + pair.near.early_releases + pair.far.early_releases
}

// An entrance that has heard a request for a section has to pass on its precedence once it's spent.
pub proof fn spending_gives_way(pair: Pair, section: Int) {
  require pair.near.is_asked_for(section), pair.near.precedence() == :spent
  claim pair.near.entrance.owes(pair.near.rival, :precedence_token)

  prove pair.near.owned(:precedence_token) + pair.far.owned(:precedence_token) == 1
  prove pair.near.owned(:precedence_slip) + pair.far.owned(:precedence_slip) == 1
}

spec fn PaidMessage.carries(self, item: Item) -> Bool { @message.carries(item) }

spec fn Side.has(self, item: Item) -> Bool { @entrance.has(@rival, item) }

spec fn Side.incoming(self, item: Item) -> Int { @inbox.count(paid => paid.carries(item)) }

spec fn Side.owned(self, item: Item) -> Int { Int(@has(item)) + @incoming(item) }

spec fn Side.precedence(self) -> Precedence { @entrance.precedence_with(@rival) }

spec fn Side.waits_for(self, section: Int) -> Bool { @entrance.needed.has(section) }

spec fn Side.is_asked_for(self, section: Int) -> Bool {
  @has(:token(section)) and @has(:slip(section))
}

spec fn Side.faces(self, other: Side) -> Bool {
  @entrance.links.has(@rival) and every section: Int {
    @entrance.shares(@rival, section) == other.entrance.shares(other.rival, section)
  }
}

spec fn Side.is_issued(self, item: Item) -> Bool {
  match item {
    :token(section) | :slip(section) => @entrance.shares(@rival, section)
    :precedence_token | :precedence_slip => true
  }
}

pub fn Pair.new(plan: Plan, near: Id, far: Id) -> Pair {
  require near < plan.reaches.size, far < plan.reaches.size, near != far
  require plan.reaches[near].has_any(plan.reaches[far])

  Pair {
    near: Side { entrance: Entrance(near, plan), rival: far },
    far: Side { entrance: Entrance(far, plan), rival: near },
  }
}

pub fn Pair.swap_sides(edit self) { swap(edit @near, edit @far) }

pub fn Pair.start(edit self, route: Sections) {
  require not @near.entrance.is_waiting, not @near.entrance.in_use.has_any(route)

  @near.entrance.start(route)
  @near.trips += 1
  @near.credit = 3
}

pub fn Pair.try_to_enter(edit self) -> Bool {
  has_entered = @near.entrance.try_to_enter()
  if has_entered { @near.trains_inside += 1 }
  has_entered
}

// A train releases a section, and stays inside.
pub fn Pair.release(edit self, section: Size) {
  @near.entrance.release(sections.of([section]))
  @near.early_releases += 1
  @near.credit = max(@near.credit, 1)
}

// A train leaves, and releases all that it still held.
pub fn Pair.clear(edit self, released: Sections) {
  require @near.trains_inside > 0

  @near.entrance.release(released)
  @near.trains_inside -= 1
  @near.credit = max(@near.credit, 1)
}

pub fn Pair.gather(edit self) {
  proof mail_is_for_waiting_trains(@near, @far)
  proof mail_is_for_waiting_trains(@far, @near)
  if @near.entrance.gather() == :spent { @near.credit = max(@near.credit, 1) }
}

pub fn Pair.send(edit self) {
  // `SignalBox.answer_rivals` is proved to meet this.
  require not @near.entrance.is_waiting or @near.entrance.is_gathering

  spec before = self
  credit = replace(edit @near.credit, 0)
  message = @near.entrance.next_message(@near.rival) else return
  paid = PaidMessage { message, credit: credit - 1 }
  spec sent = paid
  @far.inbox.push(paid)
  @near.messages_sent += 1
  proof sending_keeps_order(before, sent, @near, @far)
  proof sending_is_paid_for(before, sent, @near, @far)
}

pub fn Pair.receive(edit self) {
  spec before = self
  paid = @near.inbox.remove(0)
  @near.entrance.receive(@near.rival, paid.message)
  @near.credit = max(@near.credit, paid.credit)

  // The rest of the inbox has moved up by one.
  prove every i in 0..@near.inbox.size { identical(@near.inbox[i], before.near.inbox[i + 1]) }
  prove identical(paid, before.near.inbox[0])
  prove every item: Item {
    @near.incoming(item) + Int(paid.carries(item)) == before.near.incoming(item)
  }

  // A request finds its token here, and a token never finds a request.
  prove if paid.carries(:precedence_slip) { @near.has(:precedence_token) }
  prove every section: Int {
    if paid.carries(:slip(section)) { @near.has(:token(section)) }
  }

  prove every section: Int {
    if @near.is_asked_for(section) {
      before.near.is_asked_for(section) or paid.carries(:slip(section))
    }
  }
}

pub fn Pair.send_elsewhere(edit self, other: Id) {
  require other != @near.rival

  _ = @near.entrance.next_message(other)
}

pub fn Pair.receive_from_elsewhere(edit self, other: Id, message: Message) {
  require other != @near.rival

  @near.entrance.receive(other, message)
}
