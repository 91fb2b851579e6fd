// Why a trip costs five messages with each rival at most, and one more for each early release.
//
// A train's arrival can set off three: its requests, the rival's reply, and a reply to that. Each
// reply may yield and ask again, but after the second, precedence has settled the dispute. Clearing
// can cost one more, and so can spending precedence, or releasing a section before clearing.
//
// So an arrival gives its side a *credit* of three, and each of the others gives one. It takes some
// credit to send a message, and the rest goes with the message, to pay for the replies. The rules
// here say that there's always enough.
part of pair

// Those that it has sent, and all that could follow with no new train or early release.
spec fn Side.most_messages(self) -> Int {
  yet_to_clear = @trains_inside + Int(@entrance.is_waiting)
  may_spend = @entrance.is_waiting or @entrance.is_gathering
  @messages_sent + @credit + @inbox.sum(paid => paid.credit) + yet_to_clear + Int(may_spend)
}

// The less credit it has, the less it has left to say.
spec fn Side.can_pay(self, other: Side) -> Bool {
  (@credit >= 3 or @has_asked_for_all())
    and (@credit >= 2 or every section: Int {
      if @must_yield(section) { other.has_had_its_say(@inbox, 0) }
    })
    and (@credit >= 1 or @has_nothing_to_give())
}

spec fn Side.has_asked_for_all(self) -> Bool {
  (not @entrance.is_waiting or @entrance.is_gathering)
    and not (@entrance.is_gathering and @has_yet_to_ask_precedence())
    and every section: Int {
      if @waits_for(section) and @has(:slip(section)) { @has(:token(section)) }
    }
}

spec fn Side.must_yield(self, section: Int) -> Bool {
  @is_asked_for(section) and @waits_for(section) and @precedence() != :fresh
}

spec fn Side.has_nothing_to_give(self) -> Bool {
  not (@precedence() == :spent and @has(:precedence_slip)) and every section: Int {
    if @is_asked_for(section) {
      @entrance.in_use.has(section) or (@waits_for(section) and not @must_yield(section))
    }
  }
}

// It has precedence or has asked for it, and its messages from `first` on say no more about that.
spec fn Side.has_had_its_say(self, sent: [PaidMessage], first: Int) -> Bool {
  @precedence() != :spent and not @has_yet_to_ask_precedence() and every i in 0..sent.size {
    i < first or not (sent[i].carries(:precedence_token) or sent[i].carries(:precedence_slip))
  }
}

// A message with a credit of one can only set off a reply that needs none.
spec fn Side.has_paid_inbox(self, other: Side) -> Bool {
  every i in 0..@inbox.size {
    (@inbox[i].credit <= 2)
      and (@inbox[i].credit != 1 or @is_first_reply(other, i))
      and (@inbox[i].credit != 0 or @needs_no_reply(i))
  }
}

spec fn Side.is_first_reply(self, other: Side, index: Int) -> Bool {
  require 0 <= index < @inbox.size

  every section: Int {
    if @inbox[index].carries(:slip(section)) { other.has_had_its_say(@inbox, index + 1) }
  }
}

// This message only asks to have back what it brings, and we'll have precedence when it does.
spec fn Side.needs_no_reply(self, index: Int) -> Bool {
  require 0 <= index < @inbox.size

  not @inbox[index].opens_gathering() and every section: Int {
    if @inbox[index].carries(:slip(section)) {
      @inbox[index].carries(:token(section)) and @has_precedence_by(index)
    }
  }
}

spec fn Side.has_precedence_by(self, index: Int) -> Bool {
  @owned(:precedence_token) == 1
    and @precedence() != :spent
    and every i in 0..@inbox.size { i <= index or not @inbox[i].carries(:precedence_token) }
}

// An entrance that has to yield has no precedence to keep, and asks for it if it hasn't yet.
proof fn yielding_gives_up_precedence(pair: Pair, section: Int) {
  require pair.near.must_yield(section), pair.near.entrance.is_gathering
  claim not pair.near.entrance.retains(pair.near.rival, :precedence_token)
  claim not pair.near.entrance.retains(pair.near.rival, :precedence_slip)
  claim if pair.near.credit <= 1 {
    pair.far.precedence() != :spent
      and pair.far.owned(:precedence_token) + Int(pair.near.has(:precedence_token)) == 1
  }

  if pair.near.precedence() == :spent { spending_gives_way(pair, section) }
  prove pair.near.owned(:precedence_token) + pair.far.owned(:precedence_token) == 1
}

proof fn sending_is_paid_for(before: Pair, sent: PaidMessage, near: Side, far: Side) {
  require before.leads_to(sent, near, far), sent.credit == before.near.credit - 1
  claim far.has_paid_inbox(near)

  sending_keeps_order(before, sent, near, far)
  mail_is_for_waiting_trains(far, near)
  last = before.far.inbox.size
  prove identical(far.inbox[last], sent)

  // A reply asks only for what it yields.
  prove every section: Int {
    if sent.credit <= 1 and sent.carries(:slip(section)) {
      before.near.must_yield(section) and sent.carries(:token(section))
    }
  }

  prove every section: Int {
    if sent.credit <= 1 and sent.carries(:slip(section)) {
      near.has_had_its_say(far.inbox, last + 1)
        and (sent.credit == 1 or far.has_precedence_by(last))
    }
  } by {
    yielding_gives_up_precedence(before, section)
  }

  prove if sent.credit == 1 { far.is_first_reply(near, last) }
  prove if sent.credit == 0 { far.needs_no_reply(last) }
  prove every i in 0..last {
    if far.inbox[i].credit == 1 { far.is_first_reply(near, i) }
  }

  prove every i in 0..last {
    if far.inbox[i].credit == 0 { far.needs_no_reply(i) }
  }
}
