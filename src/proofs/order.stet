// What can be on the wires between two rivals, and in what order.
part of pair

// It asks only for tokens that it wants, and wants them until they come. A request to have one back
// never gets here before the token does.
spec fn Side.is_orderly(self, other: Side) -> Bool {
  @is_orderly_about(other, :precedence_token, :precedence_slip, @entrance.is_gathering)
    and every section: Int {
      @is_orderly_about(other, :token(section), :slip(section), @waits_for(section))
    }
}

spec fn Side.is_orderly_about(self, other: Side, token: Item, slip: Item, is_wanted: Bool) -> Bool {
  (@incoming(token) == 0 or (is_wanted and not @has(slip)))
    and (other.owned(token) == 0 or is_wanted or @has(slip))
    and @incoming(slip) <= @owned(token)
    and every i in 0..@inbox.size {
      every j in i + 1..@inbox.size { not (@inbox[i].carries(slip) and @inbox[j].carries(token)) }
    }
}

spec fn Side.has_yet_to_ask_precedence(self) -> Bool {
  @has(:precedence_slip) and not @has(:precedence_token)
}

// A request for precedence that doesn't just ask to have it back.
spec fn PaidMessage.opens_gathering(self) -> Bool {
  @carries(:precedence_slip) and not @carries(:precedence_token)
}

// Its request for precedence is never later than its request for a section.
spec fn Side.asks_for_both(self, other: Side) -> Bool {
  every section: Int {
    (if other.is_asked_for(section) {
      not @has_yet_to_ask_precedence() and every paid in other.inbox { not paid.opens_gathering() }
    })
      and every i in 0..other.inbox.size {
        if other.inbox[i].carries(:slip(section)) {
          not @has_yet_to_ask_precedence()
            and every j in i + 1..other.inbox.size { not other.inbox[j].opens_gathering() }
        }
      }
  }
}

// Section tokens and requests are only ever under way for a train that's waiting.
proof fn mail_is_for_waiting_trains(side: Side, other: Side) {
  require every item: Item { side.owned(item) + other.owned(item) <= 1 }
  require side.is_orderly(other), other.is_orderly(side)
  claim every section: Int {
    if side.is_asked_for(section) { other.waits_for(section) }
  }

  claim every i in 0..side.inbox.size {
    every section: Int {
      (if side.inbox[i].carries(:slip(section)) { other.waits_for(section) })
        and (if side.inbox[i].carries(:token(section)) { side.waits_for(section) })
    }
  }
}

// Whether these are the two sides once the near one has sent this message.
spec fn Pair.leads_to(self, sent: PaidMessage, near: Side, far: Side) -> Bool {
  identical(far.inbox, @far.inbox + [sent])
    and identical(far.entrance, @far.entrance)
    and far.rival == @far.rival
    and identical(near.inbox, @near.inbox)
    and near.entrance.has_same_trains(@near.entrance)
    and near.entrance.is_gathering == @near.entrance.is_gathering
    and (not near.entrance.is_waiting or near.entrance.is_gathering)
    and (sent.carries(:precedence_token) or near.precedence() == @near.precedence())
    and every item: Item {
      sent.carries(item) == @near.entrance.owes(@near.rival, item)
        and Int(near.has(item)) + Int(sent.carries(item)) == Int(@near.has(item))
    }
}

proof fn sending_keeps_order(before: Pair, sent: PaidMessage, near: Side, far: Side) {
  require before.leads_to(sent, near, far)
  claim every item: Item { near.owned(item) + far.owned(item) <= 1 }
  claim near.is_orderly(far) and far.is_orderly(near) and near.asks_for_both(far)

  prove every item: Item {
    if before.near.has(item) {
      near.incoming(item) == 0
        and before.far.owned(item) == 0
        and every paid in before.far.inbox { not paid.carries(item) }
    }
  }

  prove every item: Item {
    far.incoming(item) == before.far.incoming(item) + Int(sent.carries(item))
  }

  prove every item: Item { near.owned(item) + far.owned(item) <= 1 }
  prove far.is_orderly_about(near, :precedence_token, :precedence_slip, far.entrance.is_gathering)
  prove every section: Int {
    far.is_orderly_about(near, :token(section), :slip(section), far.waits_for(section))
  }

  prove near.is_orderly(far)
  prove if near.entrance.is_waiting { not near.has_yet_to_ask_precedence() }

  mail_is_for_waiting_trains(far, near)
}
