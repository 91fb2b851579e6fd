// One entrance's end of its dealings with one rival, by the rules of Chandy and Misra's "The
// Drinking Philosophers Problem" (1984).
//
// Two rivals have one token for each section that they share (the paper's bottles), and one
// precedence token (its fork). Each token has one request slip. To ask for a token is to send its
// slip, so nobody can ask twice, and an end that has both knows that the rival is waiting.
import ./sections { SectionList, Sections, in_both, without }

// The precedence token, as one end sees it. It gives precedence only while it's fresh (the paper's
// "clean"). A spent one ("dirty") goes to the rival on request, and is fresh when it gets there.
pub type Precedence = absent | spent | fresh

// All that an entrance has to say to one rival at one moment.
pub data Message {
  tokens: SectionList,
  requests: SectionList,
  passes_precedence: Bool,
  requests_precedence: Bool,
}

// The tokens that the sender gives up although it needs them, and so asks to have back.
pub fn Message.yielded(self) -> SectionList {
  in_both(sections.of(@tokens), sections.of(@requests)).list()
}

// The tokens that the sender has no use for.
pub fn Message.given(self) -> SectionList {
  without(sections.of(@tokens), sections.of(@requests)).list()
}

// The requests for tokens that the sender didn't have.
pub fn Message.asked(self) -> SectionList {
  without(sections.of(@requests), sections.of(@tokens)).list()
}

pub type Link {
  pub readonly shared: Sections,
  pub readonly tokens: Sections,
  pub readonly slips: Sections,
  pub readonly precedence: Precedence,
  pub readonly has_precedence_slip: Bool,
}

// Each of the things that two rivals pass between them.
pub type Item = token(Int) | slip(Int) | precedence_token | precedence_slip

pub spec fn Message.carries(self, item: Item) -> Bool {
  match item {
    :token(section) => any each in @tokens { each == section }
    :slip(section) => any each in @requests { each == section }
    :precedence_token => @passes_precedence
    :precedence_slip => @requests_precedence
  }
}

pub spec fn Message.is_empty(self) -> Bool {
  not @passes_precedence and not @requests_precedence and every section: Int {
    not @carries(:token(section)) and not @carries(:slip(section))
  }
}

pub spec fn Link.has(self, item: Item) -> Bool {
  match item {
    :token(section) => @tokens.has(section)
    :slip(section) => @slips.has(section)
    :precedence_token => @precedence != :absent
    :precedence_slip => @has_precedence_slip
  }
}

pub spec fn Link.is_new(self, ours: Sections, theirs: Sections, has_tokens: Bool) -> Bool {
  @precedence == (if has_tokens { :spent } else { :absent })
    and @has_precedence_slip != has_tokens
    and every section: Int {
      @shared.has(section) == (ours.has(section) and theirs.has(section))
        and @tokens.has(section) == (@shared.has(section) and has_tokens)
        and @slips.has(section) == (@shared.has(section) and not has_tokens)
    }
}

// Takes the sections that each end's routes cross. One of the two ends has to start with all the
// tokens, and the other with all the slips.
pub fn Link.new(ours: Sections, theirs: Sections, has_tokens: Bool) -> Link {
  claim result.is_new(ours, theirs, has_tokens)

  shared = in_both(ours, theirs)
  Link {
    shared,
    tokens: if has_tokens { shared } else { sections.empty() },
    slips: if has_tokens { sections.empty() } else { shared },
    precedence: if has_tokens { :spent } else { :absent },
    has_precedence_slip: not has_tokens,
  }
}

pub fn Link.receive(edit self, message: Message) {
  claim every item: Item {
    @has(item) == ((old self).has(item) or message.carries(item))
  }

  @tokens.add_all(sections.of(message.tokens))
  @slips.add_all(sections.of(message.requests))
  if message.passes_precedence { @precedence = :fresh }
  if message.requests_precedence { @has_precedence_slip = true }
}

// The tokens that the rival is waiting for.
pub fn Link.requested(self) -> Sections { in_both(@tokens, @slips) }

pub fn Link.has_requests(self) -> Bool { @tokens.has_any(@slips) }

// The rule that settles a dispute: whether the tokens that our waiting train needs stay here.
fn Link.wins_disputes(self) -> Bool { @precedence == :fresh }

fn Link.owes_precedence(self) -> Bool { @precedence == :spent and @has_precedence_slip }

// Whether a waiting train has every token that it needs from this link, and can retain them.
pub spec fn Link.retains_all(self, in_use: Sections, needed: Sections) -> Bool {
  every section: Int {
    if @shared.has(section) and needed.has(section) {
      @tokens.has(section) and not @must_give(in_use, needed, section)
    }
  }
}

// Whether this link lets a waiting train enter. A token that we have to give up doesn't count, or
// a stream of trains could keep it for ever.
pub fn Link.admits(self, needed: Sections) -> Bool {
  claim every in_use: Sections {
    in_use.has_any(needed) or result == @retains_all(in_use, needed)
  }

  ours = in_both(@shared, needed)
  @tokens.has_all(ours) and (@wins_disputes() or not @slips.has_any(ours))
}

// Whether the precedence token is here, and doesn't have to be given up.
pub fn Link.retains_precedence_token(self) -> Bool {
  @precedence != :absent and not @owes_precedence()
}

pub fn Link.mark_precedence(edit self, is_fresh: Bool) {
  proved require @precedence != :absent

  @precedence = if is_fresh { :fresh } else { :spent }
}

// A requested token is given up unless it's in use, or is needed and we have precedence.
pub spec fn Link.must_give(self, in_use: Sections, needed: Sections, section: Int) -> Bool {
  @tokens.has(section)
    and @slips.has(section)
    and not in_use.has(section)
    and not (needed.has(section) and @precedence == :fresh)
}

// A token is asked for if it's needed, has gone or is about to, and hasn't been asked for yet.
pub spec fn Link.must_ask(self, in_use: Sections, needed: Sections, section: Int) -> Bool {
  needed.has(section)
    and @slips.has(section)
    and (not @tokens.has(section) or @must_give(in_use, needed, section))
}

// Whether this item has to go in the next message. Nothing else may.
pub spec fn Link.owes(
  self,
  item: Item,
  in_use: Sections,
  needed: Sections,
  wants_precedence: Bool,
) -> Bool {
  match item {
    :token(section) => @must_give(in_use, needed, section)
    :slip(section) => @must_ask(in_use, needed, section)
    :precedence_token => @has_precedence_slip and @precedence == :spent
    :precedence_slip => @has_precedence_slip and wants_precedence and @precedence != :fresh
  }
}

// Returns what's due to the rival, if anything is, and gives up all that the message carries.
// The entrance's trains hold `in_use`, and `needed` is the route of any train at its signal.
pub fn Link.next_message(
  edit self,
  in_use: Sections,
  needed: Sections,
  wants_precedence: Bool,
) -> Message? {
  claim every item: Item {
    (result is some(message) and message.carries(item))
      == (old self).owes(item, in_use, needed, wants_precedence)
  }

  claim if result is some(message) { not message.is_empty() }

  // What's sent is what has left this end.
  claim every item: Item {
    Int(@has(item)) + Int(result is some(message) and message.carries(item))
      == Int((old self).has(item))
  }

  var tokens = without(@requested(), in_use)
  if @wins_disputes() { tokens.remove_all(needed) }
  @tokens.remove_all(tokens)

  // This also asks to have back whatever we've just yielded.
  requests = without(in_both(@slips, needed), @tokens)
  @slips.remove_all(requests)

  passes_precedence = @owes_precedence()
  if passes_precedence { @precedence = :absent }
  requests_precedence = wants_precedence and @precedence == :absent and @has_precedence_slip
  if requests_precedence { @has_precedence_slip = false }

  due = Message {
    tokens: tokens.list(),
    requests: requests.list(),
    passes_precedence,
    requests_precedence,
  }

  if due.tokens.is_empty()
      and due.requests.is_empty()
      and not passes_precedence
      and not requests_precedence {
    return none
  }

  prove if due.tokens.size > 0 { due.carries(:token(due.tokens[0])) }
  prove if due.requests.size > 0 { due.carries(:slip(due.requests[0])) }
  due
}
