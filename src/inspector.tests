// Replays the log of a run a second at a time, and holds it to the rules in SPEC.md and NOTES.md.
// It keeps its own account of where everything is, and calls none of the code that makes the
// decisions. In each second, all that the rules call for has to happen, and nothing else may.
import ./entrance { Marking }
import ./layout { Layout }
import ./link { Message }
import ./log { Event }
import ./plan { Placing }

// A token belongs to two entrances and a section, or to none if it's their precedence token.
data Token { low: Int, high: Int, section: Int? }

fn token(a: Int, b: Int, section: Int?) -> Token {
  Token { low: min(a, b), high: max(a, b), section }
}

fn Token.other(self, entrance: Int) -> Int { @low + @high - entrance }

// How far a request for a token has got.
type Request = unsent | on_wire | heard

// `owner` has the token, or will have once it's off the wire.
data Place {
  owner: Int,
  is_on_wire: Bool = false,
  request: Request = :unsent,
  is_fresh: Bool = false,
  was_yielded: Bool = false,  // Its last owner's train was waiting for it when it left.
}

// Why a train is waiting in one second, in the report's words. It names one section at most.
pub data Reason { train: Text, second: Int, words: Text }

type Inspector {
  places: Map<Token, Place> = Map(),
  waiting: Map<Int, Size> = Map(),  // trains, by entrance
  running: Map<Size, List<Size>> = Map(),  // the sections that each train inside still holds
  entered: Map<Size, Int> = Map(),  // times, by train
  gathering: Set<Int> = Set(),  // entrances that have had a train wait since they last spent
  held_at_first: Map<Size, List<(Size, Size)>> = Map(),  // by train, when it stopped queuing
  reasons: List<Reason> = [],
}

// Returns a reason for each second in which a train queues, and for each token that it then lacks.
pub fn inspect(layout: Layout, events: [Event]) -> ignorable List<Reason> {
  var inspector = Inspector {}
  for first in layout.routes {
    for second in layout.routes.filter(route => route.entrance > first.entrance) {
      is_reversed =
        layout.plan.reversals.has(Placing { owner: second.entrance, rival: first.entrance })
      owner = if is_reversed { second.entrance } else { first.entrance }
      for section in first.sections.list().filter(each => second.sections.has(each)) {
        inspector.places[token(first.entrance, second.entrance, section)] = Place { owner }
        inspector.places[token(first.entrance, second.entrance, none)] = Place { owner }
      }
    }
  }

  by_time = events.group_by(event => event.time)
  for now in 0..=(events.last()?.time else 0) + layout.delay {
    for event in by_time.get(now - layout.delay) else [] {
      if event.deed is :sent(rival, message) { inspector.deliver(event.entrance, rival, message) }
    }

    inspector.watch_second(layout, now, by_time.get(now) else [])
    expect not inspector.has_cycle()
    inspector.explain_waits(layout, now)
  }

  expect inspector.entered.size == layout.trains.size and inspector.running.is_empty()
  expect inspector.places.all((_, place) => not place.is_on_wire and place.request == :unsent)
  take inspector.reasons
}

fn tokens_in(from: Int, to: Int, sections: [Size], has_precedence_token: Bool) -> List<Token> {
  var tokens = sections.map(section => token(from, to, section))
  if has_precedence_token { tokens.push(token(from, to, none)) }
  tokens
}

fn Inspector.deliver(edit self, from: Int, to: Int, message: Message) {
  for given in tokens_in(from, to, message.tokens, message.passes_precedence) {
    expect @places[given].owner == to and @places[given].is_on_wire
    @places[given].is_on_wire = false
  }

  for wanted in tokens_in(from, to, message.requests, message.requests_precedence) {
    expect @has(to, wanted) and @places[wanted].request == :on_wire
    @places[wanted].request = :heard
  }
}

fn Inspector.has(self, entrance: Int, wanted: Token) -> Bool {
  @places[wanted].owner == entrance and not @places[wanted].is_on_wire
}

fn Inspector.watch_second(edit self, layout: Layout, now: Int, events: [Event]) {
  @expect_releases_first(events)
  for event in events { @watch_train(layout, event) }
  @expect_punctual_releases(layout, now)
  @expect_no_dawdling(layout, now)
  for entrance in 0..layout.entrances.size { @watch_marking(layout, entrance, events) }
  @watch_tokens(layout, events)
  @watch_requests(layout, events)
  expect_no_spare_message(events)
  expect_one_rival_after_another(events)
  @expect_safe_running(layout)
}

fn Inspector.watch_tokens(edit self, layout: Layout, events: [Event]) {
  due = @places.keys().filter(each => @must_be_given(layout, each))
  var given = Set<Token>()
  for event in events {
    :sent(rival, message) = event.deed else continue
    for sent in tokens_in(event.entrance, rival, message.tokens, message.passes_precedence) {
      expect @has(event.entrance, sent)
      was_yielded = crosses(layout, @waiting.get(event.entrance), sent)
      @places[sent] = Place { owner: rival, is_on_wire: true, is_fresh: true, was_yielded }
      given.add(sent)
    }
  }

  expect given == Set.of(due)
}

// An entrance asks at once for each token that it lacks and wants, and only once.
fn Inspector.watch_requests(edit self, layout: Layout, events: [Event]) {
  due = @places.filter_map((each, place) => {
    asker = each.other(place.owner)
    is_wanted =
      crosses(layout, @waiting.get(asker), each) or (each.section is none and @gathering.has(asker))
    if is_wanted and place.request == :unsent { each } else { none }
  })

  var asked = Set<Token>()
  for Event { entrance, deed, .. } in events {
    :sent(rival, message) = deed else continue
    for wanted in tokens_in(entrance, rival, message.requests, message.requests_precedence) {
      expect @places[wanted].owner == rival
      @places[wanted].request = :on_wire
      asked.add(wanted)
    }
  }

  expect asked == Set.of(due)
}

// No message is empty, and no two in one second could have gone as one.
fn expect_no_spare_message(events: [Event]) {
  var used_wires = Set<(Int, Int)>()
  for event in events {
    :sent(rival, message) = event.deed else continue
    expect used_wires.add((event.entrance, rival))
    expect message.passes_precedence
      or message.requests_precedence
      or message.tokens.size + message.requests.size > 0
  }
}

// Each rival's message comes first, and then what's kept from it, in the trains' order.
fn expect_one_rival_after_another(events: [Event]) {
  var order = List<(Int, Int, Int)>()
  for Event { entrance, deed, .. } in events {
    if deed is :sent(rival, _) { order.push((entrance, rival, -1)) }
    if deed is :keeps(rival, kept) { order.push((entrance, rival, kept.train)) }
  }

  expect order.is_sorted()
}

// An entrance that has gathered its precedence tokens has them fresh until its train is in, and
// then spends them.
fn Inspector.watch_marking(edit self, layout: Layout, entrance: Int, events: [Event]) {
  is_waiting = @waiting.has(entrance)
  if is_waiting { @gathering.add(entrance) }
  tokens = @tokens_of(entrance).filter(each => each.section is none)
  var due = List<Marking>()
  if @gathering.has(entrance) and tokens.all(each => @can_count_on(layout, entrance, each)) {
    if not is_waiting {
      due.push(:spent)
      @gathering.swap_remove(entrance)
    } else if tokens.any(each => not @places[each].is_fresh) {
      due.push(:refreshed)
    }

    for each in tokens { @places[each].is_fresh = is_waiting }
  }

  logged = events.filter_map(event => {
    if event.entrance == entrance and event.deed is :marked(marking) { marking } else { none }
  })

  expect logged == due
}

// They come first in an entrance's second, in the order that their trains entered.
fn Inspector.expect_releases_first(self, events: [Event]) {
  order = events.map(event => match event.deed {
    :released(train, _) | :cleared(train) => (event.entrance, @entered[train])
    else => (event.entrance, event.time)
  })

  expect order.is_sorted()
}

// A train holds each section from entering until exactly its release.
fn Inspector.expect_punctual_releases(self, layout: Layout, now: Int) {
  for train, entered in @entered {
    times = layout.trains[train].times
    var due = List<Size>()
    for index, section in layout.route_of(train).path {
      if now < entered + times.first_items(index + 1).sum() { due.push(section) }
    }

    if due.is_empty() { expect not @running.has(train) } else { expect @running[train] == due }
  }
}

// The train from this entrance that holds the token's section.
fn Inspector.user_of(self, layout: Layout, entrance: Int, wanted: Token) -> Size? {
  section = try wanted.section
  for train, held in @running {
    if layout.route_of(train).entrance == entrance and held.has(section) { return train }
  }

  none
}

// No train is left short of a free signal, or at a signal that it could pass.
fn Inspector.expect_no_dawdling(self, layout: Layout, now: Int) {
  for id, train in layout.trains {
    if train.arrives > now or @entered.has(id) { continue }
    entrance = layout.route_of(id).entrance
    expect @waiting.get(entrance) == id or not @may_come_to_signal(layout, id)
  }

  for _, train in @waiting { expect not @may_enter(layout, train) }
}

fn Inspector.may_come_to_signal(self, layout: Layout, train: Size) -> Bool {
  @queues_behind(layout, train) is none and @held_by_own_trains(layout, train).is_empty()
}

// The train just ahead, if it hasn't released its first section.
fn Inspector.queues_behind(self, layout: Layout, train: Size) -> Size? {
  entrance = layout.route_of(train).entrance
  ahead = try layout.trains[..train].find_last_where(
    each => layout.routes[each.route].entrance == entrance
  )
  if not @entered.has(ahead) { return ahead }
  if (try @running.get(ahead)) == layout.route_of(ahead).path { ahead } else { none }
}

// Each section of this train's route that one from its entrance holds, after that holder.
fn Inspector.held_by_own_trains(self, layout: Layout, train: Size) -> List<(Size, Size)> {
  route = layout.route_of(train)
  var found = List<(Size, Size)>()
  for other, held in @running {
    if layout.route_of(other).entrance != route.entrance { continue }
    for section in held.filter(each => route.sections.has(each)) { found.push((other, section)) }
  }

  found
}

fn Inspector.may_enter(self, layout: Layout, train: Size) -> Bool {
  entrance = layout.route_of(train).entrance
  @tokens_for(layout, train).all(each => @can_count_on(layout, entrance, each))
}

fn Inspector.can_count_on(self, layout: Layout, entrance: Int, wanted: Token) -> Bool {
  @has(entrance, wanted) and not @must_be_given(layout, wanted)
}

// All the tokens between this entrance and its rivals, wherever they are.
fn Inspector.tokens_of(self, entrance: Int) -> List<Token> {
  @places.keys().filter(each => each.low == entrance or each.high == entrance)
}

fn Inspector.tokens_for(self, layout: Layout, train: Size) -> List<Token> {
  @tokens_of(layout.route_of(train).entrance).filter(each => crosses(layout, train, each))
}

// Each section has one train at most, whose entrance has every token for it.
fn Inspector.expect_safe_running(self, layout: Layout) {
  for section in 0..layout.sections.size {
    expect @running.count((_, held) => held.has(section)) <= 1
  }

  for each, _ in @places {
    for entrance in [each.low, each.high] {
      if @user_of(layout, entrance, each) is not none { expect @has(entrance, each) }
    }
  }
}

fn Inspector.watch_train(edit self, layout: Layout, event: Event) {
  match event.deed {
    :reached_signal(train) => {
      expect layout.route_of(train).entrance == event.entrance
      expect not @waiting.has(event.entrance)
      expect @may_come_to_signal(layout, train)
      expect event.time >= layout.trains[train].arrives
      for earlier in 0..train {
        if layout.route_of(earlier).entrance == event.entrance { expect @entered.has(earlier) }
      }

      @waiting[event.entrance] = train
    }
    :entered(train) => {
      expect @may_enter(layout, train)
      expect @waiting.swap_remove(event.entrance) == train and not @entered.has(train)
      @running[train] = layout.route_of(train).path
      @entered[train] = event.time
    }
    :released(train, section) => {
      expect layout.route_of(train).entrance == event.entrance
        and layout.trains[train].times.size > 1
      expect @running[train].remove(0) == section and not @running[train].is_empty()
    }
    :cleared(train) => {
      expect layout.route_of(train).entrance == event.entrance
      expect @running.swap_remove(train) is not none
      expect event.time == @entered[train] + layout.trains[train].run_time()
    }
    :marked(_) | :sent(_, _) | :keeps(_, _) | :stops_keeping(_, _) => {}
  }
}

fn crosses(layout: Layout, train: Size?, wanted: Token) -> Bool {
  train is some(id)
    and wanted.section is some(section)
    and layout.route_of(id).sections.has(section)
}

fn Inspector.must_be_given(self, layout: Layout, wanted: Token) -> Bool {
  place = @places[wanted]
  precedence = token(wanted.low, wanted.high, none)
  has_precedence = @has(place.owner, precedence) and @places[precedence].is_fresh
  is_using = @user_of(layout, place.owner, wanted) is not none
  is_needed = wanted.section is none or crosses(layout, @waiting.get(place.owner), wanted)
  place.request == :heard and not (is_using or (is_needed and has_precedence))
}

// Takes away entrances that nobody is ahead of, until none is left or the rest are in a cycle.
fn Inspector.has_cycle(self) -> Bool {
  var edges = @places.filter_map((each, place) => {
    if each.section is not none { return none }
    rival = each.other(place.owner)
    if place.is_fresh { (place.owner, rival) } else { (rival, place.owner) }
  })

  while edges.find_where(((ahead, _)) => edges.all(((_, behind)) => behind != ahead))
      is some(index) {
    edges.swap_remove(index)
  }

  not edges.is_empty()
}

fn Inspector.explain_waits(edit self, layout: Layout, second: Int) {
  for id, train in layout.trains {
    if train.arrives > second or @entered.has(id) { continue }
    entrance = layout.route_of(id).entrance
    sentences: List<Text> = if @waiting.get(entrance) == id {
      @tokens_for(layout, id).filter_map(each => @why_lacking(layout, entrance, each))
    } else if @queues_behind(layout, id) is some(ahead) {
      ["it queues behind {layout.trains[ahead].name}"]
    } else {
      @why_following(layout, id)
    }

    for words in sentences { @reasons.push(Reason { train: train.name, second, words }) }
  }
}

// All that a train held at first is named, until it has released the last of it.
fn Inspector.why_following(edit self, layout: Layout, train: Size) -> List<Text> {
  held = @held_by_own_trains(layout, train)
  @held_at_first.get_or_insert(train, held).filter_map(((holder, section)) => {
    if held.all(((other, _)) => other != holder) { return none }
    "it waits for {layout.trains[holder].name} to release {layout.sections[section]}"
  })
}

// Returns none if the entrance has the token.
fn Inspector.why_lacking(self, layout: Layout, entrance: Int, wanted: Token) -> Text? {
  if @has(entrance, wanted) { return none }
  place = @places[wanted]
  rival = wanted.other(entrance)
  (ours, theirs) = (layout.entrances[entrance], layout.entrances[rival])
  section = layout.sections[try wanted.section]
  if place.owner == entrance {
    "{theirs} sends {section}"
  } else if place.is_on_wire and place.was_yielded {
    "{ours} lacks precedence, so it yields {section} to {theirs} and asks again"
  } else if place.request == :on_wire {
    "{ours} asks {theirs} for {section}"
  } else if @user_of(layout, rival, wanted) is some(train) {
    "{theirs} keeps {section}: in use by {layout.trains[train].name}"
  } else {
    name = layout.trains[@waiting[rival]].name
    "{theirs} keeps {section}: needed for {name}, which has precedence"
  }
}
