// Replays the log of a run a second at a time, and holds it to the rules in SPEC.md. It keeps its
// own account of where everything is, and calls none of the code that makes the decisions.
import ./layout { Layout }
import ./link { Message }
import ./signal_box { Event }

// A token belongs to two entrances and a section, or to none if it's their precedence token.
data Token { low: Int, high: Int, section: Int? }

fn token(a: Int, b: Int, section: Int?) -> Token {
  Token { low: min(a, b), high: max(a, b), section }
}

fn Token.other(self, entrance: Int) -> Int { @low + @high - entrance }

// `owner` has the token, or will have once it's off the wire.
data Place {
  owner: Int,
  is_on_wire: Bool = false,
  is_requested: Bool = false,
  is_fresh: Bool = false,
}

type Inspector {
  places: Map<Token, Place> = Map(),
  waiting: Map<Int, Size> = Map(),  // trains, by entrance
  running: Map<Int, Size> = Map(),
  entered: Map<Size, Int> = Map(),  // times, by train
}

pub fn inspect(layout: Layout, events: [Event]) {
  var inspector = Inspector {}
  for first in layout.routes {
    for second in layout.routes.filter(route => route.entrance > first.entrance) {
      for section in first.sections.list().filter(each => second.sections.has(each)) {
        inspector.places[token(first.entrance, second.entrance, section)] = Place {
          owner: first.entrance,
        }

        inspector.places[token(first.entrance, second.entrance, none)] = Place {
          owner: first.entrance,
        }
      }
    }
  }

  by_time = events.group_by(event => event.time)
  for now in 0..=(events.last()?.time else 0) + layout.delay {
    for event in by_time.get(now - layout.delay) else [] {
      if event.deed is :sent(rival, message) { inspector.deliver(event.entrance, rival, message) }
    }

    inspector.watch_second(layout, by_time.get(now) else [])
    expect not inspector.has_cycle()
  }

  expect inspector.entered.size == layout.trains.size and inspector.running.is_empty()
  expect inspector.places.all((_, place) => not place.is_on_wire and not place.is_requested)
}

fn tokens_in(from: Int, to: Int, sections: [Size], has_precedence_token: Bool) -> List<Token> {
  var tokens = sections.map(section => token(from, to, section))
  if has_precedence_token { tokens.push(token(from, to, none)) }
  tokens
}

fn Inspector.deliver(edit self, from: Int, to: Int, message: Message) {
  for given in tokens_in(from, to, message.tokens.list(), message.passes_precedence) {
    expect @places[given].owner == to and @places[given].is_on_wire
    @places[given].is_on_wire = false
  }

  for wanted in tokens_in(from, to, message.requests.list(), message.requests_precedence) {
    expect @has(to, wanted) and not @places[wanted].is_requested
    @places[wanted].is_requested = true
  }
}

fn Inspector.has(self, entrance: Int, wanted: Token) -> Bool {
  @places[wanted].owner == entrance and not @places[wanted].is_on_wire
}

fn Inspector.watch_second(edit self, layout: Layout, events: [Event]) {
  for event in events { @watch_state(layout, event) }
  due = @places.keys().filter(each => @must_be_given(layout, each))
  var given = Set<Token>()
  for event in events {
    :sent(rival, message) = event.deed else continue
    for sent in tokens_in(event.entrance, rival, message.tokens.list(), message.passes_precedence) {
      expect @has(event.entrance, sent)
      @places[sent] = Place { owner: rival, is_on_wire: true, is_fresh: true }
      given.add(sent)
    }
  }

  expect given == Set.of(due)

  // Each section has one train at most, whose entrance has every token for it.
  for section in 0..layout.sections.size {
    expect @running.count((_, train) => layout.route_of(train).sections.has(section)) <= 1
  }

  for each, _ in @places {
    for entrance in [each.low, each.high] {
      if crosses(layout, @running.get(entrance), each) { expect @has(entrance, each) }
    }
  }
}

fn Inspector.watch_state(edit self, layout: Layout, event: Event) {
  match event.deed {
    :reached_signal(train) => {
      expect layout.route_of(train).entrance == event.entrance
      expect not @waiting.has(event.entrance) and not @running.has(event.entrance)
      expect event.time >= layout.trains[train].arrives
      for earlier in 0..train {
        if layout.route_of(earlier).entrance == event.entrance { expect @entered.has(earlier) }
      }

      @waiting[event.entrance] = train
    }
    :entered(train) => {
      expect @waiting.swap_remove(event.entrance) == train and not @entered.has(train)
      @running[event.entrance] = train
      @entered[train] = event.time
    }
    :cleared(train) => {
      expect @running.swap_remove(event.entrance) == train
      expect event.time == @entered[train] + layout.trains[train].run_time
    }
    :marked(marking) => for each in @places.keys() {
      if each.section is none and [each.low, each.high].has(event.entrance) {
        expect @has(event.entrance, each)
        @places[each].is_fresh = marking == :refreshed
      }
    }
    :sent(_, _) | :keeps(_, _) => {}
  }
}

fn crosses(layout: Layout, train: Size?, wanted: Token) -> Bool {
  train is some(id)
    and wanted.section is some(section)
    and layout.route_of(id).sections.has(section)
}

fn Inspector.must_be_given(self, layout: Layout, wanted: Token) -> Bool {
  place = @places[wanted]
  precedence = token(wanted.low, wanted.high, none)
  has_precedence = @has(place.owner, precedence) and @places[precedence].is_fresh
  is_using = crosses(layout, @running.get(place.owner), wanted)
  is_needed = wanted.section is none or crosses(layout, @waiting.get(place.owner), wanted)
  place.is_requested and not (is_using or (is_needed and has_precedence))
}

// Takes away entrances that nobody is ahead of, until none is left or the rest are in a cycle.
fn Inspector.has_cycle(self) -> Bool {
  var edges = @places.filter_map((each, place) => {
    if each.section is not none { return none }
    rival = each.other(place.owner)
    if place.is_fresh { (place.owner, rival) } else { (rival, place.owner) }
  })

  while edges.find_where(((ahead, _)) => edges.all(((_, behind)) => behind != ahead))
      is some(index) {
    edges.swap_remove(index)
  }

  not edges.is_empty()
}
