// What a signal box writes down as it runs, and the terms in which claims read that log.
import ./entrance { Id, Marking }
import ./layout { Layout, Seconds, TrainId }
import ./link { Message }
import ./sections { SectionList }

pub data Event { time: Seconds, entrance: Id, deed: Deed }

pub type Deed =
  | reached_signal(TrainId)
  | entered(TrainId)
  | released(TrainId, section: Size)  // Its last section has only `cleared`.
  | cleared(TrainId)
  | marked(Marking)
  | sent(rival: Id, message: Message)
  | keeps(rival: Id, KeptTokens)
  | stops_keeping(rival: Id, TrainId)  // This also comes before any change to what's kept for it.

// Tokens that a rival has asked for, and that are kept for one of our trains. If that isn't using
// them yet, we have precedence.
pub data KeptTokens { sections: SectionList, train: TrainId, is_in_use: Bool }

pub spec fn messages_in(log: [Event]) -> Int { log.count(event => event.deed is :sent(_, _)) }

pub spec fn movements_in(log: [Event]) -> [Event] {
  log.filter(event => event.deed is :entered(_) | :released(_, _) | :cleared(_))
}

// How many more times the train has entered than it has cleared.
pub spec fn times_inside(movements: [Event], train: TrainId) -> Int {
  movements.count(event => event.deed is :entered(each) and each == train)
    - movements.count(event => event.deed is :cleared(each) and each == train)
}

// Whether the train has entered over this section, and has neither released it nor cleared since.
pub spec fn shows_held(movements: [Event], layout: Layout, train: TrainId, section: Int) -> Bool {
  latest = movements.last() else return false
  match latest.deed {
    :entered(each) if each == train => layout.crosses(train, section)
    :released(each, freed) if each == train and freed == section => false
    :cleared(each) if each == train => false
    else => shows_held(movements[..movements.size - 1], layout, train, section)
  }
}
