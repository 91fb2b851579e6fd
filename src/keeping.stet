// Tracks the requested tokens that an entrance is keeping from each rival, so that its log can say
// when that changes. This is only for the report, and decides nothing.
import ./entrance { Entrance, Id }
import ./layout { TrainId }
import ./log { KeptTokens }
import ./sections { Sections, in_both }

pub type Ledger {
  kept_from: Map<Id, List<KeptTokens>> = Map(),  // by rival, as of its last update
}

pub fn Ledger.new() -> Ledger { Ledger {} }

// Both lists are in the order of their trains. If what's kept for a train changes, it's in both.
pub data Changes { ended: List<KeptTokens>, begun: List<KeptTokens> }

// Returns none if nothing was or is kept from this rival. Call it once all that's due to the rival
// has been sent. `inside` has what each train still holds, and `next_train` is the next to enter.
pub fn Ledger.update(
  edit self,
  rival: Id,
  entrance: Entrance,
  inside: Map<TrainId, Sections>,
  next_train: TrainId?,
) -> Changes? {
  link = entrance.links[rival]
  if not link.has_requests() and not @kept_from.has(rival) { return none }
  requested = link.requested()
  var current = kept_for_trains_inside(requested, inside)
  if requested.has_any(entrance.needed) {
    train = next_train else panic("only a train at the signal needs anything")
    disputed = in_both(requested, entrance.needed).list()
    current.push(KeptTokens { sections: disputed, train, is_in_use: false })
  }

  previous = @kept_from.swap_remove(rival) else List<KeptTokens>()
  changes = Changes { ended: without(previous, current), begun: without(current, previous) }
  if not current.is_empty() { @kept_from[rival] = current }
  changes
}

// Returns them in the order of their trains.
fn kept_for_trains_inside(requested: Sections, inside: Map<TrainId, Sections>) -> List<KeptTokens> {
  var kept = List<KeptTokens>()
  for train, held in inside {
    if not requested.has_any(held) { continue }
    kept.push(KeptTokens { sections: in_both(held, requested).list(), train, is_in_use: true })
  }

  kept.sort_by(each => each.train)
  kept
}

// Those of `these` that aren't among `those`, which have to be in the order of their trains.
fn without(these: [KeptTokens], those: [KeptTokens]) -> List<KeptTokens> {
  these.filter(kept => those.get(those.partition_point(each => each.train < kept.train)) != kept)
}
