// Which sections each entrance can reach, and so who its rivals are.
import ./entrance { Id }
import ./sections { Sections }

pub type Plan {
  pub readonly reaches: List<Sections>,  // by entrance, all the sections that its routes cross
  users: Map<Int, List<Id>>,             // by section, the entrances that reach it
}
  claim every section: Int {
    every id: Id {
      lists(@users, section, id) == (id < @reaches.size and @reaches[id].has(section))
    }
  }

spec fn lists(users: Map<Int, List<Id>>, section: Int, id: Id) -> Bool {
  users.get(section) is some(ids) and ids.has(id)
}

pub fn Plan.new(reaches: [Sections]) -> Plan {
  claim identical(result.reaches, reaches)

  var users = Map<Int, List<Id>>()
  for id, reach in reaches { add_user(edit users, id, reach.list()) }
  Plan { reaches, users }
}

fn add_user(edit users: Map<Int, List<Id>>, id: Id, reach: [Size]) {
  claim every section: Int {
    every other: Id {
      lists(users, section, other)
        == (lists(old users, section, other)
          or (other == id and any each in reach { each == section }))
    }
  }

  for section in reach { users.get_or_insert(section, []).push(id) }
}

// Returns them in order.
pub fn Plan.rivals_of(self, id: Id) -> List<Id> {
  require id < @reaches.size
  claim every other: Id {
    result.has(other)
      == (other < @reaches.size and other != id and @reaches[other].has_any(@reaches[id]))
  }

  var rivals = List<Id>()
  reach = @reaches[id].list()
  for index, section in reach {
    invariant every other: Id {
      rivals.has(other) == any each in reach[..index] { lists(@users, each, other) }
    }

    rivals.extend(@users[section])
  }

  prove every other: Id {
    rivals.has(other) == (other < @reaches.size and @reaches[other].has_any(@reaches[id]))
  }

  rivals.retain(other => other != id)
  rivals.sort()
  rivals.dedup()
  rivals
}
