// A junction and its trains.
import ./entrance { Id }
import ./plan { Plan, Reversals }
import ./sections { Sections }

// A time or a length of time, in simulated seconds.
pub type Seconds = Int

// A train's position in `Layout.trains`.
pub type TrainId = Size

pub data Route {
  name: Text,
  entrance: Id,
  sections: Sections,
  path: List<Size>,  // the same sections, in the order of travel
}

pub data Train {
  name: Text,
  route: Size,
  arrives: Seconds,
  times: List<Seconds>,  // one for the whole route, or one for each section of its path
}

pub fn Train.run_time(self) -> Seconds { @times.sum() }

// Whether it releases its route a section at a time, and not all at once as it clears.
pub fn Train.is_sectional(self) -> Bool { @times.size > 1 }

// The routes of a layout that's still being read, and what each entrance reaches by them.
pub type RouteTable {
  pub readonly routes: List<Route>,
  pub readonly reaches: List<Sections>,  // by entrance, all the sections that its routes cross
}
  claim covers(@reaches, @routes)

// A section that was left out of a reach would have no token to keep two trains off it.
pub spec fn covers(reaches: [Sections], routes: [Route]) -> Bool {
  every route in routes {
    route.entrance < reaches.size and every section: Int {
      if route.sections.has(section) { reaches[route.entrance].has(section) }
    }
  }
}

pub fn RouteTable.new() -> RouteTable { RouteTable { routes: [], reaches: [] } }

pub fn RouteTable.add(edit self, take route: Route) {
  @reaches.grow_to(route.entrance + 1, sections.empty())
  @reaches[route.entrance].add_all(route.sections)
  @routes.push(route)
}

pub fn RouteTable.are_rivals(self, a: Id, b: Id) -> Bool {
  a != b and @reaches[a].has_any(@reaches[b])
}

pub type Layout {
  pub readonly sections: List<Text>,
  pub readonly entrances: List<Text>,
  pub readonly routes: List<Route>,
  pub readonly trains: List<Train>,  // in order of arrival, and in the file's order where they tie
  pub readonly delay: Seconds,       // how long a message takes
  pub readonly plan: Plan,
}
  claim @plan.reaches.size == @entrances.size and covers(@plan.reaches, @routes)

// Takes the trains in the file's order. Fails with a Cycle, as making a Plan does.
pub fn Layout.new(
  take sections: List<Text>,
  take entrances: List<Text>,
  take route_table: RouteTable,
  take trains: List<Train>,
  delay: Seconds,
  take reversals: Reversals,
) -> Layout {
  require route_table.reaches.size == entrances.size
  claim if succeeds { identical(result.plan.reversals, old reversals) }

  RouteTable { routes, reaches } = take route_table
  plan = Plan(reaches, reversals)
  trains.sort_by_int(train => train.arrives)
  Layout { sections, entrances, routes, trains, delay, plan }
}

pub fn Layout.route_of(self, train: TrainId) -> read Route { @routes[@trains[train].route] }

pub fn Layout.hold_whole_routes(edit self) {
  // Each train is left with only the sum of its times, and nothing else changes.
  claim identical(self, Layout { ..old self, trains: @trains }) and @trains.size == old @trains.size
  claim every id, before in old @trains {
    @trains[id].times.size == 1
      and @trains[id].times[0] == before.times.sum()
      and @trains[id] == Train { ..before, times: @trains[id].times }
  }

  for edit train in @trains { train.times = [train.run_time()] }
}

pub fn Layout.trains_by_entrance(self) -> List<List<TrainId>> {
  // Each entrance gets all of its own trains, in order, and no others.
  claim result.size == @entrances.size
  claim every id in 0..result.size { @are_trains_of(result[id], id) }

  var trains = List<List<TrainId>>.filled(@entrances.size, [])
  for train in 0..@trains.size { trains[@route_of(train).entrance].push(train) }
  trains
}

pub spec fn Layout.are_trains_of(self, trains: [TrainId], entrance: Id) -> Bool {
  trains == range_list(0, @trains.size).filter(train => @comes_from(train, entrance))
    and every i in 0..trains.size {
      every j in 0..i { trains[j] < trains[i] }
    }
}

pub spec fn Layout.comes_from(self, train: Int, entrance: Id) -> Bool {
  @trains.get(train) is some(found) and @routes.get(found.route)?.entrance == entrance
}

pub spec fn Layout.crosses(self, train: Int, section: Int) -> Bool {
  @trains.get(train) is some(found)
    and @routes.get(found.route) is some(route)
    and route.sections.has(section)
}

pub fn Layout.section_names(self, these: [Size]) -> Text {
  these.map(section => @sections[section][..]).join(" ")
}
