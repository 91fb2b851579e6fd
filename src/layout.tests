// Layouts that are put together by hand, to compare with what the parser makes of their files.
import random

pub const some_names: List<Text> = ["A", "a", "over", "7", "Köln", "Orléans", "서울"]

// Returns a layout, and the lines of a file that describes it.
pub fn draw_layout(edit rng: random.Rng, names: [Text] = some_names) -> (Layout, List<Text>) {
  section_names = rng.sample(names, rng.between(1, 4))
  entrances = rng.sample(names, rng.between(1, 3))
  delay = rng.between(1, 9)
  var lines = section_names.map(name => "sections {name}")
  lines.push("delay {delay}")

  var routes = List<Route>()
  for index, name in rng.sample(names, rng.between(entrances.size, 6)) {
    entrance = index % entrances.size
    crossed = rng.sample(List<Size>.filled_by(section_names.size, id => id), rng.between(1, 3))
    crossed_names = crossed.map(id => section_names[id]).join(" ")
    lines.push("route {name} from {entrances[entrance]} over {crossed_names}")
    routes.push(Route { name, entrance, sections: sections.of(crossed), path: crossed })
  }

  var trains = List<Train>()
  for name in rng.sample(names, rng.below(6)) {
    (route, arrives) = (rng.below(routes.size), rng.below(4))
    time_count = if rng.below(2) == 0 { 1 } else { routes[route].path.size }
    times = List.filled_by(time_count, _ => rng.between(1, 99))
    written = times.map(time => "{time}").join(" ")
    lines.push("train {name} on {routes[route].name} at {arrives} for {written}")
    trains.push(Train { name, route, arrives, times })
  }

  trains.sort_by(train => train.arrives)
  reaches = List.filled_by(entrances.size, id => {
    sections.of(routes.filter(route => route.entrance == id).flat_map(route => route.path))
  })

  (Layout { sections: section_names, entrances, routes, trains, delay, plan: Plan(reaches) }, lines)
}

pub fn set_reversals(edit layout: Layout, reversals: Reversals) {
  layout.plan = Plan(layout.plan.reaches, reversals)
}
