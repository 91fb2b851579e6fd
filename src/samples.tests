// Layouts for tests. They're small and busy, so that most trains have a dispute.
import random
import ./layout { Layout }
import ./parser { parse }
import ./plan { Placing, Reversals }
import ./sections { Sections }

// Puts the entrances in a random order, which can give any start that has no cycle.
pub fn draw_reversals(edit rng: random.Rng, reaches: [Sections]) -> Reversals {
  var order = List<Size>.filled_by(reaches.size, id => id)
  rng.shuffle(edit order)
  var reversals: Reversals = Set()
  for position, owner in order {
    for rival in order[position + 1..] {
      if owner > rival and reaches[owner].has_any(reaches[rival]) {
        reversals.add(Placing { owner, rival })
      }
    }
  }

  reversals
}

// Half of the time, this adds `tokens` lines.
fn parse_with_any_start(edit rng: random.Rng, take file: Text) -> Layout {
  usual = parse(file)
  if rng.below(2) == 0 { return usual }
  for Placing { owner, rival } in draw_reversals(edit rng, usual.plan.reaches) {
    file.add("tokens with {usual.entrances[owner]} not {usual.entrances[rival]}\n")
  }

  parse(file)
}

// Returns one time, or else one for each section, which add up to the run if it's long enough.
// `sectional_halves` is the chance of the second, from 0 for never to 2 for always.
fn draw_times(
  edit rng: random.Rng,
  run_time: Int,
  section_count: Size,
  sectional_halves: Int,
) -> Text {
  if rng.below(2) >= sectional_halves { return "{run_time}" }
  var times = List.filled(section_count, 1)
  while times.sum() < run_time {
    extra = rng.between(1, run_time - times.sum())
    times[rng.below(section_count)] += extra
  }

  times.map(time => "{time}").join(" ")
}

pub fn busy_layout(seed: u32) -> Layout {
  var rng = random.new(seed)

  // Some of the sections that are used are beyond the first word of a set.
  all = List.filled_by(130, section => "S{section}")
  used = rng.sample(all, rng.between(1, 6))
  var file = "delay {rng.between(1, 4)}\nsections {all.join(" ")}\n"
  entrance_count = rng.between(2, 6)
  route_count = rng.between(2, 10)
  routes = List.filled_by(route_count, _ => rng.sample(used, rng.between(1, 3)))
  for route, crossed in routes {
    file.add("route r{route} from e{route % entrance_count} over {crossed.join(" ")}\n")
  }

  last_arrival = rng.below(150)
  longest_run = rng.between(1, 12)
  sectional_halves = rng.between(0, 2)
  for train in 0..rng.between(1, 30) {
    (route, run_time) = (rng.below(route_count), rng.between(1, longest_run))
    times = draw_times(edit rng, run_time, routes[route].size, sectional_halves)
    file.add("train t{train} on r{route} at {rng.between(0, last_arrival)} for {times}\n")
  }

  parse_with_any_start(edit rng, file)
}

// A station whose trains cross a throat quickly and then stand at a platform, so that an entrance
// often has several inside. Some routes go on over more platforms.
pub fn station_layout(seed: u32) -> Layout {
  var rng = random.new(seed)
  throat = List.filled_by(rng.between(1, 3), section => "S{section}")
  platforms = List.filled_by(rng.between(2, 6), section => "P{section}")
  var file = "delay {rng.between(1, 2)}\nsections {(platforms + throat).join(" ")}\n"
  entrance_count = rng.between(1, 3)
  for train in 0..rng.between(2, 15) {
    approach = rng.sample(throat, rng.between(0, 2))
    stops = rng.sample(platforms, if rng.below(4) == 0 { 3 } else { 1 })
    crossed = (approach + stops).join(" ")
    file.add("route r{train} from e{rng.below(entrance_count)} over {crossed}\n")
    var times = approach.map(_ => "{rng.between(1, 2)}") + stops.map(_ => "{rng.between(1, 15)}")
    if rng.below(6) == 0 { times.truncate(1) }
    file.add("train t{train} on r{train} at {rng.below(60)} for {times.join(" ")}\n")
  }

  parse_with_any_start(edit rng, file)
}

// A layout whose routes are short, so that one entrance can hold up another through a third. It has
// a few trains named t0, t1 and so on, which arrive by second 30 and may be slow. Some entrances
// also have a flood of quick trains, which would take `flood_time` on a clear line.
pub fn flooded_layout(seed: u32, flood_time: Int) -> Layout {
  var rng = random.new(seed)
  all = List.filled_by(rng.between(2, 7), section => "S{section}")
  var file = "delay {rng.between(1, 2)}\nsections {all.join(" ")}\n"
  entrance_count = rng.between(2, 6)
  route_count = 2 * entrance_count
  routes = List.filled_by(route_count, _ => rng.sample(all, rng.between(1, 2)))
  sectional_halves = rng.between(0, 2)
  for route, crossed in routes {
    file.add("route r{route} from e{route % entrance_count} over {crossed.join(" ")}\n")
    run_time = if rng.below(3) == 0 { 30 } else { rng.between(1, 5) }
    times = draw_times(edit rng, run_time, crossed.size, sectional_halves)
    file.add("train t{route} on r{route} at {rng.between(0, 30)} for {times}\n")
  }

  for flood in 0..rng.between(1, 3) {
    (route, start, run_time) = (rng.below(route_count), rng.between(0, 30), rng.between(3, 8))
    for train in 0..flood_time.ceil_div(run_time) {
      times = draw_times(edit rng, run_time, routes[route].size, sectional_halves)
      file.add("train f{flood}-{train} on r{route} at {start} for {times}\n")
    }
  }

  parse_with_any_start(edit rng, file)
}
