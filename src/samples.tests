// Layouts for tests. They're small and busy, so that most trains have a dispute.
import random
import ./layout { Layout, parse }

pub fn busy_layout(seed: u32) -> Layout {
  var rng = random.new(seed)

  // Some of the sections that are used are beyond the first word of a set.
  all = List.filled_by(130, section => "S{section}")
  used = rng.sample(all, rng.between(1, 6))
  var file = "delay {rng.between(1, 4)}\nsections {all.join(" ")}\n"
  entrance_count = rng.between(2, 6)
  route_count = rng.between(2, 10)
  for route in 0..route_count {
    crossed = rng.sample(used, rng.between(1, 3)).join(" ")
    file.add("route r{route} from e{route % entrance_count} over {crossed}\n")
  }

  last_arrival = rng.below(150)
  longest_run = rng.between(1, 12)
  for train in 0..rng.between(1, 30) {
    file.add("train t{train} on r{rng.below(route_count)} at {rng.between(0, last_arrival)} ")
    file.add("for {rng.between(1, longest_run)}\n")
  }

  parse(file)
}
