import random

// Takes a turn as a signal box would, but with any amount of its mail. Returns whether a train
// entered.
fn Pair.act_at_random(edit self, edit rng: random.Rng, edit trains_left: Int) -> Bool {
  if rng.below(2) == 0 { @swap_sides() }
  for _ in 0..rng.between(0, @near.inbox.size) { @receive() }
  if @near.entrance.phase == :running and rng.below(2) == 0 { @clear() }
  if @near.entrance.phase == :idle and trains_left > 0 and rng.below(2) == 0 {
    trains_left -= 1
    @start(sections.of([rng.below(3), rng.below(3)]))
  }

  has_entered = @try_to_enter()
  @gather()
  @send()
  has_entered
}

// The claims would say little if a Pair refused the calls that a real run makes.
test "a pair takes a signal box's calls, and all its trains get through" (seed: u32) {
  var rng = random.new(seed)
  reach = sections.of([0, 1, 2])
  var pair = Pair([reach, reach], 0, 1), trains_left = 20, entered = 0
  for _ in 0..2000 {
    if pair.act_at_random(edit rng, edit trains_left) { entered += 1 }
  }

  expect entered == 20 and pair.near.trips + pair.far.trips == 20
}
