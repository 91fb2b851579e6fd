import random

// Takes a turn as a signal box would, but with any amount of its mail. Returns whether a train
// entered. `held` has the sections of each train that's inside, by its side's rival.
fn Pair.act_at_random(
  edit self,
  edit rng: random.Rng,
  edit trains_left: Int,
  edit held: [List<List<Size>>],
) -> Bool {
  if rng.below(2) == 0 { @swap_sides() }
  for _ in 0..rng.between(0, @near.inbox.size) { @receive() }
  edit inside = held[@near.rival]
  if not inside.is_empty() and rng.below(2) == 0 {
    var rest = inside.swap_remove(rng.below(inside.size))
    if rest.size > 1 and rng.below(2) == 0 {
      @release(rest.remove(0))
      inside.push(rest)
    } else {
      @clear(sections.of(rest))
    }
  }

  route = sections.of([rng.below(3), rng.below(3)])
  is_free = not @near.entrance.is_waiting and not @near.entrance.in_use.has_any(route)
  if is_free and trains_left > 0 and rng.below(2) == 0 {
    trains_left -= 1
    @start(route)
  }

  needed = @near.entrance.needed.list()
  has_entered = @try_to_enter()
  if has_entered { inside.push(needed) }
  @gather()
  @send()
  has_entered
}

// The claims would say little if a Pair refused the calls that a real run makes.
test "a pair takes a signal box's calls, and all its trains get through" (seed: u32) {
  var rng = random.new(seed)
  reach = sections.of([0, 1, 2])
  var pair = Pair(Plan([reach, reach]), 0, 1), trains_left = 20, entered = 0
  var held = List<List<List<Size>>>.filled(2, [])
  for _ in 0..2000 {
    if pair.act_at_random(edit rng, edit trains_left, edit held) { entered += 1 }
  }

  expect entered == 20 and pair.near.trips + pair.far.trips == 20
}
