fn two_stations() -> Wires<Text> {
  var wires = Wires<Text>.new(List.filled_by(2, _ => tasks.Notify.new()), delay: 3)
  for id in 0..2 { expect wires.begin_turn(id) == :at(0, []) }
  wires
}

test "the clock waits for every busy station, and then jumps to what's next" {
  var wires = two_stations()
  wires.end_turn(0, [], 1000)
  expect wires.begin_turn(0) is none
  wires.end_turn(1, [], none)
  expect wires.begin_turn(1) is none
  expect wires.begin_turn(0) == :at(1000, [])
  wires.end_turn(0, [], none)
  expect wires.begin_turn(0) == :over and wires.begin_turn(1) == :over
}

test "letters arrive in order after the delay, and share a turn with an alarm" {
  var wires = two_stations()
  wires.end_turn(0, [Letter { peer: 1, message: "first" }], 1)
  wires.end_turn(1, [], 4)
  expect wires.begin_turn(0) == :at(1, [])
  wires.end_turn(0, [Letter { peer: 1, message: "second" }], none)
  expect wires.begin_turn(1) == :at(3, [Letter { peer: 0, message: "first" }])
  wires.end_turn(1, [], 4)
  expect wires.begin_turn(1) == :at(4, [Letter { peer: 0, message: "second" }])
  wires.end_turn(1, [], none)
  expect wires.begin_turn(1) == :over
}
