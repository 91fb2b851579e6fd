// The two ends of a link that shares sections 0 and 1.
fn pair() -> (Link, Link) {
  shared = sections.of([0, 1])
  (Link(shared, shared, has_tokens: true), Link(shared, shared, has_tokens: false))
}

// Carries a message from one end to the other, and returns the tokens and the requests in it.
fn pass(
  edit from: Link,
  edit to: Link,
  in_use: [Size] = [],
  needed: [Size] = [],
) -> (List<Size>, List<Size>) {
  message = from.next_message(sections.of(in_use), sections.of(needed), not needed.is_empty())
    else return ([], [])
  to.receive(message)
  (message.tokens, message.requests)
}

test "an end asks once, and only for the shared sections that it needs" {
  var (owner, asker) = pair()
  expect pass(edit asker, edit owner, needed: [1, 7]) == ([], [1])
  expect asker.next_message(sections.empty(), sections.of([1, 7]), true) is none
  expect owner.requested().list() == [1]
}

test "an idle end hands over what's asked for, and no more" {
  var (owner, asker) = pair()
  _ = pass(edit asker, edit owner, needed: [1])
  expect pass(edit owner, edit asker) == ([1], [])
  expect owner.tokens.list() == [0] and asker.tokens.list() == [1]
  expect owner.precedence == :absent and asker.precedence == :fresh
}

test "a token that's in use stays until it's released" {
  var (owner, asker) = pair()
  _ = pass(edit asker, edit owner, needed: [0, 1])
  expect pass(edit owner, edit asker, in_use: [0]) == ([1], [])
  expect pass(edit owner, edit asker) == ([0], [])
}

test "in a dispute, the end without precedence yields and asks again, and the other keeps" {
  var (owner, asker) = pair()
  _ = pass(edit asker, edit owner, needed: [0])
  expect pass(edit owner, edit asker, needed: [0]) == ([0], [0])
  expect asker.next_message(sections.empty(), sections.of([0]), true) is none
}
