const dispatcher: NodeId = 9

fn cover() -> Message { Message { id: 7, to: [0, 2], text: "Mill Road" } }

fn to_both(packet: Packet) -> List<Envelope> {
  [Envelope { from: dispatcher, to: 0, packet }, Envelope { from: dispatcher, to: 2, packet }]
}

test "the largest proposal is announced once every addressed district has answered" {
  var coordinator = Coordinator.new(dispatcher)
  expect coordinator.ask(cover()) == to_both(:ask(cover()))

  (first, second) = each((3, 5), (5, 3), (5, 5))
  expect coordinator.count(7, 0, first).is_empty()
  expect coordinator.count(7, 2, second) == to_both(:final(7, 5))
  expect coordinator.rounds.is_empty()
}

test "a repeated proposal doesn't stand in for a missing one" {
  var coordinator = Coordinator.new(dispatcher)
  _ = coordinator.ask(cover())
  expect coordinator.count(7, 0, 3).is_empty()
  expect coordinator.count(7, 0, 3).is_empty()
}

test "asking again keeps the proposals so far" {
  var coordinator = Coordinator.new(dispatcher)
  _ = coordinator.ask(cover())
  _ = coordinator.count(7, 0, 4)
  expect coordinator.ask(cover()) == to_both(:ask(cover()))
  expect coordinator.count(7, 2, 1) == to_both(:final(7, 4))
}

test "a proposal for a round that was closed or forgotten is ignored" {
  var coordinator = Coordinator.new(dispatcher)
  _ = coordinator.ask(cover())
  _ = coordinator.count(7, 0, 4)
  coordinator.close(7)
  expect coordinator.count(7, 2, 1).is_empty() and coordinator.rounds.is_empty()
}
