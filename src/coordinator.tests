const dispatcher: NodeId = 9

fn cover() -> Message { Message { id: 7, to: [0, 2], text: "Mill Road" } }

fn to_both(packet: Packet) -> List<Envelope> {
  [Envelope { from: dispatcher, to: 0, packet }, Envelope { from: dispatcher, to: 2, packet }]
}

fn announcement(final: Timestamp) -> Announcement {
  Announcement { final, sends: to_both(:outcome(7, :final(final))) }
}

test "the largest proposal is announced once every addressed district has answered" {
  var coordinator = Coordinator.new(dispatcher)
  expect coordinator.ask(cover()) == to_both(:ask(cover()))

  (first, second) = each((3, 5), (5, 3), (5, 5))
  expect coordinator.count(7, 0, first) is none
  expect coordinator.count(7, 2, second) == announcement(5)
  expect coordinator.round(7) is none
}

test "a repeated proposal doesn't stand in for a missing one" {
  var coordinator = Coordinator.new(dispatcher)
  _ = coordinator.ask(cover())
  expect coordinator.count(7, 0, 3) is none
  expect coordinator.count(7, 0, 3) is none
}

test "asking again keeps the proposals so far" {
  var coordinator = Coordinator.new(dispatcher)
  _ = coordinator.ask(cover())
  _ = coordinator.count(7, 0, 4)
  expect coordinator.retry(7) == to_both(:ask(cover()))
  expect coordinator.count(7, 2, 1) == announcement(4)
}

test "a proposal for a round that was closed or forgotten is ignored" {
  var coordinator = Coordinator.new(dispatcher)
  _ = coordinator.ask(cover())
  _ = coordinator.count(7, 0, 4)
  coordinator.close(7, :final(4))
  expect coordinator.count(7, 2, 1) is none and coordinator.round(7) is none
}

test "the sender repeats the final timestamp, in the order addressed, until all have confirmed" {
  var coordinator = Coordinator.new(dispatcher)
  _ = coordinator.ask(Message { ..cover(), to: [3, 1, 0, 2] })
  expect coordinator.repeat(7) is none
  coordinator.close(7, :final(4))

  for (district, rest) in [(3, "1 0 2"), (3, "1 0 2"), (0, "1 2"), (1, "2")] {
    coordinator.confirm(7, district)
    coordinator.close(7, :final(4))  // Being told again doesn't undo a confirmation.
    repeats = coordinator.retry(7) else panic("a district has yet to confirm")
    expect repeats.map(envelope => "{envelope.to}").join(" ") == rest
    expect repeats.all(envelope => envelope.packet == :outcome(7, :final(4)))
  }

  coordinator.confirm(7, 2)
  coordinator.close(7, :final(4))
  expect coordinator.repeat(7) is none
}

test "a district that has taken over announces only once" {
  var coordinator = Coordinator.new(0)
  _ = coordinator.ask(cover())
  _ = coordinator.count(7, 0, 4)
  expect coordinator.count(7, 2, 1)?.sends.size == 2 and coordinator.repeat(7) is none
}

test "a sender that asks for seals no longer counts proposals" {
  var coordinator = Coordinator.new(dispatcher)
  _ = coordinator.ask(cover())
  _ = coordinator.count(7, 0, 4)
  expect coordinator.ask_for_seals(cover()) == to_both(:seal(cover()))
  expect coordinator.count(7, 2, 1) is none
}

// District 3 never answers. District 0 hasn't told it, so it doesn't matter that the others have.
test "the withdrawal is announced once some district and all that it names have sealed" {
  message = Message { ..cover(), to: [0, 1, 2, 3] }
  told: List<List<NodeId>> = [[1, 2], [3], [0, 3]]
  (first, second, last) = each((0, 1, 2), (2, 0, 1), (1, 2, 0))
  var coordinator = Coordinator.new(dispatcher)
  asks = coordinator.ask_for_seals(message)
  for district in [first, second, second] {
    expect coordinator.retry(7) == asks  // Asking again keeps the seals so far.
    expect coordinator.count_seal(7, district, told[district]).is_empty()
  }

  announcements = message.to.map(to => Envelope {
    from: dispatcher,
    to,
    packet: :outcome(message.id, :withdrawn(message.to)),
  })

  expect coordinator.count_seal(7, last, told[last]) == announcements
  expect coordinator.count_seal(7, last, told[last]).is_empty()
  expect coordinator.retry(7) == announcements
}
