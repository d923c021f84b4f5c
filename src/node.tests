import ./protocol { Request }

const north: NodeId = 0
const east: NodeId = 1
const ana: NodeId = 2

fn cover() -> Message { Message { id: 7, to: [north, east], text: "Mill Road" } }

fn withdrawal(message: Message) -> Packet { :outcome(message.id, :withdrawn(message.to)) }

fn to_north(sender: NodeId, packet: Packet) -> Envelope {
  Envelope { from: sender, to: north, packet }
}

fn from_north(to: NodeId, packet: Packet) -> Envelope { Envelope { from: north, to, packet } }

fn north_having_proposed() -> Node {
  var node = Node.new(north)
  _ = node.receive(to_north(ana, :ask(cover())))
  node
}

test "a district answers with a proposal, and starts one timer" {
  var node = Node.new(north)
  sends: List<Envelope> = [from_north(ana, :proposal(7, 1))]
  expect node.receive(to_north(ana, :ask(cover()))) == Effects { sends, timers: [7] }
  expect node.receive(to_north(ana, :ask(cover()))) == Effects { sends }
}

test "a district that knows the final timestamp passes it on, and stops chasing it" {
  var node = north_having_proposed()
  _ = node.time_out(7)
  _ = node.receive(to_north(ana, :outcome(7, :final(4))))
  expect node.ledger.delivered == [(4, 7)]
  expect node.receive(to_north(east, :ask(cover()))).sends
    == [from_north(east, :outcome(7, :final(4)))]
  expect node.time_out(7) == Effects {} and node.restart() == Effects {}
}

test "a district confirms each final timestamp from the sender, and none from a district" {
  var node = Node.new(north)
  is_stuck = each(false, true)
  if is_stuck {
    _ = node.receive(to_north(ana, :ask(Message { ..cover(), id: 6 })))
  }

  _ = node.receive(to_north(ana, :ask(cover())))

  for sender in [each(ana, east, north), ana, east, ana] {
    sends: List<Envelope> = if sender == ana { [from_north(ana, :confirm(7))] } else { [] }
    expect node.receive(to_north(sender, :outcome(7, :final(4)))) == Effects { sends }
    expect node.ledger.delivered.size == if is_stuck { 0 } else { 1 }
  }
}

test "a district finishes the exchange when the sender goes quiet" {
  var node = north_having_proposed()
  asks = [north, east].map(district => from_north(district, :ask(cover())))
  expect node.time_out(7) == Effects { sends: asks, timers: [7] }

  _ = node.receive(to_north(north, :proposal(7, 1)))
  expect node.receive(to_north(east, :proposal(7, 3))).sends
    == [north, east].map(district => from_north(district, :outcome(7, :final(3))))
}

test "a restart keeps the proposal and forgets the round" {
  var node = north_having_proposed()
  _ = node.time_out(7)
  expect node.restart() == Effects { timers: [7] } and node.coordinator.stages.is_empty()
  expect node.receive(to_north(east, :ask(cover()))).sends == [from_north(east, :proposal(7, 1))]
}

test "a dispatcher asks again until it's told the final timestamp, and then repeats that" {
  var node = Node.new(ana)
  first = node.send(cover())
  expect first.sends.map(envelope => envelope.to) == [north, east]
  expect node.time_out(7) == first

  expect node.receive(from_north(ana, :outcome(7, :final(4)))) == Effects {}
  sends = [north, east].map(to => Envelope { from: ana, to, packet: :outcome(7, :final(4)) })
  expect node.time_out(7) == Effects { sends, timers: [7] }

  if each(false, true) {
    expect node.restart() == Effects {}
    _ = node.receive(from_north(ana, :outcome(7, :final(4))))
  } else {
    for from in [north, east] {
      expect node.receive(Envelope { from, to: ana, packet: :confirm(7) }) == Effects {}
    }
  }

  expect node.time_out(7) == Effects {} and node.ledger.delivered.is_empty()
}

fn cancel() -> Message {
  Message { ..cover(), id: 8, cancels: Request { id: 7, to: cover().to } }
}

test "a request that's recovered from a cancellation keeps all of its own districts" {
  message = Message { ..cancel(), to: [north] }
  var node = Node.new(north)
  expect node.receive(to_north(ana, :ask(message))).timers == [7, 8]
  expect node.time_out(7).sends == [north, east].map(to => from_north(to, :ask(cover())))
  expect node.time_out(8).sends == [from_north(north, :ask(message))]
}

test "a district drops a withdrawn message, heard or not, and confirms only to the sender" {
  var node = each(Node.new(north), north_having_proposed())
  _ = node.time_out(7)
  for sender in [each(ana, east), ana, east] {
    sends: List<Envelope> = if sender == ana { [from_north(ana, :confirm(7))] } else { [] }
    expect node.receive(to_north(sender, withdrawal(cover()))) == Effects { sends }
    expect node.ledger.dropped.keys() == [7]
  }

  expect node.time_out(7) == Effects {} and node.restart() == Effects {}
  for message in [cover(), cancel()] {
    expect node.receive(to_north(east, :ask(message)))
      == Effects { sends: [from_north(east, withdrawal(message))] }
  }

  expect node.ledger.dropped.keys() == [7, 8]
}

test "a cancellation that's dropped with its request isn't chased, and its sender is let off" {
  var node = Node.new(north)
  _ = node.receive(to_north(ana, :ask(cancel())))
  _ = node.time_out(8)
  _ = node.receive(to_north(east, withdrawal(cover())))
  expect node.time_out(8) == Effects {}
  expect node.receive(to_north(ana, :outcome(8, :final(2)))).sends == [from_north(ana, :confirm(8))]
  expect node.ledger.delivered.is_empty()
}

test "a withdrawn cancellation doesn't bring its request, or keep it out" {
  var node = Node.new(north)
  _ = node.receive(to_north(ana, withdrawal(cancel())))
  _ = node.receive(to_north(ana, :ask(cancel())))
  expect node.ledger.entries.is_empty()
  expect node.receive(to_north(ana, :ask(cover()))).sends == [from_north(ana, :proposal(7, 1))]
}

test "a dispatcher that's told of a withdrawal repeats it until it's confirmed" {
  var node = Node.new(ana)
  _ = node.send(cancel())
  expect node.receive(from_north(ana, withdrawal(cancel()))) == Effects {}
  sends = [north, east].map(to => Envelope { from: ana, to, packet: withdrawal(cancel()) })
  expect node.time_out(8) == Effects { sends, timers: [8] }

  for from in [north, east] {
    _ = node.receive(Envelope { from, to: ana, packet: :confirm(8) })
  }

  expect node.time_out(8) == Effects {} and node.ledger.dropped.is_empty()
}

fn Node.answer_to(edit self, asker: NodeId, question: Packet) -> Packet {
  [reply] = @receive(to_north(asker, question)).sends else panic("a question gets one answer")
  expect reply.to == asker
  reply.packet
}

test "a district that has told no other district drops a message that it's asked to seal" {
  var node = Node.new(north)
  for asker in [ana, north][..each(0..=2)] { _ = node.answer_to(asker, :ask(cover())) }
  expect node.answer_to(each(ana, east), :seal(cover())) == withdrawal(cover())
  expect node.ledger.dropped.has(7) and node.ledger.blocker() is none
}

test "a district that has told another seals the message, which can still be delivered" {
  var node = north_having_proposed()
  _ = node.answer_to(east, :ask(cover()))
  for question in [Packet.seal(cover()), :ask(cover()), :seal(cover())] {
    expect node.restart() == Effects { timers: [7] }
    expect node.answer_to(ana, question) == :sealed(7, [east])
    expect node.ledger.blocker() == 7
  }

  _ = node.receive(to_north(east, :outcome(7, :final(4))))
  expect node.ledger.delivered == [(4, 7)]
  expect node.answer_to(ana, each(Packet.seal(cover()), :ask(cover()))) == :outcome(7, :final(4))
}

test "a seal names those that were told before it, in the order addressed" {
  message = Message { ..cover(), to: [5, north, 4, 3] }
  var node = Node.new(north)
  for asker in [3, 5, 3] { _ = node.answer_to(asker, :ask(message)) }
  expect node.answer_to(ana, :seal(message)) == :sealed(7, [5, 3])
  expect node.answer_to(4, :ask(message)) == :sealed(7, [5, 3])
}

fn north_lacking_one_proposal() -> Node {
  var node = north_having_proposed()
  _ = node.time_out(7)
  _ = node.receive(to_north(north, :proposal(7, 1)))
  node
}

test "a district stops collecting proposals once it has sealed or dropped the message" {
  var node = north_lacking_one_proposal()
  if each(false, true) { _ = node.answer_to(east, :ask(cover())) }
  _ = node.answer_to(ana, :seal(cover()))
  expect node.receive(to_north(east, :proposal(7, 3))) == Effects {}
}

test "a district that has announced the final timestamp doesn't seal, even after a restart" {
  var node = north_lacking_one_proposal()
  _ = node.receive(to_north(east, :proposal(7, 3)))
  if each(false, true) { _ = node.restart() }
  expect node.answer_to(ana, :seal(cover())) == :outcome(7, :final(3))
  expect node.ledger.sealed.is_empty() and node.ledger.dropped.is_empty()
}

test "a district that has sealed asks for seals from its next timeout, even after a restart" {
  var node = north_lacking_one_proposal()
  _ = node.answer_to(east, :ask(cover()))
  _ = node.answer_to(ana, :seal(cover()))
  _ = node.receive(to_north(east, :sealed(7, [north])))  // It isn't asking yet.
  if each(false, true) { _ = node.restart() }

  sends = [north, east].map(district => from_north(district, :seal(cover())))
  expect node.time_out(7) == Effects { sends, timers: [7] }
  expect node.receive(to_north(north, :sealed(7, [east]))) == Effects {}
  expect node.receive(to_north(east, :sealed(7, [north]))).sends
    == [north, east].map(district => from_north(district, withdrawal(cover())))
}

test "a dispatcher that withdraws asks for seals until it has either outcome, and repeats that" {
  var node = Node.new(ana)
  _ = node.send(cover())
  sends = [north, east].map(to => Envelope { from: ana, to, packet: :seal(cover()) })
  expect node.withdraw(7) == Effects { sends }
  expect node.time_out(7) == Effects { sends, timers: [7] }

  outcome = each(withdrawal(cover()), :outcome(7, :final(4)))
  expect node.receive(from_north(ana, outcome)) == Effects {}
  expect node.time_out(7).sends.map(envelope => envelope.packet) == [outcome, outcome]
}

test "a dispatcher that knows the outcome is too late to withdraw" {
  var node = Node.new(ana)
  _ = node.send(cancel())
  _ = node.receive(from_north(ana, each(withdrawal(cancel()), :outcome(8, :final(4)))))
  repeats = node.time_out(8)
  expect node.withdraw(8) == Effects {} and node.time_out(8) == repeats
}
