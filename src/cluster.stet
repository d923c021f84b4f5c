// All the nodes, and the envelopes between them. The caller plays the network and the timers, and
// may call these methods in any order. A node that's down is just one that's given nothing to do.
import ./guarantees
import ./history { History, stays_backed }
import ./node { Effects, Node }
import ./protocol { Envelope, Message, MessageId, NodeId, Packet, Request }

// Names an envelope that's in flight. The caller never hands in an envelope, so it can't forge one.
pub type Ticket = Size

pub type Cluster {
  pub readonly nodes: List<Node>,
  pub readonly messages: List<Message> = [],  // Every message that has been sent, by its id.
  pub readonly senders: ProofOnly<List<NodeId>> = proof_only([]),  // By message id too.
  pub readonly in_flight: Map<Ticket, Envelope> = Map(),
  next_ticket: Ticket = 0,

  // For each restart, the node and how many messages had been sent by then.
  pub readonly restarts: ProofOnly<List<(NodeId, Size)>> = proof_only([]),
}
  claim @senders.size == @messages.size
  claim every id, message in @messages { message.id == id }
  claim every id, node in @nodes { node.coordinator.node == id and @history().backs_node(node) }
  claim every _, envelope in @in_flight { @history().backs_envelope(envelope) }

  // Unless it restarts, a sender works on its message until each district has the outcome.
  claim every id in 0..@messages.size {
    if @has_steady_sender(id) {
      @nodes.get(@senders[id]) is some(sender)
        and (sender.coordinator.works_on(id) or @history().all_know_outcome(id))
    }
  }

  // No message, proposal, seal, drop or delivery is ever changed or taken back, even by a restart.
  claim every method { @history().extends((old self).history()) }

pub spec fn Cluster.history(self) -> History {
  History { messages: @messages, senders: @senders, nodes: @nodes }
}

// The message's sender isn't one of its districts, and hasn't restarted since it sent it.
pub spec fn Cluster.has_steady_sender(self, id: MessageId) -> Bool {
  @senders.get(id) is some(sender)
    and @messages.get(id) is some(message)
    and not message.to.has(sender)
    and every (node, sent_count) in @restarts { node != sender or sent_count <= id }
}

pub spec fn Cluster.awaits_outcome(self, district: NodeId, id: MessageId) -> Bool {
  @nodes.get(district) is some(node) and node.ledger.awaits_outcome(id)
}

pub spec fn Cluster.is_dropped(self, id: MessageId) -> Bool {
  any node in @nodes { node.ledger.dropped.has(id) }
}

pub spec fn Cluster.is_delivered(self, id: MessageId) -> Bool {
  any node in @nodes, place in node.ledger.delivered { place.1 == id }
}

pub spec fn Cluster.needs_timer(self, id: NodeId, message: MessageId) -> Bool {
  @nodes.get(id) is some(node) and node.needs_timer(message)
}

// Every timer that a node needs was needed earlier, or is one of `actor`'s new ones.
pub spec fn Cluster.times_new_waits(
  self,
  earlier: Cluster,
  actor: NodeId,
  timers: [MessageId],
) -> Bool {
  every node: NodeId, id: MessageId {
    if @needs_timer(node, id) {
      earlier.needs_timer(node, id) or (node == actor and timers.has(id))
    }
  }
}

// The work is an envelope in flight to each of the message's districts.
pub spec fn Cluster.sends_to_each(
  self,
  from: NodeId,
  message: Message,
  packet: Packet,
  work: Work,
) -> Bool {
  work.tickets.size == message.to.size and every at, ticket in work.tickets {
    @in_flight.get(ticket) is some(envelope)
      and envelope.from == from
      and envelope.to == message.to[at]
      and envelope.packet == packet
  }
}

// The node asks each of the message's districts for its proposal, and has a timer to ask again.
pub spec fn Cluster.asks_around(self, asker: NodeId, message: Message, work: Work) -> Bool {
  work.timers.has(message.id) and @sends_to_each(asker, message, :ask(message), work)
}

// What the caller has to follow up: envelopes to carry, and timers for the node that just acted.
pub data Work { tickets: List<Ticket>, timers: List<MessageId> }

pub fn Cluster.new(node_count: Size) -> Cluster {
  Cluster { nodes: List.filled_by(node_count, id => Node.new(id)) }
}

pub fn Cluster.send(edit self, sender: NodeId, to: [NodeId], text: Str) -> Work {
  require to.all(district => district < @nodes.size)

  claim @messages == old @messages + [Message { id: old @messages.size, to, text }]
  claim @senders == old @senders + [sender]
  claim @times_new_waits(old self, sender, result.timers)
  claim @asks_around(sender, @messages[old @messages.size], result)

  @submit(sender, Message { id: @messages.size, to, text })
}

// Sends a cancellation to some or all of the districts that the request went to.
pub fn Cluster.cancel(edit self, sender: NodeId, request: MessageId, to: [NodeId]) -> Work {
  require request < @messages.size, @messages[request].cancels is none
  require not to.is_empty(), to.all(district => @messages[request].to.has(district))

  claim @messages.last() is some(sent)
    and @messages == old @messages + [sent]
    and sent.to == to
    and sent.canceled_request() == @messages[request]
  claim @senders == old @senders + [sender]
  claim @times_new_waits(old self, sender, result.timers)
  claim @asks_around(sender, @messages[old @messages.size], result)

  cancels = Request { id: request, to: @messages[request].to }
  @submit(sender, Message { id: @messages.size, to, text: @messages[request].text, cancels })
}

fn Cluster.submit(edit self, sender: NodeId, take message: Message) -> Work {
  proved require message.id == @messages.size
  proved require History { ..@history(), messages: @messages + [message] }.has_sent(message)

  claim @messages == old @messages + [old message]
  claim @senders == old @senders + [sender]
  claim @times_new_waits(old self, sender, result.timers)
  claim @asks_around(sender, @messages[old @messages.size], result)

  spec before = @history()
  @messages.push(message)
  @senders = proof_only(@senders + [sender])
  effects = @nodes[sender].send(message)
  proof stays_backed(before, @history())
  @post(effects)
}

// Sends nothing if it's too late.
pub fn Cluster.withdraw(edit self, sender: NodeId, message: MessageId) -> Work {
  claim @times_new_waits(old self, sender, result.timers)
  claim if (old @nodes)[sender].coordinator.collects_proposals(message)
      and not @messages[message].to.has(sender) {
    @sends_to_each(sender, @messages[message], :seal(@messages[message]), result)
  } else {
    result.tickets.is_empty() and identical(@nodes, old @nodes)
  }

  spec before = @history()
  effects = @nodes[sender].withdraw(message)
  proof stays_backed(before, @history())
  @post(effects)
}

// The envelope stays in flight until it's discarded, so it can arrive more than once.
pub fn Cluster.arrive(edit self, ticket: Ticket) -> Work {
  claim @times_new_waits(old self, (old @in_flight)[ticket].to, result.timers)

  // A question gets its answer put in flight, the last proposal gets the announcements put in
  // flight, and an outcome is recorded.
  claim (old @in_flight).get(ticket) is some(came) and match came.packet {
    :ask(message) | :seal(message) => result.tickets is [only]
      and @in_flight.get(only) is some(reply)
      and reply.to == came.from
      and reply.packet is :proposal(_, _) | :sealed(_, _) | :outcome(_, _)
      and reply.packet.message_id() == message.id
    :proposal(id, _) => if (old @nodes)[came.to].coordinator.round(id) is some(was)
        and every each in was.message.to { each == came.from or was.proposals.has(each) } {
      result.tickets.size == was.message.to.size and every at, sent in result.tickets {
        @in_flight.get(sent) is some(announcement)
          and announcement.to == was.message.to[at]
          and announcement.packet is :outcome(about, :final(_))
          and about == id
      }
    }
    :outcome(id, :final(_)) => not @awaits_outcome(came.to, id)
    :outcome(id, :withdrawn(districts)) =>
      not districts.has(came.to) or @nodes[came.to].ledger.dropped.has(id)
    :sealed(_, _) => every sent in result.tickets {
      @in_flight.get(sent)?.packet is some(:outcome(_, :withdrawn(_)))
    }
    :confirm(_) => result.tickets.is_empty()
  }

  // A district confirms each outcome from the sender. No other gets any answer.
  claim if (old @in_flight).get(ticket) is some(came) and came.packet is :outcome(id, _) {
    if @history().is_sender_and_district(id, came.from, came.to) {
      result.tickets is [only]
        and @in_flight.get(only) == Envelope { from: came.to, to: came.from, packet: :confirm(id) }
    } else {
      result.tickets.is_empty()
    }
  }

  envelope = @in_flight[ticket]
  spec before = @history()
  effects = @nodes[envelope.to].receive(envelope)
  prove if envelope.packet is :outcome(id, _) {
    if before.is_sender_and_district(id, envelope.from, envelope.to) {
      effects.sends == [Envelope { from: envelope.to, to: envelope.from, packet: :confirm(id) }]
    } else {
      effects.sends.is_empty()
    }
  } by {
    cases envelope.packet
  }

  proof stays_backed(before, @history())
  @post(effects)
}

pub fn Cluster.discard(edit self, ticket: Ticket) { @in_flight.swap_remove(ticket) }

pub fn Cluster.time_out(edit self, id: NodeId, message: MessageId) -> Work {
  claim @times_new_waits(old self, id, result.timers)

  // A district that's still waiting asks every addressed district, and sets its timer again.
  claim if @awaits_outcome(id, message) {
    @sends_to_each(id, @messages[message], @nodes[id].question(@messages[message]), result)
  }

  // A node that's collecting asks again, and a sender repeats to those that haven't confirmed.
  claim match @nodes[id].coordinator.stages.get(message) {
    some(:proposals(_)) => @asks_around(id, @messages[message], result)
    some(:seals(_)) => @sends_to_each(id, @messages[message], :seal(@messages[message]), result)
    some(:repeats(repeat)) => result.tickets.size == repeat.unconfirmed.size
      and every at, ticket in result.tickets {
        packet = Packet.outcome(message, repeat.outcome)
        @in_flight.get(ticket) == Envelope { from: id, to: repeat.unconfirmed[at], packet }
      }
    none => true
  }

  claim if @needs_timer(id, message) { result.timers.has(message) }

  spec before = @history()
  effects = @nodes[id].time_out(message)
  proof stays_backed(before, @history())
  @post(effects)
}

pub fn Cluster.restart(edit self, id: NodeId) -> Work {
  claim @times_new_waits(old self, id, result.timers)
  claim every message: MessageId { result.timers.has(message) == @awaits_outcome(id, message) }
  claim every message: MessageId { not @nodes[id].coordinator.works_on(message) }

  spec before = @history()
  effects = @nodes[id].restart()
  @restarts = proof_only(@restarts + [(id, @messages.size)])
  proof stays_backed(before, @history())
  @post(effects)
}

// The envelope arrives, but its node crashes before its last write, and restarts. So the node may
// have saved a request and not the cancellation that carried it.
pub fn Cluster.crash_between_writes(edit self, ticket: Ticket) -> Work {
  claim every message: MessageId {
    result.timers.has(message) == @awaits_outcome((old @in_flight)[ticket].to, message)
  }

  envelope = @in_flight[ticket]
  spec before = @history()
  if envelope.packet is :ask(message) { _ = @nodes[envelope.to].recover_request(message) }
  proof stays_backed(before, @history())
  @restart(envelope.to)
}

fn Cluster.post(edit self, take effects: Effects) -> Work {
  proved require @history().backs_envelopes(effects.sends)

  claim result.timers == (old effects).timers
  claim result.tickets.size == (old effects).sends.size
  claim every at, ticket in result.tickets { @in_flight.get(ticket) == (old effects).sends[at] }

  var tickets = List<Ticket>()
  for done, envelope in effects.sends {
    invariant tickets.size == done
    invariant every at, ticket in tickets {
      ticket < @next_ticket and @in_flight.get(ticket) == effects.sends[at]
    }

    @in_flight[@next_ticket] = envelope
    tickets.push(@next_ticket)
    @next_ticket += 1
  }

  Work { tickets, timers: effects.timers }
}

// Lists every message that has been delivered anywhere, in an order that all the districts fit.
pub fn Cluster.overall_order(self) -> List<MessageId> {
  // It has each delivered message once, and nothing else.
  claim every j in 0..result.size, i in 0..j { result[i] != result[j] }
  claim every node in @nodes, (_, id) in node.ledger.delivered { result.has(id) }
  claim every id in result {
    any node in @nodes, place in node.ledger.delivered { place.1 == id }
  }

  // Of any two messages that a district has delivered, it lists the earlier one first.
  claim every j in 0..result.size, i in 0..j, node in @nodes {
    not node.ledger.delivered_in_order(result[j], result[i])
  }

  proof guarantees.places_agree(self)
  var places = @nodes.flat_map(node => node.ledger.delivered).sorted()
  places.dedup()
  prove every node in @nodes, place in node.ledger.delivered { places.has(place) }
  prove every place in places {
    any node in @nodes { node.ledger.delivered.has(place) }
  }

  prove every j in 0..places.size, i in 0..j { places[i] < places[j] }
  places.map(((_, id)) => id)
}
