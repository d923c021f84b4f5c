// The terms for the proof that the nodes agree. None of this runs.
//
// The history is what has really been sent and proposed. The proof shows that it backs everything
// that any node believes or any envelope says. It only ever grows, so nothing that it backs can go
// stale, however late or often an envelope arrives.
import ./coordinator { Coordinator }
import ./node { Node }
import ./protocol { Envelope, Message, MessageId, NodeId, Packet, Timestamp }

pub spec data History { messages: List<Message>, senders: List<NodeId>, nodes: List<Node> }

// The node sent the message, or is one of the districts that it addresses.
pub spec fn History.involves(self, id: MessageId, node: NodeId) -> Bool {
  @senders.get(id) == node or (@messages.get(id) is some(message) and message.to.has(node))
}

pub spec fn History.has_sent(self, message: Message) -> Bool {
  @messages.get(message.id) == message
    and if message.cancels is some(id) {
      @messages.get(id) is some(request)
        and request.id == id
        and request.to == message.to
        and request.text == message.text
        and request.cancels is none
    }
}

pub spec fn History.proposal(self, district: NodeId, id: MessageId) -> Timestamp? {
  node = @nodes.get(district) else return none
  entry = node.ledger.entries.get(id) else return none
  entry.proposal
}

pub spec fn History.knows_final(self, district: NodeId, id: MessageId) -> Bool {
  @nodes.get(district) is some(node) and node.ledger.has_final(id)
}

pub spec fn History.all_know_final(self, id: MessageId) -> Bool {
  @messages.get(id) is some(message) and every district in message.to { @knows_final(district, id) }
}

// The first node sent the message and isn't one of its districts, and the second is one.
pub spec fn History.is_sender_and_district(
  self,
  id: MessageId,
  sender: NodeId,
  district: NodeId,
) -> Bool {
  @senders.get(id) == sender
    and @messages.get(id) is some(message)
    and not message.to.has(sender)
    and message.to.has(district)
}

// Every addressed district has proposed a timestamp for the message, and this is the largest.
pub spec fn History.is_final(self, id: MessageId, final: Timestamp) -> Bool {
  @messages.get(id) is some(message)
    and (every district in message.to {
      @proposal(district, id) is some(proposal) and proposal <= final
    })
    and (any district in message.to { @proposal(district, id) == final })
}

pub spec fn History.backs_envelope(self, envelope: Envelope) -> Bool {
  @involves(envelope.packet.message_id(), envelope.from)
    and @involves(envelope.packet.message_id(), envelope.to)
    and @backs_packet(envelope)
}

pub spec fn History.backs_packet(self, envelope: Envelope) -> Bool {
  match envelope.packet {
    :ask(message) | :seal(message) => @has_sent(message) and message.to.has(envelope.to)
    :proposal(id, proposal) => @proposal(envelope.from, id) == proposal
    :final(_, _) | :withdrawn(_) => @backs_outcome(envelope.packet)
    :sealed(id, _) => @nodes.get(envelope.from) is some(node) and node.ledger.sealed.has(id)
    :confirm(id) =>
      @is_sender_and_district(id, envelope.to, envelope.from) and @knows_final(envelope.from, id)
  }
}

pub spec fn History.backs_outcome(self, outcome: Packet) -> Bool {
  match outcome {
    :final(id, final) => @is_final(id, final)
    :withdrawn(message) => @has_sent(message)
    else => false
  }
}

pub spec fn History.backs_envelopes(self, envelopes: [Envelope]) -> Bool {
  every envelope in envelopes { @backs_envelope(envelope) }
}

pub spec fn History.backs_rounds(self, coordinator: Coordinator) -> Bool {
  every id, round in coordinator.rounds {
    round.message.id == id
      and @has_sent(round.message)
      and @involves(id, coordinator.node)
      and (round.message.to.is_empty()
        or any district in round.message.to { not round.proposals.has(district) })
      and every district, proposal in round.proposals { @proposal(district, id) == proposal }
  }
}

// A sender repeats the true timestamp, and only lets off a district that has recorded it.
pub spec fn History.backs_repeats(self, coordinator: Coordinator) -> Bool {
  every id, repeat in coordinator.repeats {
    repeat.outcome.message_id() == id
      and @backs_outcome(repeat.outcome)
      and not repeat.unconfirmed.is_empty()
      and (every district in repeat.unconfirmed {
        @is_sender_and_district(id, coordinator.node, district)
      })
      and every district in @messages[id].to {
        repeat.unconfirmed.has(district) or @knows_final(district, id)
      }
  }
}

pub spec fn History.backs_coordinator(self, coordinator: Coordinator) -> Bool {
  @backs_rounds(coordinator) and @backs_repeats(coordinator)
}

pub spec fn History.backs_ledger(self, node: Node) -> Bool {
  every id, entry in node.ledger.entries {
    @has_sent(entry.message)
      and entry.message.to.has(node.coordinator.node)
      and if entry.final is some(final) { @is_final(id, final) }
  }
}

pub spec fn History.backs_node(self, node: Node) -> Bool {
  @backs_coordinator(node.coordinator) and @backs_ledger(node)
}

pub spec fn History.extends(self, earlier: History) -> Bool {
  earlier.messages.is_prefix_of(@messages)
    and earlier.senders.is_prefix_of(@senders)
    and @nodes.size == earlier.nodes.size
    and every id, node in earlier.nodes { @nodes[id].follows(node) }
}

pub proof fn stays_backed(earlier: History, later: History) {
  require later.extends(earlier)

  claim every envelope: Envelope {
    if earlier.backs_envelope(envelope) { later.backs_envelope(envelope) }
  }

  claim every node: Node {
    if earlier.backs_node(node) { later.backs_node(node) }
  }
}

// The history has all the proposals and final timestamps in this node's ledger.
pub spec fn History.records(self, node: Node) -> Bool {
  every id, entry in node.ledger.entries {
    @proposal(node.coordinator.node, id) == entry.proposal
      and (entry.final is none or @knows_final(node.coordinator.node, id))
  }
}
