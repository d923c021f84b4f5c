// The terms for the proof that the nodes agree. None of this runs.
//
// The history is what has really been sent, proposed and sealed. The proof shows that it backs
// everything that any node believes or any envelope says. It only ever grows, so nothing that it
// backs can go stale, however late or often an envelope arrives.
import ./coordinator { Coordinator, Repeat, Round, SealRound }
import ./node { Node }
import ./protocol { Envelope, Message, MessageId, NodeId, Outcome, Timestamp }

pub spec data History { messages: List<Message>, senders: List<NodeId>, nodes: List<Node> }

// The node sent the message, or is one of the districts that it addresses.
pub spec fn History.involves(self, id: MessageId, node: NodeId) -> Bool {
  @senders.get(id) == node or @addresses(id, node)
}

pub spec fn History.has_sent(self, message: Message) -> Bool {
  @messages.get(message.id) == message
    and if message.cancels is some(request) {
      request.id < message.id
        and @messages.get(request.id) == message.canceled_request()
        and not message.to.is_empty()
        and every district in message.to { request.to.has(district) }
    }
}

pub spec fn History.proposal(self, district: NodeId, id: MessageId) -> Timestamp? {
  node = @nodes.get(district) else return none
  entry = node.ledger.entries.get(id) else return none
  entry.proposal
}

pub spec fn History.knows_outcome(self, district: NodeId, id: MessageId) -> Bool {
  @nodes.get(district) is some(node) and node.ledger.has_outcome(id)
}

pub spec fn History.all_know_outcome(self, id: MessageId) -> Bool {
  @messages.get(id) is some(message)
    and every district in message.to { @knows_outcome(district, id) }
}

// The first node sent the message and isn't one of its districts, and the second is one.
pub spec fn History.is_sender_and_district(
  self,
  id: MessageId,
  sender: NodeId,
  district: NodeId,
) -> Bool {
  @senders.get(id) == sender
    and @messages.get(id) is some(message)
    and not message.to.has(sender)
    and message.to.has(district)
}

// Every addressed district has proposed a timestamp for the message, and this is the largest. Some
// node has worked that out.
pub spec fn History.is_final(self, id: MessageId, final: Timestamp) -> Bool {
  @messages.get(id) is some(message)
    and (every district in message.to {
      @proposal(district, id) is some(proposal) and proposal <= final
    })
    and (any district in message.to { @proposal(district, id) == final })
    and @final_was_announced(id)
}

pub spec fn History.final_was_announced(self, id: MessageId) -> Bool {
  any node in @nodes { node.announced_finals.has(id) }
}

pub spec fn History.has_told(self, id: MessageId, district: NodeId, other: NodeId) -> Bool {
  @nodes.get(district) is some(node) and node.ledger.told.has((id, other))
}

// If the holder of this district's proposal is another district, it's on record as having been
// told.
pub spec fn History.may_hold(self, id: MessageId, district: NodeId, holder: NodeId) -> Bool {
  @messages.get(id) is some(message)
    and (holder == district or not message.to.has(holder) or @has_told(id, district, holder))
}

pub spec fn History.has_sealed(self, id: MessageId, district: NodeId) -> Bool {
  @nodes.get(district) is some(node) and node.ledger.sealed.has(id)
}

// The district has sealed the message, and the list has each district that it ever told.
pub spec fn History.backs_seal(self, id: MessageId, district: NodeId, told: [NodeId]) -> Bool {
  @messages.get(id) is some(message)
    and message.to.has(district)
    and @has_sealed(id, district)
    and every other in message.to {
      if @has_told(id, district, other) { told.has(other) }
    }
}

// The message's sender has withdrawn it, and wasn't too late.
pub spec fn History.sender_withdrew(self, id: MessageId) -> Bool {
  @senders.get(id) is some(sender) and @nodes.get(sender) is some(node) and node.withdrew.has(id)
}

// The district has sealed the message, and so has each district that it told.
pub spec fn History.is_sealed_around(self, id: MessageId, district: NodeId) -> Bool {
  @messages.get(id) is some(message) and @has_sealed(id, district) and every other in message.to {
    if @has_told(id, district, other) { @has_sealed(id, other) }
  }
}

// There's a proposal that can't reach anyone who's still collecting.
pub spec fn History.is_sealed_off(self, id: MessageId) -> Bool {
  @sender_withdrew(id)
    and @messages.get(id) is some(message)
    and any district in message.to { @is_sealed_around(id, district) }
}

// The message is sealed off, or the request that it cancels is.
pub spec fn History.may_drop(self, id: MessageId) -> Bool {
  @messages.get(id) is some(message)
    and (@is_sealed_off(id) or (message.cancels is some(request) and @is_sealed_off(request.id)))
}

pub spec fn History.backs_envelope(self, envelope: Envelope) -> Bool {
  @involves(envelope.packet.message_id(), envelope.from)
    and @involves(envelope.packet.message_id(), envelope.to)
    and @backs_packet(envelope)
}

pub spec fn History.backs_packet(self, envelope: Envelope) -> Bool {
  match envelope.packet {
    :ask(message) => @has_sent(message) and message.to.has(envelope.to)
    :seal(message) =>
      @has_sent(message) and message.to.has(envelope.to) and @sender_withdrew(message.id)
    :proposal(id, proposal) =>
      @proposal(envelope.from, id) == proposal and @may_hold(id, envelope.from, envelope.to)
    :outcome(id, outcome) => @backs_outcome(id, outcome)
    :sealed(id, told) => @backs_seal(id, envelope.from, told)
    :confirm(id) =>
      @is_sender_and_district(id, envelope.to, envelope.from) and @knows_outcome(envelope.from, id)
  }
}

pub spec fn History.backs_outcome(self, id: MessageId, outcome: Outcome) -> Bool {
  match outcome {
    :final(final) => @is_final(id, final)
    :withdrawn(districts) => @messages.get(id)?.to == districts and @may_drop(id)
  }
}

pub spec fn History.backs_envelopes(self, envelopes: [Envelope]) -> Bool {
  every envelope in envelopes { @backs_envelope(envelope) }
}

pub spec fn History.backs_round(self, node: NodeId, id: MessageId, round: Round) -> Bool {
  round.message.id == id
    and @has_sent(round.message)
    and @involves(id, node)
    and (round.message.to.is_empty()
      or any district in round.message.to { not round.proposals.has(district) })
    and every district, proposal in round.proposals {
      @proposal(district, id) == proposal and @may_hold(id, district, node)
    }
}

pub spec fn History.backs_seal_round(self, node: NodeId, id: MessageId, round: SealRound) -> Bool {
  round.message.id == id
    and @has_sent(round.message)
    and @involves(id, node)
    and @sender_withdrew(id)
    and every district, told in round.sealed { @backs_seal(id, district, told) }
}

// A sender repeats the true outcome, and only lets off a district that has recorded it.
pub spec fn History.backs_repeat(self, node: NodeId, id: MessageId, repeat: Repeat) -> Bool {
  @backs_outcome(id, repeat.outcome)
    and not repeat.unconfirmed.is_empty()
    and (every district in repeat.unconfirmed { @is_sender_and_district(id, node, district) })
    and every district in @messages[id].to {
      repeat.unconfirmed.has(district) or @knows_outcome(district, id)
    }
}

pub spec fn History.backs_coordinator(self, coordinator: Coordinator) -> Bool {
  every id, stage in coordinator.stages {
    match stage {
      :proposals(round) => @backs_round(coordinator.node, id, round)
      :seals(round) => @backs_seal_round(coordinator.node, id, round)
      :repeats(repeat) => @backs_repeat(coordinator.node, id, repeat)
    }
  }
}

pub spec fn History.backs_ledger(self, node: Node) -> Bool {
  every id, entry in node.ledger.entries {
    @has_sent(entry.message)
      and entry.message.to.has(node.coordinator.node)
      and if entry.final is some(final) { @is_final(id, final) }
  }
}

pub spec fn History.addresses(self, id: MessageId, district: NodeId) -> Bool {
  @messages.get(id) is some(message) and message.to.has(district)
}

pub spec fn History.backs_withdrawals(self, node: Node) -> Bool {
  me = node.coordinator.node
  (every id in node.withdrew { id < @messages.size and not @addresses(id, me) })
    and (every id in node.ledger.sealed { @addresses(id, me) and @sender_withdrew(id) })
    and (every id in node.ledger.dropped { @addresses(id, me) and @may_drop(id) })
}

// A node only announces a final timestamp with every proposal in hand, and a district saves it.
pub spec fn History.backs_announcements(self, node: Node) -> Bool {
  me = node.coordinator.node
  (every id, final in node.ledger.worked_out { @is_final(id, final) })
    and every id in node.announced_finals {
      @involves(id, me)
        and @messages.get(id) is some(message)
        and (every district in message.to { @may_hold(id, district, me) })
        and not node.has_stopped(id)
        and if message.to.has(me) {
          node.ledger.worked_out.has(id)
        } else {
          not node.coordinator.collects_proposals(id)
        }
    }
}

pub spec fn History.backs_node(self, node: Node) -> Bool {
  @backs_coordinator(node.coordinator)
    and @backs_ledger(node)
    and @backs_withdrawals(node)
    and @backs_announcements(node)
}

// The envelope is for this node, and the history backs them both.
pub spec fn History.backs_arrival(self, node: Node, envelope: Envelope) -> Bool {
  envelope.to == node.coordinator.node and @backs_node(node) and @backs_envelope(envelope)
}

pub spec fn History.extends(self, earlier: History) -> Bool {
  earlier.messages.is_prefix_of(@messages)
    and earlier.senders.is_prefix_of(@senders)
    and @nodes.size == earlier.nodes.size
    and every id, node in earlier.nodes { @nodes[id].follows(node) }
}

pub proof fn stays_backed(earlier: History, later: History) {
  require later.extends(earlier)

  claim every envelope: Envelope {
    if earlier.backs_envelope(envelope) { later.backs_envelope(envelope) }
  }

  claim every node: Node {
    if earlier.backs_node(node) { later.backs_node(node) }
  }

  facts_last(earlier, later)
  prove every node: NodeId, id: MessageId, round: Round {
    if earlier.backs_round(node, id, round) { later.backs_round(node, id, round) }
  }

  prove every node: NodeId, id: MessageId, round: SealRound {
    if earlier.backs_seal_round(node, id, round) { later.backs_seal_round(node, id, round) }
  }

  prove every node: NodeId, id: MessageId, repeat: Repeat {
    if earlier.backs_repeat(node, id, repeat) { later.backs_repeat(node, id, repeat) }
  }
}

proof fn facts_last(earlier: History, later: History) {
  require later.extends(earlier)

  claim every id: MessageId, district: NodeId, holder: NodeId {
    if earlier.may_hold(id, district, holder) { later.may_hold(id, district, holder) }
  }

  claim every id: MessageId, final: Timestamp {
    if earlier.is_final(id, final) { later.is_final(id, final) }
  }

  claim every id: MessageId, district: NodeId, told: List<NodeId> {
    if earlier.backs_seal(id, district, told) { later.backs_seal(id, district, told) }
  }

  claim every id: MessageId {
    if earlier.sender_withdrew(id) { later.sender_withdrew(id) }
  }

  claim every id: MessageId {
    if earlier.may_drop(id) { later.may_drop(id) }
  }

  prove every id: MessageId, district: NodeId {
    if earlier.is_sealed_around(id, district) { later.is_sealed_around(id, district) }
  }

  prove every id: MessageId {
    if earlier.is_sealed_off(id) { later.is_sealed_off(id) }
  }
}

// The history has all that this node has promised and recorded.
pub spec fn History.records(self, node: Node) -> Bool {
  @nodes.get(node.coordinator.node) is some(latest) and latest.follows(node)
}
