// The terms that a node's claims are written in. None of this runs.
part of node

// Nothing that an earlier state promised, recorded or delivered has been taken back. A seal
// promises that no other district will be told.
pub spec fn Node.follows(self, earlier: Node) -> Bool {
  @coordinator.node == earlier.coordinator.node
    and earlier.ledger.delivered.is_prefix_of(@ledger.delivered)
    and (every id, was in earlier.ledger.entries {
      @ledger.entries.get(id) is some(entry)
        and entry.proposal == was.proposal
        and (was.final is none or entry.final == was.final)
    })
    and (every id in earlier.announced_finals { @announced_finals.has(id) })
    and (every id in earlier.withdrew { @withdrew.has(id) })
    and (every id in earlier.ledger.dropped { @ledger.dropped.has(id) })
    and (every id in earlier.ledger.sealed { @ledger.sealed.has(id) })
    and (every told in earlier.ledger.told { @ledger.told.has(told) })
    and every told in @ledger.told {
      earlier.ledger.told.has(told) or not earlier.ledger.sealed.has(told.0)
    }
}

pub spec fn Node.has_stopped(self, id: MessageId) -> Bool {
  @ledger.sealed.has(id) or @withdrew.has(id)
}

// If the message is a cancellation, what this node has under the id that it cancels is a request.
pub spec fn Node.fits(self, message: Message) -> Bool {
  if message.cancels?.id is some(id) and @ledger.entries.get(id) is some(request) {
    request.message.cancels is none
  }
}

pub spec fn Node.needs_timer(self, id: MessageId) -> Bool {
  @ledger.awaits_outcome(id) or @coordinator.works_on(id)
}

pub spec fn Node.question(self, message: Message) -> Packet {
  is_sealing = @ledger.sealed.has(message.id) or @coordinator.collects_seals(message.id)
  if is_sealing { :seal(message) } else { :ask(message) }
}

// What has to be true of a packet that reaches this node. The cluster proves that it always is.
pub spec fn Node.can_receive(self, packet: Packet) -> Bool {
  match packet {
    :ask(message) => @fits(message)
    :outcome(id, :final(final)) => @can_finalize(id, final)
    else => true
  }
}

// If the node holds the message, it's one of its districts, and proposed no more than this.
spec fn Node.can_finalize(self, id: MessageId, final: Timestamp) -> Bool {
  if @ledger.entries.get(id) is some(entry) {
    entry.message.to.has(@coordinator.node) and final >= entry.proposal
  }
}

// Each step of the exchange leads to the next, whoever is asking: a question is answered, a
// proposal is counted, an outcome is recorded and a confirmation is counted.
pub spec fn Node.takes_next_step(self, earlier: Node, came: Envelope, sends: [Envelope]) -> Bool {
  match came.packet {
    :ask(message) =>
      sends is [reply] and reply.to == came.from and @answers_ask(message, reply.packet)
    :seal(message) =>
      sends is [reply] and reply.to == came.from and @answers_seal(earlier, message, reply.packet)
    :proposal(id, _) => @counts_proposal(earlier, id, came.from, sends)
    :sealed(_, _) => every sent in sends { sent.packet is :outcome(_, :withdrawn(_)) }
    :outcome(id, :final(_)) => not @ledger.awaits_outcome(id)
    :outcome(id, :withdrawn(districts)) =>
      not districts.has(@coordinator.node) or @ledger.dropped.has(id)
    :confirm(id) => sends.is_empty()
      and if @coordinator.repeat(id) is some(repeat) { not repeat.unconfirmed.has(came.from) }
  }
}

// What a district says when it's asked for its proposal.
pub spec fn Node.answers_ask(self, message: Message, answer: Packet) -> Bool {
  id = message.id
  if @ledger.dropped.has(id) {
    answer == :outcome(id, :withdrawn(message.to))
  } else if @ledger.sealed.has(id) and not @ledger.has_final(id) {
    answer == :sealed(id, @ledger.districts_told(message))
  } else {
    @ledger.entries.get(id) is some(entry) and match entry.final {
      some(final) => answer == :outcome(id, :final(final))
      none => answer == :proposal(id, entry.proposal)
    }
  }
}

// What a district does when it's asked to seal a message.
pub spec fn Node.answers_seal(self, earlier: Node, message: Message, answer: Packet) -> Bool {
  id = message.id
  has_told = any other in message.to { earlier.ledger.told.has((id, other)) }
  known = earlier.ledger.entries.get(id)?.final else earlier.ledger.worked_out.get(id)
  if earlier.ledger.dropped.has(id) or earlier.ledger.dropped.has(message.cancels?.id else id) {
    answer == :outcome(id, :withdrawn(message.to)) and @ledger.dropped.has(id)
  } else if known is some(final) {
    answer == :outcome(id, :final(final)) and identical(@ledger, earlier.ledger)
  } else if not has_told {
    answer == :outcome(id, :withdrawn(message.to)) and @ledger.dropped.has(id)
  } else {
    answer == :sealed(id, @ledger.districts_told(message))
      and @ledger.sealed.has(id)
      and identical(@ledger.pending, earlier.ledger.pending)
  }
}

// The last proposal of a round has the final timestamp sent to each district. Any other is kept.
pub spec fn Node.counts_proposal(
  self,
  earlier: Node,
  id: MessageId,
  district: NodeId,
  sends: [Envelope],
) -> Bool {
  was = earlier.coordinator.round(id) else return true
  if every each in was.message.to { each == district or was.proposals.has(each) } {
    sends.map(sent => sent.to) == was.message.to
      and every sent in sends { sent.packet is :outcome(about, :final(_)) and about == id }
  } else {
    @coordinator.round(id) is some(round)
      and round.proposals.has(district)
      and every each, _ in was.proposals { round.proposals.has(each) }
  }
}

// A message that starts to wait here gets a timer. No round or repeat starts from nothing, so for
// those the timer that's running will do.
pub spec fn Node.times_new_waits(self, earlier: Node, timers: [MessageId]) -> Bool {
  every id: MessageId {
    (if @ledger.awaits_outcome(id) { earlier.ledger.awaits_outcome(id) or timers.has(id) })
      and if @coordinator.works_on(id) { earlier.coordinator.works_on(id) }
  }
}

// A round of proposals can only be ended by its own last proposal, its outcome, a drop or a seal.
pub spec fn Node.keeps_other_rounds(self, earlier: Node, packet: Packet) -> Bool {
  every id: MessageId {
    (packet is :proposal(about, _) | :outcome(about, _) and about == id)
      or @ledger.dropped.has(id)
      or @ledger.sealed.has(id)
      or @coordinator.keeps_round(earlier.coordinator, id)
  }
}

// A sender only stops working on a message once all its districts have the outcome.
pub spec fn Node.sees_its_messages_through(self, earlier: Node, history: History) -> Bool {
  every id: MessageId {
    if earlier.coordinator.works_on(id) and not history.addresses(id, @coordinator.node) {
      @coordinator.works_on(id) or history.all_know_outcome(id)
    }
  }
}
