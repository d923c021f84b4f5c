// The rules that every node follows. A dispatcher is just a node that no message is addressed to.
// They use no clock and no network: each takes one event, and returns what to send.
import ./coordinator { Announcement, Coordinator }
import ./history { History }
import ./ledger { Ledger }
import ./protocol { Envelope, Message, MessageId, NodeId, Outcome, Packet, Timestamp }

// The ledger is on disk, and the coordinator is only in memory.
pub type Node {
  pub readonly ledger: Ledger,
  pub readonly coordinator: Coordinator,

  // The messages whose final timestamps it has ever worked out, and those that it has withdrawn.
  pub readonly announced_finals: ProofOnly<List<MessageId>> = proof_only([]),
  pub readonly withdrew: ProofOnly<List<MessageId>> = proof_only([]),
}
  claim every method { @follows(old self) }

  // A seal or a withdrawal stops it collecting proposals for good.
  claim every id, stage in @coordinator.stages {
    if stage is :proposals(_) { not @ledger.sealed.has(id) and not @withdrew.has(id) }
  }

// Nothing that an earlier state promised, recorded or delivered has been taken back. A seal
// promises that no other district will be told.
pub spec fn Node.follows(self, earlier: Node) -> Bool {
  @coordinator.node == earlier.coordinator.node
    and earlier.ledger.delivered.is_prefix_of(@ledger.delivered)
    and (every id, was in earlier.ledger.entries {
      @ledger.entries.get(id) is some(entry)
        and entry.proposal == was.proposal
        and (was.final is none or entry.final == was.final)
    })
    and (every id in earlier.announced_finals { @announced_finals.has(id) })
    and (every id in earlier.withdrew { @withdrew.has(id) })
    and (every id in earlier.ledger.dropped { @ledger.dropped.has(id) })
    and (every id in earlier.ledger.sealed { @ledger.sealed.has(id) })
    and (every told in earlier.ledger.told { @ledger.told.has(told) })
    and every told in @ledger.told {
      earlier.ledger.told.has(told) or not earlier.ledger.sealed.has(told.0)
    }
}

pub spec fn Node.has_stopped(self, id: MessageId) -> Bool {
  @ledger.sealed.has(id) or @withdrew.has(id)
}

// If the message is a cancellation, what this node has under the id that it cancels is a request.
pub spec fn Node.fits(self, message: Message) -> Bool {
  if message.cancels?.id is some(id) and @ledger.entries.get(id) is some(request) {
    request.message.cancels is none
  }
}

pub spec fn Node.needs_timer(self, id: MessageId) -> Bool {
  @ledger.awaits_outcome(id) or @coordinator.works_on(id)
}

pub spec fn Node.question(self, message: Message) -> Packet {
  is_sealing = @ledger.sealed.has(message.id) or @coordinator.collects_seals(message.id)
  if is_sealing { :seal(message) } else { :ask(message) }
}

// What a district does when it's asked to seal a message.
pub spec fn Node.answers_seal(self, earlier: Node, message: Message, answer: Packet) -> Bool {
  id = message.id
  has_told = any other in message.to { earlier.ledger.told.has((id, other)) }
  known = earlier.ledger.entries.get(id)?.final else earlier.ledger.worked_out.get(id)
  if earlier.ledger.dropped.has(id) or earlier.ledger.dropped.has(message.cancels?.id else id) {
    answer == :outcome(message.id, :withdrawn(message.to)) and @ledger.dropped.has(id)
  } else if known is some(final) {
    answer == :outcome(id, :final(final)) and identical(@ledger, earlier.ledger)
  } else if not has_told {
    answer == :outcome(message.id, :withdrawn(message.to)) and @ledger.dropped.has(id)
  } else {
    answer == :sealed(id, @ledger.districts_told(message))
      and @ledger.sealed.has(id)
      and identical(@ledger.pending, earlier.ledger.pending)
  }
}

// What a node asks for in response to an event. Each timer is a later call of `time_out`.
pub data Effects { sends: List<Envelope> = [], timers: List<MessageId> = [] }

pub fn Node.new(id: NodeId) -> Node {
  Node { ledger: Ledger.new(), coordinator: Coordinator.new(id) }
}

// Asks the addressed districts for their proposals for a new message, and sets a timer to ask
// again.
pub fn Node.send(edit self, message: Message) -> Effects {
  proved require not @has_stopped(message.id) and not @coordinator.works_on(message.id)

  claim identical(@ledger, old @ledger)
  claim every each: MessageId { @coordinator.keeps_round(old @coordinator, each) }
  claim every history: History {
    if history.backs_node(old self)
        and history.has_sent(message)
        and history.involves(message.id, @coordinator.node)
        and (message.to.has(@coordinator.node) or not @announced_finals.has(message.id)) {
      history.backs_node(self) and history.backs_envelopes(result.sends)
    }
  }

  Effects { sends: @coordinator.ask(message), timers: [message.id] }
}

// Asks the addressed districts to seal a message that this node sent, unless it has the outcome or
// has forgotten the message. The timer that's running will ask again.
pub fn Node.withdraw(edit self, id: MessageId) -> Effects {
  claim identical(@ledger, old @ledger) and result.timers.is_empty()
  claim every each: MessageId {
    @coordinator.works_on(each) == (old @coordinator).works_on(each)
  }

  claim every history: History {
    if history.backs_node(old self) and history.records(self) {
      history.backs_node(self) and history.backs_envelopes(result.sends)
    }
  }

  round = @coordinator.round(id) else return Effects {}
  if not round.message.is_sender(@coordinator.node) { return Effects {} }
  @withdrew = proof_only(@withdrew + [id])
  Effects { sends: @coordinator.ask_for_seals(round.message) }
}

pub fn Node.receive(edit self, envelope: Envelope) -> Effects {
  proved require if envelope.packet is :outcome(id, :final(final))
      and @ledger.entries.get(id) is some(entry) {
    final >= entry.proposal and entry.message.to.has(@coordinator.node)
  }

  proved require if envelope.packet is :ask(message) { @fits(message) }

  // A message that starts to wait here gets a timer.
  claim every id: MessageId {
    if @ledger.awaits_outcome(id) { (old @ledger).awaits_outcome(id) or result.timers.has(id) }
  }

  // An envelope never starts a round or repeats from nothing, so the timer that's running will do.
  claim every id: MessageId {
    if @coordinator.works_on(id) { (old @coordinator).works_on(id) }
  }

  // A sender only stops working on a message once all its districts have the outcome.
  claim every history: History, id: MessageId {
    if history.backs_node(old self)
        and history.backs_envelope(envelope)
        and envelope.to == @coordinator.node
        and (old @coordinator).works_on(id)
        and not history.messages[id].to.has(@coordinator.node) {
      @coordinator.works_on(id) or history.all_know_outcome(id)
    }
  }

  // Each step of the exchange leads to the next, whoever is asking: a question is answered, a
  // proposal is counted, an outcome is recorded and a confirmation is counted.
  claim match envelope.packet {
    :ask(message) => result.sends is [reply]
      and reply.to == envelope.from
      and if @ledger.dropped.has(message.id) {
        reply.packet == :outcome(message.id, :withdrawn(message.to))
      } else if @ledger.sealed.has(message.id) and not @ledger.has_final(message.id) {
        reply.packet == :sealed(message.id, @ledger.districts_told(message))
      } else {
        @ledger.entries.get(message.id) is some(entry) and match entry.final {
          some(final) => reply.packet == :outcome(message.id, :final(final))
          none => reply.packet == :proposal(message.id, entry.proposal)
        }
      }
    :proposal(id, _) => if (old @coordinator).round(id) is some(was) {
      if every each in was.message.to { each == envelope.from or was.proposals.has(each) } {
        result.sends.map(sent => sent.to) == was.message.to and every sent in result.sends {
          sent.packet is :outcome(about, :final(_)) and about == id
        }
      } else {
        @coordinator.round(id) is some(round)
          and round.proposals.has(envelope.from)
          and every each, _ in was.proposals { round.proposals.has(each) }
      }
    }
    :outcome(id, :final(_)) => not @ledger.awaits_outcome(id)
    :seal(message) => result.sends is [reply]
      and reply.to == envelope.from
      and @answers_seal(old self, message, reply.packet)
    :sealed(_, _) => every sent in result.sends { sent.packet is :outcome(_, :withdrawn(_)) }
    :outcome(id, :withdrawn(districts)) =>
      not districts.has(@coordinator.node) or @ledger.dropped.has(id)
    :confirm(id) => result.sends.is_empty()
      and if @coordinator.repeat(id) is some(repeat) { not repeat.unconfirmed.has(envelope.from) }
  }

  // A round can only be ended by its own last proposal, as above, by its outcome or by a seal.
  claim every id: MessageId {
    is_answer =
      envelope.packet is :proposal(_, _) | :outcome(_, _) and envelope.packet.message_id() == id
    is_answer
      or @ledger.dropped.has(id)
      or @ledger.sealed.has(id)
      or @coordinator.keeps_round(old @coordinator, id)
  }

  // A crash can only come between two writes if the first was `recover_request`'s.
  claim Ledger.propose.calls.size
      + Ledger.finalize.calls.size
      + Ledger.note_worked_out.calls.size
      + Ledger.seal.calls.size
      + Node.drop.calls.size
    <= if envelope.packet is :ask(message) and message.cancels is not none { 2 } else { 1 }
  claim before Ledger.propose(_, _) {
    Ledger.propose never called or Node.recover_request returned _
  }

  claim before Node.recover_request(_, _) { Ledger.propose never called }

  claim every history: History {
    if history.backs_node(old self)
        and history.backs_envelope(envelope)
        and envelope.to == @coordinator.node
        and history.records(self) {
      history.backs_node(self) and history.backs_envelopes(result.sends)
    }
  }

  match envelope.packet {
    :ask(message) => @answer(envelope.from, message)
    :proposal(id, proposal) => Effects { sends: @count(id, envelope.from, proposal) }
    :seal(message) => Effects { sends: @reply(envelope.from, @seal(message)) }
    :sealed(id, told) => Effects { sends: @coordinator.count_seal(id, envelope.from, told) }
    :outcome(id, outcome) => Effects { sends: @record(id, envelope.from, outcome) }
    :confirm(id) => {
      @coordinator.confirm(id, envelope.from)
      Effects {}
    }
  }
}

// An outcome ends any node's round. A district also saves it, and confirms it if it came from the
// message's sender.
fn Node.record(edit self, id: MessageId, from: NodeId, outcome: Outcome) -> List<Envelope> {
  proved require if outcome is :final(final) and @ledger.entries.get(id) is some(entry) {
    final >= entry.proposal
  }

  @coordinator.close(id, outcome)
  districts = @known_districts(id, outcome)
  if not districts.has(@coordinator.node) { return [] }
  is_from_sender = not districts.has(from)
  match outcome {
    :final(final) => @ledger.finalize(id, final)
    :withdrawn(_) => @drop(id)
  }

  if is_from_sender { @reply(from, :confirm(id)) } else { [] }
}

// Returns the message's districts, if the outcome lists them or the ledger has them.
fn Node.known_districts(self, id: MessageId, outcome: Outcome) -> [NodeId] {
  match outcome {
    :final(_) => @ledger.entries.get(id)?.message.to else []
    :withdrawn(districts) => districts
  }
}

fn Node.drop(edit self, id: MessageId) {
  claim @ledger.dropped.has(id)
  claim every history: History {
    if history.backs_node(old self)
        and history.addresses(id, @coordinator.node)
        and history.may_drop(id) {
      history.backs_node(self)
    }
  }

  @coordinator.stop(@ledger.drop(id))
}

fn Node.reply(self, asker: NodeId, take packet: Packet) -> List<Envelope> {
  [Envelope { from: @coordinator.node, to: asker, packet }]
}

fn Node.answer(edit self, asker: NodeId, message: Message) -> Effects {
  proved require @fits(message)

  claim every history: History {
    if history.backs_node(old self)
        and history.has_sent(message)
        and message.to.has(@coordinator.node)
        and history.involves(message.id, asker)
        and history.records(self) {
      history.backs_node(self) and history.backs_envelopes(result.sends)
    }
  }

  if @ledger.has_dropped_it_or_its_request(message) { @drop(message.id) }
  if @settled_answer(message) is some(packet) { return Effects { sends: @reply(asker, packet) } }

  var timers = @recover_request(message)
  is_new = if asker == @coordinator.node or message.is_sender(asker) {
    @ledger.propose(message)
  } else {
    @ledger.propose_to(asker, message)
  }

  if is_new { timers.push(message.id) }
  proposal = @ledger.entries[message.id].proposal
  Effects { sends: @reply(asker, :proposal(message.id, proposal)), timers }
}

// Returns what the district says in place of its proposal, once it has the outcome or has sealed.
fn Node.settled_answer(self, message: Message) -> Packet? {
  if @ledger.dropped.has(message.id) { return :outcome(message.id, :withdrawn(message.to)) }
  if @ledger.entries.get(message.id)?.final is some(final) {
    return :outcome(message.id, :final(final))
  }

  if @ledger.sealed.has(message.id) { return :sealed(message.id, @ledger.districts_told(message)) }
  none
}

// Seals the message unless the district knows its outcome, and returns the answer.
fn Node.seal(edit self, message: Message) -> Packet {
  claim @answers_seal(old self, message, result)
  claim every history: History {
    if history.backs_node(old self)
        and history.has_sent(message)
        and message.to.has(@coordinator.node)
        and history.sender_withdrew(message.id)
        and history.records(self) {
      history.backs_node(self)
        and if result is :sealed(id, told) {
          history.backs_seal(id, @coordinator.node, told)
        } else {
          result is :outcome(id, outcome) and history.backs_outcome(id, outcome)
        }
    }
  }

  if @ledger.has_dropped_it_or_its_request(message) {
    @drop(message.id)
  } else if @ledger.known_final(message.id) is some(final) {
    return :outcome(message.id, :final(final))
  } else {
    // A drop ends every round. A seal alone leaves a round of seals, which has yet to settle it.
    dropped = @ledger.seal(message)
    if dropped.is_empty() {
      @coordinator.stop_proposals(message.id)
    } else {
      @coordinator.stop(dropped)
    }
  }

  @settled_answer(message) else panic("it has been sealed or dropped")
}

// Counts a proposal. A district saves the final timestamp that it works out before it announces it.
fn Node.count(edit self, id: MessageId, district: NodeId, proposal: Timestamp) -> List<Envelope> {
  claim every history: History {
    if history.backs_node(old self)
        and history.proposal(district, id) == proposal
        and history.may_hold(id, district, @coordinator.node)
        and history.records(self) {
      history.backs_node(self) and history.backs_envelopes(result)
    }
  }

  Announcement { final, sends } = @coordinator.count(id, district, proposal) else return []
  @announced_finals = proof_only(@announced_finals + [id])
  if sends.any(each => each.to == @coordinator.node) { @ledger.note_worked_out(id, final) }
  sends
}

// Makes the first of the two writes that a cancellation can take, and returns the timers for it.
//
// Every district proposes less for a request than for its cancellation. So the cancellation waits
// until the request is final, and `Entry.place` then keeps it from overtaking.
pub fn Node.recover_request(edit self, message: Message) -> List<MessageId> {
  claim every history: History {
    if history.backs_node(old self)
        and history.has_sent(message)
        and message.to.has(@coordinator.node) {
      history.backs_node(self)
    }
  }

  request = message.canceled_request() else return []
  if @ledger.has_dropped_it_or_its_request(message) { return [] }
  if @ledger.propose(request) { [request.id] } else { [] }
}

// A node that's working on the message tries again: it asks for proposals or seals, or repeats the
// outcome. A district that's only waiting for the outcome takes over.
pub fn Node.time_out(edit self, id: MessageId) -> Effects {
  // Only a dispatcher withdraws.
  proved require not (@withdrew.has(id) and @ledger.entries.has(id))

  claim identical(@ledger, old @ledger)
  claim every each: MessageId { @coordinator.keeps_round(old @coordinator, each) }
  claim every history: History {
    if history.backs_node(old self) and @ledger.awaits_outcome(id) {
      message = @ledger.entries[id].message
      result.timers.has(id)
        and (if @question(message) is :seal(_) {
          @coordinator.collects_seals(id)
        } else {
          @coordinator.collects_proposals(id)
        })
        and result.sends.map(envelope => envelope.to) == message.to
        and every envelope in result.sends {
          envelope.from == @coordinator.node and envelope.packet == @question(message)
        }
    }
  }

  claim every history: History {
    if history.backs_node(old self) {
      history.backs_node(self) and history.backs_envelopes(result.sends)
    }
  }

  sends = @coordinator.retry(id) else @take_over(id) else return Effects {}
  Effects { sends, timers: [id] }
}

// Starts to ask around as if this district were the sender, or returns none if it isn't waiting for
// the outcome. That also brings the message to districts that the sender never reached.
fn Node.take_over(edit self, id: MessageId) -> List<Envelope>? {
  proved require not @coordinator.works_on(id)
    and not (@withdrew.has(id) and @ledger.entries.has(id))

  entry = try @ledger.entries.get(id)
  if entry.final is not none or @ledger.dropped.has(id) { return none }
  if @ledger.sealed.has(id) {
    @coordinator.ask_for_seals(entry.message)
  } else {
    @coordinator.ask(entry.message)
  }
}

// Starts again from what's on disk. The old timers are gone, so it asks for new ones.
pub fn Node.restart(edit self) -> Effects {
  claim identical(@ledger, old @ledger)
    and @coordinator.stages.is_empty()
    and result.sends.is_empty()
  claim every id: MessageId { result.timers.has(id) == @ledger.awaits_outcome(id) }

  @coordinator = Coordinator.new(@coordinator.node)
  Effects { timers: @ledger.awaiting_outcome() }
}
