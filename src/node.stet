// The rules that every node follows. A dispatcher is just a node that no message is addressed to.
// They use no clock and no network: each takes one event, and returns what to send.
part node_terms

import ./coordinator { Announcement, Coordinator }
import ./history { History }
import ./ledger { Ledger }
import ./protocol { Envelope, Message, MessageId, NodeId, Outcome, Packet, Timestamp }

// The ledger is on disk, and the coordinator is only in memory.
pub type Node {
  pub readonly ledger: Ledger,
  pub readonly coordinator: Coordinator,

  // The messages whose final timestamps it has ever worked out, and those that it has withdrawn.
  pub readonly announced_finals: ProofOnly<List<MessageId>> = proof_only([]),
  pub readonly withdrew: ProofOnly<List<MessageId>> = proof_only([]),
}
  claim every method { @follows(old self) }

  // A seal or a withdrawal stops it collecting proposals for good.
  claim every id, stage in @coordinator.stages {
    if stage is :proposals(_) { not @ledger.sealed.has(id) and not @withdrew.has(id) }
  }

// What a node asks for in response to an event. Each timer is a later call of `time_out`.
pub data Effects { sends: List<Envelope> = [], timers: List<MessageId> = [] }

pub fn Node.new(id: NodeId) -> Node {
  Node { ledger: Ledger.new(), coordinator: Coordinator.new(id) }
}

// Asks a new message's districts for their proposals, and sets a timer to ask again.
pub fn Node.send(edit self, message: Message) -> Effects {
  proved require not @has_stopped(message.id) and not @coordinator.works_on(message.id)

  claim identical(@ledger, old @ledger)
  claim every each: MessageId { @coordinator.keeps_round(old @coordinator, each) }
  claim every history: History {
    if history.backs_node(old self)
        and history.has_sent(message)
        and history.involves(message.id, @coordinator.node)
        and (message.to.has(@coordinator.node) or not @announced_finals.has(message.id)) {
      history.backs_node(self) and history.backs_envelopes(result.sends)
    }
  }

  Effects { sends: @coordinator.ask(message), timers: [message.id] }
}

// Asks the addressed districts to seal a message that this node sent, unless it has the outcome or
// has forgotten the message. The timer that's running will ask again.
pub fn Node.withdraw(edit self, id: MessageId) -> Effects {
  claim identical(@ledger, old @ledger) and result.timers.is_empty()
  claim every each: MessageId {
    @coordinator.works_on(each) == (old @coordinator).works_on(each)
  }

  claim every history: History {
    if history.backs_node(old self) and history.records(self) {
      history.backs_node(self) and history.backs_envelopes(result.sends)
    }
  }

  round = @coordinator.round(id) else return Effects {}
  if not round.message.is_sender(@coordinator.node) { return Effects {} }
  @withdrew = proof_only(@withdrew + [id])
  Effects { sends: @coordinator.ask_for_seals(round.message) }
}

pub fn Node.receive(edit self, envelope: Envelope) -> Effects {
  proved require @can_receive(envelope.packet)

  claim @takes_next_step(old self, envelope, result.sends)
  claim @times_new_waits(old self, result.timers)
  claim @keeps_other_rounds(old self, envelope.packet)
  claim every history: History {
    if history.backs_arrival(old self, envelope) { @sees_its_messages_through(old self, history) }
  }

  claim every history: History {
    if history.backs_arrival(old self, envelope) and history.records(self) {
      history.backs_node(self) and history.backs_envelopes(result.sends)
    }
  }

  // A crash can only come between two writes if the first was `recover_request`'s.
  claim Ledger.propose.calls.size
      + Ledger.finalize.calls.size
      + Ledger.note_worked_out.calls.size
      + Ledger.seal.calls.size
      + Node.drop.calls.size
    <= if envelope.packet is :ask(message) and message.cancels is not none { 2 } else { 1 }
  claim before Ledger.propose(_, _) {
    Ledger.propose never called or Node.recover_request returned _
  }

  claim before Node.recover_request(_, _) { Ledger.propose never called }

  match envelope.packet {
    :ask(message) => @answer(envelope.from, message)
    :proposal(id, proposal) => Effects { sends: @count(id, envelope.from, proposal) }
    :seal(message) => Effects { sends: @reply(envelope.from, @seal(message)) }
    :sealed(id, told) => Effects { sends: @coordinator.count_seal(id, envelope.from, told) }
    :outcome(id, outcome) => Effects { sends: @record(id, envelope.from, outcome) }
    :confirm(id) => {
      @coordinator.confirm(id, envelope.from)
      Effects {}
    }
  }
}

// An outcome ends any node's round. A district also saves it, and confirms it if it came from the
// message's sender.
fn Node.record(edit self, id: MessageId, from: NodeId, outcome: Outcome) -> List<Envelope> {
  proved require if outcome is :final(final) { @can_finalize(id, final) }

  @coordinator.close(id, outcome)
  districts = @known_districts(id, outcome)
  if not districts.has(@coordinator.node) { return [] }
  is_from_sender = not districts.has(from)
  match outcome {
    :final(final) => @ledger.finalize(id, final)
    :withdrawn(_) => @drop(id)
  }

  if is_from_sender { @reply(from, :confirm(id)) } else { [] }
}

// Returns the message's districts, if the outcome lists them or the ledger has them.
fn Node.known_districts(self, id: MessageId, outcome: Outcome) -> [NodeId] {
  match outcome {
    :final(_) => @ledger.entries.get(id)?.message.to else []
    :withdrawn(districts) => districts
  }
}

fn Node.drop(edit self, id: MessageId) {
  claim @ledger.dropped.has(id)
  claim every history: History {
    if history.backs_node(old self)
        and history.addresses(id, @coordinator.node)
        and history.may_drop(id) {
      history.backs_node(self)
    }
  }

  @coordinator.stop(@ledger.drop(id))
}

fn Node.reply(self, asker: NodeId, take packet: Packet) -> List<Envelope> {
  [Envelope { from: @coordinator.node, to: asker, packet }]
}

fn Node.answer(edit self, asker: NodeId, message: Message) -> Effects {
  proved require @fits(message)

  claim every history: History {
    if history.backs_node(old self)
        and history.has_sent(message)
        and message.to.has(@coordinator.node)
        and history.involves(message.id, asker)
        and history.records(self) {
      history.backs_node(self) and history.backs_envelopes(result.sends)
    }
  }

  if @ledger.has_dropped_it_or_its_request(message) { @drop(message.id) }
  if @settled_answer(message) is some(packet) { return Effects { sends: @reply(asker, packet) } }

  var timers = @recover_request(message)
  is_new = if asker == @coordinator.node or message.is_sender(asker) {
    @ledger.propose(message)
  } else {
    @ledger.propose_to(asker, message)
  }

  if is_new { timers.push(message.id) }
  proposal = @ledger.entries[message.id].proposal
  Effects { sends: @reply(asker, :proposal(message.id, proposal)), timers }
}

// Returns what the district says in place of its proposal, once it has the outcome or has sealed.
fn Node.settled_answer(self, message: Message) -> Packet? {
  if @ledger.dropped.has(message.id) { return :outcome(message.id, :withdrawn(message.to)) }
  if @ledger.entries.get(message.id)?.final is some(final) {
    return :outcome(message.id, :final(final))
  }

  if @ledger.sealed.has(message.id) { return :sealed(message.id, @ledger.districts_told(message)) }
  none
}

// Seals the message unless the district knows its outcome, and returns the answer.
fn Node.seal(edit self, message: Message) -> Packet {
  claim @answers_seal(old self, message, result)
  claim every history: History {
    if history.backs_node(old self)
        and history.has_sent(message)
        and message.to.has(@coordinator.node)
        and history.sender_withdrew(message.id)
        and history.records(self) {
      history.backs_node(self)
        and if result is :sealed(id, told) {
          history.backs_seal(id, @coordinator.node, told)
        } else {
          result is :outcome(id, outcome) and history.backs_outcome(id, outcome)
        }
    }
  }

  if @ledger.has_dropped_it_or_its_request(message) {
    @drop(message.id)
  } else if @ledger.known_final(message.id) is some(final) {
    return :outcome(message.id, :final(final))
  } else {
    // A drop ends every round. A seal alone leaves a round of seals, which has yet to settle it.
    dropped = @ledger.seal(message)
    if dropped.is_empty() {
      @coordinator.stop_proposals(message.id)
    } else {
      @coordinator.stop(dropped)
    }
  }

  @settled_answer(message) else panic("it has been sealed or dropped")
}

// Counts a proposal. A district saves the final timestamp that it works out before it announces it.
fn Node.count(edit self, id: MessageId, district: NodeId, proposal: Timestamp) -> List<Envelope> {
  claim every history: History {
    if history.backs_node(old self)
        and history.proposal(district, id) == proposal
        and history.may_hold(id, district, @coordinator.node)
        and history.records(self) {
      history.backs_node(self) and history.backs_envelopes(result)
    }
  }

  Announcement { final, sends } = @coordinator.count(id, district, proposal) else return []
  @announced_finals = proof_only(@announced_finals + [id])
  if sends.any(each => each.to == @coordinator.node) { @ledger.note_worked_out(id, final) }
  sends
}

// Makes the first of the two writes that a cancellation can take, and returns the timers for it.
//
// Every district proposes less for a request than for its cancellation. So the cancellation waits
// until the request is final, and `Entry.place` then keeps it from overtaking.
pub fn Node.recover_request(edit self, message: Message) -> List<MessageId> {
  claim every history: History {
    if history.backs_node(old self)
        and history.has_sent(message)
        and message.to.has(@coordinator.node) {
      history.backs_node(self)
    }
  }

  request = message.canceled_request() else return []
  if @ledger.has_dropped_it_or_its_request(message) { return [] }
  if @ledger.propose(request) { [request.id] } else { [] }
}

// A node that's working on the message tries again: it asks for proposals or seals, or repeats the
// outcome. A district that's only waiting for the outcome takes over.
pub fn Node.time_out(edit self, id: MessageId) -> Effects {
  // Only a dispatcher withdraws.
  proved require not (@withdrew.has(id) and @ledger.entries.has(id))

  claim identical(@ledger, old @ledger)
  claim every each: MessageId { @coordinator.keeps_round(old @coordinator, each) }
  claim every history: History {
    if history.backs_node(old self) and @ledger.awaits_outcome(id) {
      message = @ledger.entries[id].message
      result.timers.has(id)
        and (if @question(message) is :seal(_) {
          @coordinator.collects_seals(id)
        } else {
          @coordinator.collects_proposals(id)
        })
        and result.sends.map(envelope => envelope.to) == message.to
        and every envelope in result.sends {
          envelope.from == @coordinator.node and envelope.packet == @question(message)
        }
    }
  }

  claim every history: History {
    if history.backs_node(old self) {
      history.backs_node(self) and history.backs_envelopes(result.sends)
    }
  }

  sends = @coordinator.retry(id) else @take_over(id) else return Effects {}
  Effects { sends, timers: [id] }
}

// Starts to ask around as if this district were the sender, or returns none if it isn't waiting for
// the outcome. That also brings the message to districts that the sender never reached.
fn Node.take_over(edit self, id: MessageId) -> List<Envelope>? {
  proved require not @coordinator.works_on(id)
    and not (@withdrew.has(id) and @ledger.entries.has(id))

  entry = try @ledger.entries.get(id)
  if entry.final is not none or @ledger.dropped.has(id) { return none }
  if @ledger.sealed.has(id) {
    @coordinator.ask_for_seals(entry.message)
  } else {
    @coordinator.ask(entry.message)
  }
}

// Starts again from what's on disk. The old timers are gone, so it asks for new ones.
pub fn Node.restart(edit self) -> Effects {
  claim identical(@ledger, old @ledger)
    and @coordinator.stages.is_empty()
    and result.sends.is_empty()
  claim every id: MessageId { result.timers.has(id) == @ledger.awaits_outcome(id) }

  @coordinator = Coordinator.new(@coordinator.node)
  Effects { timers: @ledger.awaiting_outcome() }
}
