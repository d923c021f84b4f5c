// The rules that every node follows. A dispatcher is just a node that no message is addressed to.
// They use no clock and no network: each takes one event, and returns what to send.
import ./coordinator { Coordinator }
import ./history { History }
import ./ledger { Ledger }
import ./protocol { Envelope, Message, MessageId, NodeId, Packet, Timestamp }

// The ledger is on disk, and the coordinator is only in memory.
pub type Node { pub readonly ledger: Ledger, pub readonly coordinator: Coordinator }
  claim every method { @follows(old self) }
  claim every _, entry in @ledger.entries {
    if entry.message.cancels is some(id) {
      @ledger.entries.get(id) is some(request) and request.proposal < entry.proposal
    }
  }

// Nothing that an earlier state promised, recorded or delivered has been taken back.
pub spec fn Node.follows(self, earlier: Node) -> Bool {
  @coordinator.node == earlier.coordinator.node
    and earlier.ledger.delivered.is_prefix_of(@ledger.delivered)
    and every id, was in earlier.ledger.entries {
      @ledger.entries.get(id) is some(entry)
        and entry.proposal == was.proposal
        and (was.final is none or entry.final == was.final)
    }
}

pub spec fn Node.needs_timer(self, id: MessageId) -> Bool {
  @ledger.awaits_final(id) or @coordinator.works_on(id)
}

pub spec fn Node.question(self, message: Message) -> Packet {
  if @wants_seals(message.id) { :seal(message) } else { :ask(message) }
}

// What a node asks for in response to an event. Each timer is a later call of `time_out`.
pub data Effects { sends: List<Envelope> = [], timers: List<MessageId> = [] }

pub fn Node.new(id: NodeId) -> Node {
  Node { ledger: Ledger.new(), coordinator: Coordinator.new(id) }
}

// Asks the addressed districts for their proposals, and sets a timer to ask again.
pub fn Node.send(edit self, message: Message) -> Effects {
  claim identical(@ledger, old @ledger)
  claim every each: MessageId { @coordinator.keeps_round(old @coordinator, each) }
  claim every history: History {
    if history.backs_node(old self)
        and history.has_sent(message)
        and history.involves(message.id, @coordinator.node) {
      history.backs_node(self) and history.backs_envelopes(result.sends)
    }
  }

  Effects { sends: @coordinator.ask(message), timers: [message.id] }
}

// Asks the addressed districts to seal a message that this node sent, unless it has the outcome or
// has forgotten the message. The timer that's running will ask again.
pub fn Node.withdraw(edit self, id: MessageId) -> Effects {
  round = @coordinator.rounds.get(id) else return Effects {}
  if not round.message.is_sender(@coordinator.node) { return Effects {} }
  Effects { sends: @coordinator.ask_for_seals(round.message) }
}

pub fn Node.receive(edit self, envelope: Envelope) -> Effects {
  proved require if envelope.packet is :final(id, final)
      and @ledger.entries.get(id) is some(entry) {
    final >= entry.proposal
  }

  // A message that starts to wait here gets a timer.
  claim every id: MessageId {
    if @ledger.awaits_final(id) { (old @ledger).awaits_final(id) or result.timers.has(id) }
  }

  // An envelope never starts a round or repeats from nothing, so the timer that's running will do.
  claim every id: MessageId {
    if @coordinator.works_on(id) { (old @coordinator).works_on(id) }
  }

  // A sender only stops working on a message once all its districts have the final timestamp.
  claim every history: History, id: MessageId {
    if history.backs_node(old self)
        and history.backs_envelope(envelope)
        and (old @coordinator).works_on(id)
        and not history.messages[id].to.has(@coordinator.node) {
      @coordinator.works_on(id) or history.all_know_final(id)
    }
  }

  // Each step of the exchange leads to the next, whoever is asking: a question is answered, a
  // proposal is counted, a final timestamp is recorded and a confirmation is counted.
  claim match envelope.packet {
    :ask(message) => result.sends is [reply]
      and reply.to == envelope.from
      and if @ledger.dropped.has(message.id) {
        reply.packet == :withdrawn(message)
      } else if @ledger.sealed.has(message.id) and not @ledger.has_final(message.id) {
        reply.packet == :sealed(message.id, @ledger.districts_told(message))
      } else {
        @ledger.entries.get(message.id) is some(entry) and match entry.final {
          some(final) => reply.packet == :final(message.id, final)
          none => reply.packet == :proposal(message.id, entry.proposal)
        }
      }
    :proposal(id, _) => if (old @coordinator.rounds).get(id) is some(was) {
      if every each in was.message.to { each == envelope.from or was.proposals.has(each) } {
        result.sends.map(sent => sent.to) == was.message.to
          and every sent in result.sends { sent.packet is :final(about, _) and about == id }
      } else {
        @coordinator.rounds.get(id) is some(round)
          and round.proposals.has(envelope.from)
          and every each, _ in was.proposals { round.proposals.has(each) }
      }
    }
    :final(id, _) => not @ledger.awaits_final(id)
    :seal(_) => result.sends is [reply] and reply.to == envelope.from
    :sealed(_, _) => every sent in result.sends { sent.packet is :withdrawn(_) }
    :withdrawn(message) => message.is_sender(@coordinator.node) or @ledger.dropped.has(message.id)
    :confirm(id) => result.sends.is_empty()
      and if @coordinator.repeats.get(id) is some(repeat) {
        not repeat.unconfirmed.has(envelope.from)
      }
  }

  // A round can only be ended by its own last proposal, as above, or by its final timestamp.
  claim every id: MessageId {
    is_answer = envelope.packet is :proposal(about, _) | :final(about, _) and about == id
    is_answer or @coordinator.keeps_round(old @coordinator, id)
  }

  // A crash can only come between two writes if the first was `recover_request`'s.
  claim Ledger.propose.calls.size + Ledger.finalize.calls.size
    <= if envelope.packet is :ask(message) and message.cancels is not none { 2 } else { 1 }
  claim before Ledger.propose(_, _) {
    Ledger.propose never called or Node.recover_request returned _
  }

  claim before Node.recover_request(_, _) { Ledger.propose never called }

  claim every history: History {
    if history.backs_node(old self)
        and history.backs_envelope(envelope)
        and envelope.to == @coordinator.node
        and history.records(self) {
      history.backs_node(self) and history.backs_envelopes(result.sends)
    }
  }

  match envelope.packet {
    :ask(message) => @answer(envelope.from, message)
    :proposal(id, proposal) => Effects { sends: @count(id, envelope.from, proposal) }
    :seal(message) => Effects { sends: @reply(envelope.from, @seal(message)) }
    :sealed(id, told) => Effects { sends: @coordinator.count_seal(id, envelope.from, told) }
    :final(id, final) => {
      @coordinator.close(envelope.packet)
      if not @ledger.entries.has(id) { return Effects {} }  // A dispatcher has no entry.
      @ledger.finalize(id, final)
      confirm(envelope, @ledger.entries[id].message)
    }
    :withdrawn(message) => {
      @coordinator.close(envelope.packet)
      if message.is_sender(@coordinator.node) { return Effects {} }
      @drop(message.id)
      confirm(envelope, message)
    }
    :confirm(id) => {
      @coordinator.confirm(id, envelope.from)
      Effects {}
    }
  }
}

// A district confirms an outcome only if it came from the message's sender.
fn confirm(outcome: Envelope, message: Message) -> Effects {
  if not message.is_sender(outcome.from) { return Effects {} }
  Effects { sends: [Envelope { from: outcome.to, to: outcome.from, packet: :confirm(message.id) }] }
}

fn Node.drop(edit self, id: MessageId) { @coordinator.stop(@ledger.drop(id)) }

fn Node.reply(self, asker: NodeId, take packet: Packet) -> List<Envelope> {
  [Envelope { from: @coordinator.node, to: asker, packet }]
}

fn Node.answer(edit self, asker: NodeId, message: Message) -> Effects {
  claim every history: History {
    if history.backs_node(old self)
        and history.has_sent(message)
        and message.to.has(@coordinator.node)
        and history.involves(message.id, asker)
        and history.records(self) {
      history.backs_node(self) and history.backs_envelopes(result.sends)
    }
  }

  if @ledger.is_withdrawn(message) { @drop(message.id) }
  if @settled_answer(message) is some(packet) { return Effects { sends: @reply(asker, packet) } }

  var timers = @recover_request(message)
  is_new = if asker == @coordinator.node or message.is_sender(asker) {
    @ledger.propose(message)
  } else {
    @ledger.propose_to(asker, message)
  }

  if is_new { timers.push(message.id) }
  proposal = @ledger.entries[message.id].proposal
  Effects { sends: @reply(asker, :proposal(message.id, proposal)), timers }
}

// Returns what the district says in place of its proposal, once it has the outcome or has sealed.
fn Node.settled_answer(self, message: Message) -> Packet? {
  if @ledger.dropped.has(message.id) { return :withdrawn(message) }
  if @ledger.entries.get(message.id)?.final is some(final) { return :final(message.id, final) }
  if @ledger.sealed.has(message.id) { return :sealed(message.id, @ledger.districts_told(message)) }
  none
}

// Seals the message unless the district knows its outcome, and returns the answer.
fn Node.seal(edit self, message: Message) -> Packet {
  if @ledger.is_withdrawn(message) {
    @drop(message.id)
  } else if @ledger.known_final(message.id) is some(final) {
    return :final(message.id, final)
  } else if not @ledger.sealed.has(message.id) {
    @coordinator.stop([message.id] + @ledger.seal(message))
  }

  @settled_answer(message) else panic("it has been sealed or dropped")
}

// Counts a proposal. A district saves the final timestamp that it works out before it announces it.
fn Node.count(edit self, id: MessageId, district: NodeId, proposal: Timestamp) -> List<Envelope> {
  announcements = @coordinator.count(id, district, proposal)
  if announcements is [first, ..] and first.packet is :final(_, final) {
    if @ledger.entries.has(id) { @ledger.note_worked_out(id, final) }
  }

  announcements
}

// Makes the first of the two writes that a cancellation can take, and returns the timers for it.
//
// Every district proposes less for a request than for its cancellation. So the request's largest
// proposal is less too, and the cancellation can't overtake it.
pub fn Node.recover_request(edit self, message: Message) -> List<MessageId> {
  claim every history: History {
    if history.backs_node(old self)
        and history.has_sent(message)
        and message.to.has(@coordinator.node) {
      history.backs_node(self)
    }
  }

  request = message.canceled_request() else return []
  if @ledger.is_withdrawn(message) { return [] }
  if @ledger.propose(request) { [request.id] } else { [] }
}

// If the message still has no outcome, a dispatcher asks again, and a district takes over
// as if it were the sender. That also brings the message to districts that the sender never
// reached. If it has one, its sender repeats it to the districts that haven't confirmed.
pub fn Node.time_out(edit self, id: MessageId) -> Effects {
  claim identical(@ledger, old @ledger)
  claim every each: MessageId { @coordinator.keeps_round(old @coordinator, each) }
  claim every history: History {
    if history.backs_node(old self) and @ledger.awaits_final(id) {
      message = @ledger.entries[id].message
      result.timers.has(id)
        and (if @wants_seals(id) {
          @coordinator.seal_rounds.has(id)
        } else {
          @coordinator.rounds.has(id)
        })
        and result.sends.map(envelope => envelope.to) == message.to
        and every envelope in result.sends {
          envelope.from == @coordinator.node and envelope.packet == @question(message)
        }
    }
  }

  claim every history: History {
    if history.backs_node(old self) {
      history.backs_node(self) and history.backs_envelopes(result.sends)
    }
  }

  if @coordinator.repeat(id) is some(sends) { return Effects { sends, timers: [id] } }
  message = @unsettled(id) else return Effects {}
  if not @wants_seals(id) { return @send(message) }
  Effects { sends: @coordinator.ask_for_seals(message), timers: [id] }
}

// The node is withdrawing the message or has sealed it, so it asks for seals and not proposals.
pub fn Node.wants_seals(self, id: MessageId) -> Bool {
  @coordinator.seal_rounds.has(id) or @ledger.sealed.has(id)
}

fn Node.unsettled(self, id: MessageId) -> Message? {
  if @coordinator.rounds.get(id) is some(round) { return round.message }
  if @coordinator.seal_rounds.get(id) is some(round) { return round.message }
  entry = try @ledger.entries.get(id)
  if entry.final is none and not @ledger.dropped.has(id) { entry.message } else { none }
}

// Starts again from what's on disk. The old timers are gone, so it asks for new ones.
pub fn Node.restart(edit self) -> Effects {
  claim identical(@ledger, old @ledger)
    and @coordinator.rounds.is_empty()
    and result.sends.is_empty()
  claim every id: MessageId { result.timers.has(id) == @ledger.awaits_final(id) }

  @coordinator = Coordinator.new(@coordinator.node)
  Effects { timers: @ledger.without_final() }
}
