// Collects the proposals for a message, and announces the largest. A dispatcher does this for the
// messages that it sends, and a district does it for those that it has waited too long for. A
// dispatcher then repeats the announcement until each district has confirmed it. To withdraw a
// message, either of them collects seals in place of proposals.
//
// A crash loses all of this. That's safe, since a district never goes back on a proposal or a
// seal, so every round for a message reaches the same answer.
import ./history { History }
import ./protocol { Envelope, Message, MessageId, NodeId, Outcome, Packet, Timestamp }

pub data Round { message: Message, proposals: Map<NodeId, Timestamp> = Map() }

// Returns the final timestamp, once every addressed district has proposed one.
pub fn Round.final(self) -> Timestamp? {
  claim (result is not none)
    == (@message.to.size > 0 and every district in @message.to { @proposals.has(district) })
  claim if result is some(final) {
    (every district in @message.to { @proposals[district] <= final })
      and (any district in @message.to { @proposals[district] == final })
  }

  if not @message.to.all(district => @proposals.has(district)) { return none }
  @message.to.map(district => @proposals[district]).max()
}

// Returns the addressed districts whose proposals are missing.
pub fn Round.silent(self) -> List<NodeId> {
  @message.to.filter(district => not @proposals.has(district))
}

// `sealed` has each district that has answered so, with those that it named.
pub data SealRound { message: Message, sealed: Map<NodeId, List<NodeId>> = Map() }

// The final timestamp takes every proposal. So it's out of reach once some district has sealed, and
// so have all that it sent its proposal to.
pub fn SealRound.is_enough(self) -> Bool {
  claim result == any _, told in @sealed {
    every district in told { @sealed.has(district) }
  }

  // Answers tend to come in the order addressed, so a missing one is found soonest from the end.
  @sealed.any((_, told) => told.find_last_where(district => not @sealed.has(district)) is none)
}

proof fn enough_seals(history: History, round: SealRound) {
  require round.is_enough(), history.sender_withdrew(round.message.id)
  require every district, told in round.sealed {
    history.backs_seal(round.message.id, district, told)
  }

  claim history.is_sealed_off(round.message.id)

  prove every district, told in round.sealed {
    if every other in told { round.sealed.has(other) } {
      history.is_sealed_around(round.message.id, district)
    }
  }
}

// A final timestamp that has just been worked out, and the envelopes that tell the districts.
pub data Announcement { final: Timestamp, sends: List<Envelope> }

// An outcome that its sender is repeating. The districts are in the order they're addressed.
pub data Repeat { outcome: Outcome, unconfirmed: List<NodeId> }

// What a node is doing about a message. It collects proposals, or seals once the message is being
// withdrawn. When the outcome is known, a district is done, and the sender repeats it.
pub type Stage = proposals(Round) | seals(SealRound) | repeats(Repeat)

pub type Coordinator {
  pub readonly node: NodeId,
  pub readonly stages: Map<MessageId, Stage> = Map(),
}
  claim every id, stage in @stages {
    match stage {
      :proposals(round) => round.message.id == id
      :seals(round) => round.message.id == id
      :repeats(_) => true
    }
  }

pub spec fn Coordinator.works_on(self, id: MessageId) -> Bool { @stages.has(id) }

pub spec fn Coordinator.collects_proposals(self, id: MessageId) -> Bool {
  @stages.get(id) is some(:proposals(_))
}

pub spec fn Coordinator.collects_seals(self, id: MessageId) -> Bool {
  @stages.get(id) is some(:seals(_))
}

// If a round for the message was open earlier, it still is, and has lost no proposal.
pub spec fn Coordinator.keeps_round(self, earlier: Coordinator, id: MessageId) -> Bool {
  if earlier.round(id) is some(was) {
    @round(id) is some(round) and every each, _ in was.proposals { round.proposals.has(each) }
  }
}

pub fn Coordinator.new(node: NodeId) -> Coordinator { Coordinator { node } }

pub fn Coordinator.round(self, id: MessageId) -> read Round? {
  if @stages.get(id) is some(:proposals(round)) { round } else { none }
}

pub fn Coordinator.seal_round(self, id: MessageId) -> read SealRound? {
  if @stages.get(id) is some(:seals(round)) { round } else { none }
}

pub fn Coordinator.repeat(self, id: MessageId) -> read Repeat? {
  if @stages.get(id) is some(:repeats(repeat)) { repeat } else { none }
}

// This node is still working out the message's outcome, or is repeating it to the district.
pub fn Coordinator.owes_outcome(self, id: MessageId, district: NodeId) -> Bool {
  stage = @stages.get(id) else return false
  match stage {
    :proposals(_) | :seals(_) => true
    :repeats(repeat) => repeat.unconfirmed.has(district)
  }
}

// Opens a round of proposals for the message.
pub fn Coordinator.ask(edit self, message: Message) -> List<Envelope> {
  proved require not @works_on(message.id)

  claim result.map(envelope => envelope.to) == message.to
  claim every envelope in result { envelope.from == @node and envelope.packet == :ask(message) }
  claim @round(message.id) is some(round) and identical(round, Round { message })
  claim every history: History {
    if history.backs_coordinator(old self)
        and history.has_sent(message)
        and history.involves(message.id, @node) {
      history.backs_coordinator(self) and history.backs_envelopes(result)
    }
  }

  @stages[message.id] = :proposals(Round { message })
  @to_each(message.to, :ask(message))
}

// Returns what to send again at the message's stage, or none if this node isn't working on it.
//
// The answers so far are kept, so they needn't all get through in the same attempt. Districts that
// have answered are asked again, since they may have learned the outcome from someone else.
pub fn Coordinator.retry(self, id: MessageId) -> List<Envelope>? {
  claim every history: History {
    if history.backs_coordinator(self) { history.backs_envelopes(result else []) }
  }

  match try @stages.get(id) {
    :proposals(round) => @to_each(round.message.to, :ask(round.message))
    :seals(round) => @to_each(round.message.to, :seal(round.message))

    // An outage brings many repeats, and `to_each` would make one more copy for each.
    :repeats(repeat) => repeat.unconfirmed.map(to => Envelope {
      from: @node,
      to,
      packet: :outcome(id, repeat.outcome),
    })
  }
}

// Counts a district's proposal. The last one closes the round, and returns the announcement.
pub fn Coordinator.count(
  edit self,
  id: MessageId,
  district: NodeId,
  proposal: Timestamp,
) -> Announcement? {
  // The announcement goes out as soon as the addressed districts have proposed. Nobody else counts.
  claim if (old self).round(id) is some(was) {
    if not was.message.to.is_empty()
        and every each in was.message.to { each == district or was.proposals.has(each) } {
      result is some(made)
        and made.sends.map(envelope => envelope.to) == was.message.to
        and every envelope in made.sends { envelope.packet == :outcome(id, :final(made.final)) }
    } else {
      result is none
    }
  }

  claim every history: History {
    if history.backs_coordinator(old self)
        and history.proposal(district, id) == proposal
        and history.may_hold(id, district, @node)
        and (result is none or history.final_was_announced(id)) {
      history.backs_coordinator(self) and history.backs_envelopes(result?.sends else [])
    }
  }

  :proposals(round) = edit @stages.get(id) else return none
  round.proposals[district] = proposal
  final = try round.final()

  // Saying that it's the true final timestamp keeps the search short.
  prove every history: History {
    if history.backs_coordinator(old self)
        and history.proposal(district, id) == proposal
        and history.final_was_announced(id) {
      history.is_final(id, final)
    }
  }

  sends = @to_each(round.message.to, :outcome(id, :final(final)))
  @close(id, :final(final))
  Announcement { final, sends }
}

// Opens a round of seals for the message, in place of any round of proposals.
pub fn Coordinator.ask_for_seals(edit self, message: Message) -> List<Envelope> {
  proved require @collects_proposals(message.id) or not @works_on(message.id)

  claim result.map(envelope => envelope.to) == message.to
  claim every envelope in result { envelope.from == @node and envelope.packet == :seal(message) }
  claim @seal_round(message.id) is some(round) and identical(round, SealRound { message })
  claim every history: History {
    if history.backs_coordinator(old self)
        and history.has_sent(message)
        and history.involves(message.id, @node)
        and history.sender_withdrew(message.id) {
      history.backs_coordinator(self) and history.backs_envelopes(result)
    }
  }

  @stages[message.id] = :seals(SealRound { message })
  @to_each(message.to, :seal(message))
}

// Counts a district's seal. Once there are enough, it closes the round and returns the
// announcements.
pub fn Coordinator.count_seal(
  edit self,
  id: MessageId,
  district: NodeId,
  told: [NodeId],
) -> List<Envelope> {
  // The announcement goes out as soon as some district, and all that it names, have sealed.
  claim if (old self).seal_round(id) is some(was) {
    seals = SpecMap.of(was.sealed).with_entry(district, told)
    if any each: NodeId {
      seals.get(each) is some(named) and every other in named { seals.has(other) }
    } {
      result.map(envelope => envelope.to) == was.message.to
        and every envelope in result { envelope.packet == :outcome(id, :withdrawn(was.message.to)) }
    } else {
      result.is_empty()
    }
  } else {
    result.is_empty()
  }

  claim every history: History {
    if history.backs_coordinator(old self) and history.backs_seal(id, district, told) {
      history.backs_coordinator(self) and history.backs_envelopes(result)
    }
  }

  :seals(round) = edit @stages.get(id) else return []
  round.sealed[district] = told
  if not round.is_enough() { return [] }
  spec open = round

  prove every history: History {
    if history.backs_coordinator(old self) and history.backs_seal(id, district, told) {
      history.is_sealed_off(id)
    }
  } by {
    enough_seals(history, open)
  }

  outcome = Outcome.withdrawn(round.message.to)
  announcements = @to_each(round.message.to, :outcome(id, outcome))
  @close(id, outcome)
  announcements
}

// Ends the round, if it's open. The message's sender goes on to repeat the outcome.
pub fn Coordinator.close(edit self, id: MessageId, outcome: Outcome) {
  claim every each: MessageId {
    if @collects_proposals(each) { (old self).collects_proposals(each) }
  }

  claim every history: History {
    if history.backs_coordinator(old self) and history.backs_outcome(id, outcome) {
      history.backs_coordinator(self)
    }
  }

  edit stage = @stages.get(id) else return
  (:proposals(Round { message, .. }) | :seals(SealRound { message, .. })) = stage else return
  if message.is_sender(@node) {
    stage = :repeats(Repeat { outcome, unconfirmed: message.to })
  } else {
    @stages.swap_remove(id)
  }
}

// Ends all work on these messages, with nothing to announce.
pub fn Coordinator.stop(edit self, ids: [MessageId]) {
  claim every id: MessageId {
    if ids.has(id) { not @works_on(id) } else { identical(@stages.get(id), (old @stages).get(id)) }
  }

  claim every history: History {
    if history.backs_coordinator(old self) { history.backs_coordinator(self) }
  }

  for id in ids { @stages.swap_remove(id) }
}

// Ends the message's round of proposals, and leaves any other stage.
pub fn Coordinator.stop_proposals(edit self, id: MessageId) {
  if @round(id) is not none { @stages.swap_remove(id) }
}

// Counts a district's confirmation. The last one ends the repeats.
pub fn Coordinator.confirm(edit self, id: MessageId, district: NodeId) {
  claim if (old @stages).get(id) is some(:repeats(was)) {
    (@repeat(id)?.unconfirmed else []) == was.unconfirmed.filter(each => each != district)
  }

  claim every history: History {
    if history.backs_coordinator(old self) and history.knows_outcome(district, id) {
      history.backs_coordinator(self)
    }
  }

  :repeats(repeat) = edit @stages.get(id) else return
  repeat.unconfirmed.retain(each => each != district)
  if repeat.unconfirmed.is_empty() { @stages.swap_remove(id) }
}

fn Coordinator.to_each(self, districts: [NodeId], packet: Packet) -> List<Envelope> {
  districts.map(district => Envelope { from: @node, to: district, packet })
}
