// All that a district keeps on disk: what it has proposed, what's final, and what it has delivered
// or dropped. Each method is one atomic write, which is finished before the district tells anyone
// about it.
import sorted { SortedMap }
import ./protocol { Message, MessageId, NodeId, Place, Timestamp }

pub data Entry { message: Message, proposal: Timestamp, final: Timestamp? = none }

// Until a message is final, this is the earliest place that it could end up in.
pub fn Entry.place(self) -> Place { (@final else @proposal, @message.id) }

pub type Ledger {
  clock: Timestamp = 0,
  pub readonly entries: Map<MessageId, Entry> = Map(),
  pub readonly pending: SortedMap<Place, ()> = SortedMap.new(),
  pub readonly delivered: List<Place> = [],
  pub readonly dropped: Set<MessageId> = Set(),  // In order. One that was unheard has no entry.
  cancellations: Map<MessageId, List<MessageId>> = Map(),  // Those with an entry, by their request.
  pub readonly told: Set<(MessageId, NodeId)> = Set(),  // The other districts sent each proposal.
  pub readonly sealed: Set<MessageId> = Set(),

  // The final timestamps that this district has announced. Each is only recorded in its entry when
  // the announcement gets back here, but from the start it rules out a seal.
  pub readonly worked_out: Map<MessageId, Timestamp> = Map(),
}
  claim @pending.is_valid()
  claim every id, entry in @entries {
    entry.message.id == id and entry.proposal <= entry.place().0 <= @clock
  }

  // Unless it's dropped, each message is either pending or delivered, in its place. Only final ones
  // are delivered.
  claim every id, entry in @entries {
    @dropped.has(id) or @pending.has(entry.place()) or @delivered.has(entry.place())
  }
  claim every next in @pending.entries() { not @dropped.has(next.key.1) }
  claim every next in @pending.entries() { @entries.get(next.key.1)?.place() == next.key }
  claim every place in @delivered {
    @entries.get(place.1) is some(entry) and entry.final == place.0
  }

  // Deliveries are in order, and nothing that's pending can end up ahead of one.
  claim every j in 0..@delivered.size {
    every i in 0..j { @delivered[i] < @delivered[j] }
  }
  claim every place in @delivered {
    every next in @pending.entries() { place < next.key }
  }

  // Nothing waits without a reason: the head of the queue has no final timestamp.
  claim if @pending.first() is some(first) {
    @entries.get(first.key.1) is some(entry) and entry.final is none
  }

// The district has the message, but neither its final timestamp nor its withdrawal.
pub spec fn Ledger.awaits_final(self, id: MessageId) -> Bool {
  @entries.get(id) is some(entry) and entry.final is none and not @dropped.has(id)
}

pub spec fn Ledger.has_final(self, id: MessageId) -> Bool {
  @entries.get(id) is some(entry) and entry.final is not none
}

pub spec fn Ledger.delivered_in_order(self, first: MessageId, second: MessageId) -> Bool {
  any j in 0..@delivered.size {
    @delivered[j].1 == second and any i in 0..j { @delivered[i].1 == first }
  }
}

pub fn Ledger.new() -> Ledger {
  claim result.entries.is_empty()

  Ledger {}
}

// Proposes a timestamp that's later than any seen here. Returns false, and changes nothing, if the
// message already has one.
pub fn Ledger.propose(edit self, message: Message) -> ignorable Bool {
  proved require not @is_withdrawn(message)

  claim result == not (old @entries).has(message.id)
  claim @delivered == old @delivered
  claim every id: MessageId {
    if id != message.id or not result { @entries.get(id) == (old @entries).get(id) }
  }

  claim if result {
    @entries.get(message.id) is some(entry)
      and entry.message == message
      and entry.final is none
      and every _, other in old @entries { other.place().0 < entry.proposal }
  }

  if @entries.has(message.id) { return false }
  @clock += 1
  @entries[message.id] = Entry { message, proposal: @clock }
  _ = @pending.put((@clock, message.id), ())
  if message.cancels is some(request) { @cancellations.get_or_insert(request, []).push(message.id) }
  true
}

// Does the same, and notes that another district is being sent the proposal.
pub fn Ledger.propose_to(edit self, district: NodeId, message: Message) -> Bool {
  proved require not @is_withdrawn(message)

  _ = @told.add((message.id, district))
  @propose(message)
}

// Returns the other districts that were ever sent the proposal, in the order they're addressed.
pub fn Ledger.districts_told(self, message: Message) -> List<NodeId> {
  message.to.filter(district => @told.has((message.id, district)))
}

pub fn Ledger.note_worked_out(edit self, id: MessageId, final: Timestamp) {
  @worked_out[id] = final
}

// Returns the final timestamp, if the district has recorded it or worked it out.
pub fn Ledger.known_final(self, id: MessageId) -> Timestamp? {
  @entries.get(id)?.final else @worked_out.get(id)
}

// Promises never to send the proposal again, or to work out the final timestamp. If no other
// district has the proposal, none of them can work it out either, so this drops the message too.
// Returns what it drops.
pub fn Ledger.seal(edit self, message: Message) -> List<MessageId> {
  _ = @sealed.add(message.id)
  if @districts_told(message).is_empty() { @drop(message.id) } else { [] }
}

// Records a message's final timestamp, and delivers whatever that lets through. A cancellation that
// was dropped with its request can still be sent one, which is ignored.
pub fn Ledger.finalize(edit self, id: MessageId, final: Timestamp) {
  proved require @entries.has(id) and final >= @entries[id].proposal

  claim (old @delivered).is_prefix_of(@delivered)
  claim every other: MessageId {
    other == id or @entries.get(other) == (old @entries).get(other)
  }

  claim (old @entries).get(id) is some(was)
    and @entries.get(id)
      == if @dropped.has(id) { was } else { Entry { ..was, final: was.final else final } }

  edit entry = @entries[id]
  if entry.final is not none or @dropped.has(id) { return }
  entry.final = final
  _ = @pending.remove((entry.proposal, id))
  _ = @pending.put((final, id), ())

  // This keeps later proposals from landing ahead of a message that has been delivered.
  @clock = max(@clock, final)

  deliver_ready(@entries, edit @pending, edit @delivered)
}

// Drops a message and its cancellations, and then delivers whatever that lets through. Returns
// those that it drops, including any that it had dropped already.
pub fn Ledger.drop(edit self, id: MessageId) -> ignorable List<MessageId> {
  ids = [id] + (@cancellations.get(id) else []).sorted()
  for each in ids {
    _ = @dropped.add(each)
    if @entries.get(each) is some(entry) { _ = @pending.remove(entry.place()) }
  }

  deliver_ready(@entries, edit @pending, edit @delivered)
  ids
}

// Delivers the final messages at the head of the queue.
fn deliver_ready(
  entries: Map<MessageId, Entry>,
  edit pending: SortedMap<Place, ()>,
  edit delivered: List<Place>,
) {
  while pending.first() is some(first) and entries[first.key.1].final is not none {
    invariant pending.is_valid() and (old delivered).is_prefix_of(delivered)
    invariant every was in (old pending).entries() {
      pending.has(was.key) or delivered.has(was.key)
    }

    invariant every next in pending.entries() { (old pending).has(next.key) }
    invariant every place in delivered {
      entries.get(place.1) is some(each) and each.final == place.0
    }

    invariant every j in 0..delivered.size {
      every i in 0..j { delivered[i] < delivered[j] }
    }

    invariant every place in delivered {
      every next in pending.entries() { place < next.key }
    }

    delivered.push(first.key)
    _ = pending.pop_first()
  }
}

pub fn Ledger.has_heard_of(self, id: MessageId) -> Bool { @entries.has(id) or @dropped.has(id) }

// The district has dropped the message, or the request that it cancels.
pub fn Ledger.is_withdrawn(self, message: Message) -> Bool {
  @dropped.has(message.id) or (message.cancels is some(request) and @dropped.has(request))
}

// Returns the message at the head of the queue, which everything else that's pending is stuck
// behind.
pub fn Ledger.blocker(self) -> MessageId? { (try @pending.first()).key.1 }

// Returns the messages that have no final timestamp yet.
pub fn Ledger.without_final(self) -> List<MessageId> {
  claim every id: MessageId { result.has(id) == @awaits_final(id) }

  @pending.keys().map(((_, id)) => id).filter(id => @entries[id].final is none)
}
