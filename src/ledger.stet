// All that a district keeps on disk: what it has proposed, what's final, and what it has delivered
// or dropped. Each method is one atomic write, which is finished before the district tells anyone
// about it.
import sorted { SortedMap }
import ./protocol { Message, MessageId, NodeId, Place, Timestamp }

pub data Entry { message: Message, proposal: Timestamp, final: Timestamp? = none }

// Until a message is final, and so is any request that it cancels, this is the earliest place that
// it could end up in.
pub fn Entry.place(self, entries: Map<MessageId, Entry>) -> Place {
  request = @message.cancels else return @place_given(request_final: none)
  @place_given(entries.get(request.id)?.final)
}

// A message is placed by its own timestamp, which is its proposal until it's final. But a
// cancellation's can be lower than its request's final one. It's then placed by the request's,
// where its later id puts it behind.
fn Entry.place_given(self, request_final: Timestamp?) -> Place {
  own = @final else @proposal
  (max(own, request_final else own), @message.id)
}

pub type Ledger {
  clock: Timestamp = 0,
  pub readonly entries: Map<MessageId, Entry> = Map(),
  pub readonly pending: SortedMap<Place, ()> = SortedMap.new(),
  pub readonly delivered: List<Place> = [],
  pub readonly dropped: Set<MessageId> = Set(),  // In order. One that was unheard has no entry.
  cancellations: Map<MessageId, List<MessageId>> = Map(),  // Those with an entry, by their request.
  pub readonly told: Set<(MessageId, NodeId)> = Set(),  // The other districts sent each proposal.
  pub readonly sealed: Set<MessageId> = Set(),

  // The final timestamps that this district has announced. Each is only recorded in its entry when
  // the announcement gets back here, but from the start it rules out a seal.
  pub readonly worked_out: Map<MessageId, Timestamp> = Map(),
}
  claim is_queue(@entries, @pending, @delivered)
  claim every id, entry in @entries {
    entry.message.id == id and entry.proposal <= entry.place(@entries).0 <= @clock
  }

  // Unless it's dropped, each message is either pending or delivered, in its place.
  claim every id, entry in @entries {
    @dropped.has(id) or @pending.has(entry.place(@entries)) or @delivered.has(entry.place(@entries))
  }
  claim every next in @pending.entries() { not @dropped.has(next.key.1) }

  // Nothing waits without a reason: the head of the queue has no final timestamp.
  claim if @pending.first() is some(first) {
    @entries.get(first.key.1) is some(entry) and entry.final is none
  }

  // A cancellation is proposed after its request and dropped with it, and isn't delivered unless
  // the request is final.
  claim every id, entry in @entries {
    if entry.message.cancels?.id is some(canceled) {
      @entries.get(canceled) is some(request)
        and request.message.cancels is none
        and request.proposal < entry.proposal
        and (if @dropped.has(canceled) { @dropped.has(id) })
        and @cancellations.get(canceled) is some(ids)
        and ids.has(id)
    }
  }
  claim every place in @delivered {
    if @entries.get(place.1) is some(entry) and entry.message.cancels is some(request) {
      @entries.get(request.id) is some(first) and first.final is not none
    }
  }
  claim every request, ids in @cancellations {
    every id in ids {
      @entries.get(id) is some(entry) and entry.message.cancels?.id == request
    }
  }

// Each message that's pending or delivered is in its place, and only final ones are delivered.
// Deliveries are in order, and nothing that's pending can end up ahead of one.
//
// A Ledger can't be passed on partway through a write, while its claims are broken. So this takes
// just the fields, as do `record_final` and `deliver_ready`, which rely on it and keep it.
spec fn is_queue(
  entries: Map<MessageId, Entry>,
  pending: SortedMap<Place, ()>,
  delivered: [Place],
) -> Bool {
  pending.is_valid()
    and (every next in pending.entries() { entries.get(next.key.1)?.place(entries) == next.key })
    and (every place in delivered {
      entries.get(place.1) is some(each) and each.final is not none and each.place(entries) == place
    })
    and (every j in 0..delivered.size, i in 0..j { delivered[i] < delivered[j] })
    and every place in delivered, next in pending.entries() { place < next.key }
}

pub spec fn Ledger.place(self, id: MessageId) -> Place { @entries[id].place(@entries) }

pub spec fn Ledger.holds_cancellation(self, id: MessageId, request: MessageId) -> Bool {
  @entries.get(id) is some(entry) and entry.message.cancels?.id == request
}

// The district has the message, but neither its final timestamp nor its withdrawal.
pub spec fn Ledger.awaits_outcome(self, id: MessageId) -> Bool {
  @entries.get(id) is some(entry) and entry.final is none and not @dropped.has(id)
}

pub spec fn Ledger.has_final(self, id: MessageId) -> Bool {
  @entries.get(id) is some(entry) and entry.final is not none
}

pub spec fn Ledger.has_outcome(self, id: MessageId) -> Bool { @has_final(id) or @dropped.has(id) }

// The message isn't dropped, and if it's a cancellation, its request is here and isn't either.
pub spec fn Ledger.may_propose(self, message: Message) -> Bool {
  not @dropped.has(message.id)
    and if message.cancels?.id is some(id) {
      not @dropped.has(id) and @entries.get(id) is some(request) and request.message.cancels is none
    }
}

pub spec fn Ledger.delivered_in_order(self, first: MessageId, second: MessageId) -> Bool {
  any j in 0..@delivered.size {
    @delivered[j].1 == second and any i in 0..j { @delivered[i].1 == first }
  }
}

pub fn Ledger.new() -> Ledger {
  claim result.entries.is_empty()

  Ledger {}
}

// Proposes a timestamp that's later than any seen here. Returns false, and changes nothing, if the
// message already has one.
pub fn Ledger.propose(edit self, message: Message) -> ignorable Bool {
  proved require @may_propose(message)

  claim result == not (old @entries).has(message.id)
  claim @delivered == old @delivered
  claim every id: MessageId {
    if id != message.id or not result { @entries.get(id) == (old @entries).get(id) }
  }

  claim if result {
    @entries.get(message.id) is some(entry)
      and entry.message == message
      and entry.final is none
      and every _, other in old @entries { other.place(old @entries).0 < entry.proposal }
  }

  if @entries.has(message.id) { return false }
  @clock += 1
  @entries[message.id] = Entry { message, proposal: @clock }
  _ = @pending.put((@clock, message.id), ())
  if message.cancels is some(request) {
    @cancellations.get_or_insert(request.id, []).push(message.id)
  }

  true
}

// Does the same, and notes that another district is being sent the proposal.
pub fn Ledger.propose_to(edit self, district: NodeId, message: Message) -> Bool {
  proved require @may_propose(message)

  _ = @told.add((message.id, district))
  @propose(message)
}

// Returns the other districts that were ever sent the proposal, in the order they're addressed.
pub fn Ledger.districts_told(self, message: Message) -> List<NodeId> {
  claim every district: NodeId {
    result.has(district) == (message.to.has(district) and @told.has((message.id, district)))
  }

  message.to.filter(district => @told.has((message.id, district)))
}

pub fn Ledger.note_worked_out(edit self, id: MessageId, final: Timestamp) {
  @worked_out[id] = final
}

// Returns the final timestamp, if the district has recorded it or worked it out.
pub fn Ledger.known_final(self, id: MessageId) -> Timestamp? {
  @entries.get(id)?.final else @worked_out.get(id)
}

// Promises never to send the proposal again, or to work out the final timestamp. If no other
// district has the proposal, none of them can work it out either, so this drops the message too.
// Returns what it drops.
pub fn Ledger.seal(edit self, message: Message) -> List<MessageId> {
  _ = @sealed.add(message.id)
  if @districts_told(message).is_empty() { @drop(message.id) } else { [] }
}

// Records a message's final timestamp, and delivers whatever that lets through. A cancellation that
// was dropped with its request can still be sent one, which is ignored.
pub fn Ledger.finalize(edit self, id: MessageId, final: Timestamp) {
  proved require @entries.has(id) and final >= @entries[id].proposal

  claim (old @delivered).is_prefix_of(@delivered)
  claim every other: MessageId {
    other == id or @entries.get(other) == (old @entries).get(other)
  }

  claim (old @entries).get(id) is some(was)
    and @entries.get(id)
      == if @dropped.has(id) { was } else { Entry { ..was, final: was.final else final } }

  if @entries[id].final is not none or @dropped.has(id) { return }
  record_final(id, final, @cancellations.get(id) else [], edit @entries, edit @pending)

  // This keeps later proposals from landing ahead of a message that has been delivered.
  @clock = max(@clock, final)

  // A request that isn't final is still pending, ahead of its cancellations.
  prove every next in @pending.entries() {
    if @entries.get(next.key.1)?.message.cancels?.id is some(canceled) {
      @entries.get(canceled) is some(request)
        and (request.final is not none
          or (@pending.has((request.proposal, canceled)) and request.proposal < next.key.0))
    }
  }

  deliver_ready(@entries, edit @pending, edit @delivered)
}

// Moves a pending message to its final place, and keeps its cancellations behind it.
fn record_final(
  id: MessageId,
  final: Timestamp,
  cancellations: [MessageId],
  edit entries: Map<MessageId, Entry>,
  edit pending: SortedMap<Place, ()>,
) {
  proved require is_queue(entries, pending, [])
  proved require every other, each in entries { each.message.id == other }
  proved require entries.get(id) is some(entry)
    and entry.final is none
    and entry.message.cancels?.id != id
    and pending.has(entry.place(entries))
  proved require every other: MessageId {
    cancellations.has(other) == (entries.get(other)?.message.cancels?.id == id)
  }

  claim entries.get(id) == Entry { ..(old entries)[id], final }
  claim every other: MessageId {
    other == id or entries.get(other) == (old entries).get(other)
  }

  // The same messages are pending, each in its new place.
  claim is_queue(entries, pending, [])
  claim every other, each in entries {
    (old entries).get(other) is some(was)
      and pending.has(each.place(entries)) == (old pending).has(was.place(old entries))
  }

  _ = pending.remove(entries[id].place(entries))
  entries[id].final = final
  _ = pending.put(entries[id].place(entries), ())

  spec before = pending
  for done, each in cancellations {
    invariant pending.is_valid()
    invariant every place: Place {
      pending.has(place)
        == if cancellations[..done].has(place.1)
            and entries.get(place.1) is some(moved)
            and before.has(moved.place_given(request_final: none)) {
              place == moved.place_given(final)
            } else {
              before.has(place)
            }
    }

    entry = entries[each]
    (from, to) = (entry.place_given(request_final: none), entry.place_given(final))
    if from != to and pending.remove(from) is not none { _ = pending.put(to, ()) }
  }
}

// Drops a message and its cancellations, and then delivers whatever that lets through. Returns
// those that it drops, including any that it had dropped already.
pub fn Ledger.drop(edit self, id: MessageId) -> ignorable List<MessageId> {
  claim every each: MessageId {
    result.has(each) == (each == id or @holds_cancellation(each, id))
  }

  claim every each: MessageId {
    @dropped.has(each) == ((old @dropped).has(each) or result.has(each))
  }

  claim (old @delivered).is_prefix_of(@delivered)

  ids = [id] + (@cancellations.get(id) else []).sorted()
  for done, each in ids {
    invariant @pending.is_valid()
    invariant every other: MessageId {
      @dropped.has(other) == ((old @dropped).has(other) or ids[..done].has(other))
    }

    invariant every place: Place {
      @pending.has(place) == ((old @pending).has(place) and not @dropped.has(place.1))
    }

    _ = @dropped.add(each)
    if @entries.get(each) is some(entry) { _ = @pending.remove(entry.place(@entries)) }
  }

  deliver_ready(@entries, edit @pending, edit @delivered)
  ids
}

// Delivers the final messages at the head of the queue.
fn deliver_ready(
  entries: Map<MessageId, Entry>,
  edit pending: SortedMap<Place, ()>,
  edit delivered: List<Place>,
) {
  proved require is_queue(entries, pending, delivered)

  claim is_queue(entries, pending, delivered) and (old delivered).is_prefix_of(delivered)
  claim every was in (old pending).entries() { pending.has(was.key) or delivered.has(was.key) }
  claim every was in (old pending).entries() {
    entries[was.key.1].final is not none or pending.has(was.key)
  }

  claim every next in pending.entries() { (old pending).has(next.key) }
  claim every place in delivered { (old delivered).has(place) or (old pending).has(place) }
  claim if pending.first() is some(first) {
    entries.get(first.key.1) is some(entry) and entry.final is none
  }

  while pending.first() is some(first) and entries[first.key.1].final is not none {
    invariant is_queue(entries, pending, delivered) and (old delivered).is_prefix_of(delivered)
    invariant every next in pending.entries() { (old pending).has(next.key) }

    delivered.push(first.key)
    _ = pending.pop_first()
  }
}

pub fn Ledger.has_heard_of(self, id: MessageId) -> Bool { @entries.has(id) or @dropped.has(id) }

pub fn Ledger.has_dropped_it_or_its_request(self, message: Message) -> Bool {
  @dropped.has(message.id) or (message.cancels is some(request) and @dropped.has(request.id))
}

// Returns the message at the head of the queue, which everything else that's pending is stuck
// behind.
pub fn Ledger.blocker(self) -> MessageId? { (try @pending.first()).key.1 }

// Returns the messages that have no outcome here, in the order they were proposed. A district that
// restarts asks around in this order, which decides what the others propose. The queue's order
// would differ, since a cancellation can move back in it.
pub fn Ledger.awaiting_outcome(self) -> List<MessageId> {
  claim every id: MessageId { result.has(id) == @awaits_outcome(id) }

  ids = @pending.keys().map(((_, id)) => id).filter(id => @entries[id].final is none)
  ids.sorted_by(id => @entries[id].proposal)
}
