// All that a district keeps on disk: what it has proposed, what's final and what it has delivered.
// Each method is one atomic write, which is finished before the district tells anyone about it.
import sorted { SortedMap }
import ./protocol { Message, MessageId, Place, Timestamp }

pub data Entry { message: Message, proposal: Timestamp, final: Timestamp? = none }

// Until a message is final, this is the earliest place that it could end up in.
pub fn Entry.place(self) -> Place { (@final else @proposal, @message.id) }

pub type Ledger {
  clock: Timestamp = 0,
  pub readonly entries: Map<MessageId, Entry> = Map(),
  pub readonly pending: SortedMap<Place, ()> = SortedMap.new(),
  pub readonly delivered: List<Place> = [],
}

pub fn Ledger.new() -> Ledger { Ledger {} }

// Proposes a timestamp that's later than any seen here. Returns false, and changes nothing, if the
// message already has one.
pub fn Ledger.propose(edit self, message: Message) -> ignorable Bool {
  if @entries.has(message.id) { return false }
  @clock += 1
  @entries[message.id] = Entry { message, proposal: @clock }
  _ = @pending.put((@clock, message.id), ())
  true
}

// Records a message's final timestamp, and delivers whatever that lets through.
pub fn Ledger.finalize(edit self, id: MessageId, final: Timestamp) {
  require @entries.has(id), final >= @entries[id].proposal

  edit entry = @entries[id]
  if entry.final is not none { return }
  entry.final = final
  _ = @pending.remove((entry.proposal, id))
  _ = @pending.put((final, id), ())

  // This keeps later proposals from landing ahead of a message that has been delivered.
  @clock = max(@clock, final)

  while @pending.first() is some(first) and @entries[first.key.1].final is not none {
    @delivered.push(first.key)
    _ = @pending.pop_first()
  }
}

// Returns the message at the head of the queue, which everything else that's pending is stuck
// behind.
pub fn Ledger.blocker(self) -> MessageId? { (try @pending.first()).key.1 }

// Returns the messages that have no final timestamp yet.
pub fn Ledger.without_final(self) -> List<MessageId> {
  @pending.keys().map(((_, id)) => id).filter(id => @entries[id].final is none)
}
