// What districts and dispatchers say to each other.

// A district or a dispatcher.
pub type NodeId = Size

// No two messages share an id, so it breaks ties between equal timestamps.
pub type MessageId = Size

// A reading of a district's logical clock, which has nothing to do with the time of day.
pub type Timestamp = Int

// A cover request, or the cancellation of one. A cancellation goes to some or all of its request's
// districts. It repeats their list and the text, so a district that missed the request can recover
// it.
pub data Message { id: MessageId, to: List<NodeId>, text: Text, cancels: Request? = none }

// The request that a cancellation calls off, with all of its districts.
pub data Request { id: MessageId, to: List<NodeId> }

// Returns the request that this message cancels, or none if it's a request itself.
pub fn Message.canceled_request(self) -> Message? {
  request = try @cancels
  Message { id: request.id, to: request.to, text: @text }
}

// Only a message's sender and its districts ever deal with it. So of those, the sender is the one
// that isn't addressed.
pub fn Message.is_sender(self, involved: NodeId) -> Bool { not @to.has(involved) }

// A place in the overall order: by timestamp, and then by id.
pub type Place = (Timestamp, MessageId)

// What becomes of a message. A withdrawal lists the message's districts, since it can reach one
// that hasn't heard of the message. A final timestamp can't, as it takes a proposal from each of
// them.
pub type Outcome =
  | final(Timestamp)                    // This is the largest of all the proposals.
  | withdrawn(districts: List<NodeId>)  // Nobody will ever deliver it, so drop it.

pub type Packet =
  | ask(Message)                     // What timestamp do you propose for this?
  | proposal(MessageId, Timestamp)   // This one, and I'll never say otherwise.
  | seal(Message)                    // This is being withdrawn, so stop working out its timestamp.
  | sealed(MessageId, List<NodeId>)  // I have, and only these other districts had my proposal.
  | outcome(MessageId, Outcome)      // It's settled, and this is how.
  | confirm(MessageId)               // I have the outcome, so you can stop repeating it.

pub fn Packet.message_id(self) -> MessageId {
  match self {
    :ask(message) | :seal(message) => message.id
    :proposal(id, _) | :sealed(id, _) | :outcome(id, _) | :confirm(id) => id
  }
}

// The network may delay, reorder, repeat or lose an envelope, but never alters one.
pub data Envelope { from: NodeId, to: NodeId, packet: Packet }
