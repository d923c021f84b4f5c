// All the nodes, and the envelopes between them. The caller plays the network and the timers, and
// may call these methods in any order. A node that's down is just one that's given nothing to do.
import ./node { Effects, Node }
import ./protocol { Envelope, Message, MessageId, NodeId }

// Names an envelope that's in flight. The caller never hands in an envelope, so it can't forge one.
pub type Ticket = Size

pub type Cluster {
  pub readonly nodes: List<Node>,
  pub readonly messages: List<Message> = [],  // Every message that has been sent, by its id.
  pub readonly in_flight: Map<Ticket, Envelope> = Map(),
  next_ticket: Ticket = 0,
}

// What the caller has to follow up: envelopes to carry, and timers for the node that just acted.
pub data Work { tickets: List<Ticket>, timers: List<MessageId> }

pub fn Cluster.new(node_count: Size) -> Cluster {
  Cluster { nodes: List.filled_by(node_count, id => Node.new(id)) }
}

pub fn Cluster.send(edit self, sender: NodeId, to: [NodeId], text: Str) -> Work {
  require to.all(district => district < @nodes.size)

  @submit(sender, Message { id: @messages.size, to, text })
}

// Sends a cancellation to the districts that the request went to.
pub fn Cluster.cancel(edit self, sender: NodeId, request: MessageId) -> Work {
  require request < @messages.size, @messages[request].cancels is none

  @submit(sender, Message { ..@messages[request], id: @messages.size, cancels: request })
}

fn Cluster.submit(edit self, sender: NodeId, take message: Message) -> Work {
  @messages.push(message)
  @post(@nodes[sender].send(message))
}

// The envelope stays in flight until it's discarded, so it can arrive more than once.
pub fn Cluster.arrive(edit self, ticket: Ticket) -> Work {
  envelope = @in_flight[ticket]
  @post(@nodes[envelope.to].receive(envelope))
}

pub fn Cluster.discard(edit self, ticket: Ticket) { @in_flight.swap_remove(ticket) }

pub fn Cluster.time_out(edit self, id: NodeId, message: MessageId) -> Work {
  @post(@nodes[id].time_out(message))
}

pub fn Cluster.restart(edit self, id: NodeId) -> Work { @post(@nodes[id].restart()) }

fn Cluster.post(edit self, take effects: Effects) -> Work {
  var tickets = List<Ticket>()
  for envelope in effects.sends {
    @in_flight[@next_ticket] = envelope
    tickets.push(@next_ticket)
    @next_ticket += 1
  }

  Work { tickets, timers: effects.timers }
}

// Lists every message that has been delivered anywhere, in an order that all the districts fit.
pub fn Cluster.overall_order(self) -> List<MessageId> {
  var places = @nodes.flat_map(node => node.ledger.delivered).sorted()
  places.dedup()
  places.map(((_, id)) => id)
}
