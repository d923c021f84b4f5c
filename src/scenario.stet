// A scenario says who the nodes are, how the network behaves and what happens when.
import ./protocol { MessageId, NodeId }

// Durations are clamped at about 36,000 years, so this keeps every sum that a run makes exact.
pub type Span = Duration where 0s <= it <= 876_000h, "has to be from 0s to 100 years"
pub type Percent = Int where 0 <= it <= 100

pub type Role = district | dispatcher
pub data Member { name: Text, role: Role }

pub data Conditions {
  least_delay: Span = 10ms,
  most_delay: Span = 50ms,
  loss: Percent = 0,
  duplicates: Percent = 0,
}

// The state of the link between two nodes, in both directions.
pub type Link = normal | slow(Span) | cut

pub type Action =
  | cover(sender: NodeId, to: List<NodeId>, text: Text)
  | cancel(sender: NodeId, request: MessageId, to: List<NodeId>)
  | withdraw(sender: NodeId, message: MessageId)
  | crash(NodeId)
  | restart(NodeId)
  | set_link(NodeId, NodeId, Link)

pub data Event { at: Span, action: Action }

pub data Label { name: Text, sender: NodeId }

pub data Scenario {
  members: List<Member> = [],  // By node id.
  labels: List<Label> = [],  // By message id, which counts the messages in the order they're sent.
  conditions: Conditions = Conditions {},
  events: List<Event> = [],  // In order of time.

  // How long a node waits before it asks for a message's proposals or seals, asks again, or
  // repeats the outcome.
  timeout: Span = 500ms,
}

pub fn Scenario.node_name(self, id: NodeId) -> Str { @members[id].name }
pub fn Scenario.message_name(self, id: MessageId) -> Str { @labels[id].name }
