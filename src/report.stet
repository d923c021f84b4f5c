// Says what each district has delivered or dropped, and what each waiting message is stuck behind.
import time
import unicode
import ./ledger { Entry, Ledger }
import ./protocol { Message, MessageId, NodeId }
import ./scenario { Scenario }
import ./simulation { Simulation }

// A cell that's wider than this sticks out, so that it doesn't widen every other line.
const max_column_width = 80

type Report {
  scenario: read Scenario,
  run: read Simulation,
  outcomes_in_flight: Set<OutcomeInFlight>,
}

data OutcomeInFlight { from: NodeId, to: NodeId, message: MessageId }

pub fn write(scenario: Scenario, run: Simulation) -> Text {
  claim result.contains(order_line(scenario, run.cluster.overall_order()))

  report = Report { scenario, run, outcomes_in_flight: outcomes_in_flight(run) }
  unheard = report.unheard()
  var text = ""
  for id, member in scenario.members {
    if member.role is :district { text.add("{report.district(id, unheard[id])}\n") }
  }

  text + report.summary()
}

fn outcomes_in_flight(run: Simulation) -> Set<OutcomeInFlight> {
  var outcomes = Set<OutcomeInFlight>()
  for _, envelope in run.cluster.in_flight {
    if envelope.packet is :outcome(message, _) {
      _ = outcomes.add(OutcomeInFlight { from: envelope.from, to: envelope.to, message })
    }
  }

  outcomes
}

// Lists, for each node, the messages that were addressed to it and haven't reached it.
fn Report.unheard(self) -> List<List<MessageId>> {
  var unheard = List.filled(@run.cluster.nodes.size, List<MessageId>())
  for message in @run.cluster.messages {
    for id in message.to {
      if not @run.cluster.nodes[id].ledger.has_heard_of(message.id) { unheard[id].push(message.id) }
    }
  }

  unheard
}

fn Report.district(self, id: NodeId, unheard: [MessageId]) -> Text {
  ledger = @run.cluster.nodes[id].ledger
  var rows = List<List<Text>>()  // The empty first column indents them.
  for index, (_, message) in ledger.delivered {
    at = time.format_duration(@run.machines[id].delivery_times[index])
    rows.push(["", "delivered", @title(message), timestamp(ledger, message), "at {at}"])
  }

  for (_, message) in ledger.pending.keys() {
    entry = ledger.entries[message]
    rows.push(["", "waiting", @title(message), timestamp(ledger, message), @why_waiting(id, entry)])
  }

  for message in ledger.dropped.keys().sorted() { rows.push(["", "withdrawn", @title(message)]) }
  for message in unheard { rows.push(["", "unheard", @title(message)]) }
  if rows.is_empty() { rows.push(["", "no messages"]) }
  "{@node_seen_from(id, id)}\n{aligned(rows)}"
}

fn aligned(rows: [List<Text>]) -> Text {
  var widths = List<Int>()
  for row in rows {
    widths.grow_to(row.size, 0)
    for column, cell in row {
      width = unicode.display_width(cell)
      if width <= max_column_width { widths[column] = max(widths[column], width) }
    }
  }

  var text = ""
  for row in rows {
    cells = List.filled_by(row.size, column => unicode.pad_end(row[column], widths[column]))
    text.add("{cells.join("  ").trim_end()}\n")
  }

  text
}

fn Report.title(self, id: MessageId) -> Text {
  message = @run.cluster.messages[id]
  name = @scenario.message_name(id)
  match message.cancels {
    some(request) => "{name}: cancel {@scenario.message_name(request.id)}"
    none => "{name}: cover {message.text}".trim_end()
  }
}

fn timestamp(ledger: Ledger, id: MessageId) -> Text {
  entry = ledger.entries[id]
  if entry.final is some(final) { return "final {final}" }
  if ledger.sealed.has(id) { "sealed {entry.proposal}" } else { "proposed {entry.proposal}" }
}

fn Report.why_waiting(self, id: NodeId, entry: Entry) -> Text {
  blocker = @run.cluster.nodes[id].ledger.blocker() else panic("this entry is pending")
  var reasons = List<Text>()
  if blocker != entry.message.id {
    reasons.push("stuck behind {@scenario.message_name(blocker)}")
  }

  if entry.final is none {
    reasons.push("needs {@what_is_missing(id, entry.message.id)}")
  }

  reasons.join(", and ")
}

// Says what a district lacks for a message's outcome.
fn Report.what_is_missing(self, id: NodeId, message: MessageId) -> Text {
  if @run.machines[id].is_down { return "{@scenario.node_name(id)} to restart" }

  node = @run.cluster.nodes[id]
  if node.ledger.sealed.has(message) {
    round = node.coordinator.seal_round(message)
    silent = @run.cluster.messages[message].to.filter(
      other => other != id and not (round is some(open) and open.sealed.has(other))
    )

    return "an answer from {@nodes_seen_from(id, silent)}"
  }

  if node.coordinator.round(message) is some(round) {
    return "a proposal from {@nodes_seen_from(id, round.silent())}"
  }

  sender = @scenario.labels[message].sender
  for other in [sender] + @run.cluster.messages[message].to {
    is_on_its_way = @outcomes_in_flight.has(OutcomeInFlight { from: other, to: id, message })
    if is_on_its_way or @is_working_on(other, message, id) {
      return "the final timestamp from {@node_seen_from(id, other)}"
    }
  }

  "a district to take over from {@node_seen_from(id, sender)}"
}

// A node that's down still has its rounds and repeats, but loses them when it restarts.
fn Report.is_working_on(self, id: NodeId, message: MessageId, district: NodeId) -> Bool {
  not @run.machines[id].is_down
    and @run.cluster.nodes[id].coordinator.owes_outcome(message, district)
}

fn Report.nodes_seen_from(self, viewer: NodeId, ids: [NodeId]) -> Text {
  ids.map(id => @node_seen_from(viewer, id)).join(" and ")
}

fn Report.node_seen_from(self, viewer: NodeId, id: NodeId) -> Text {
  name = @scenario.node_name(id)
  if @run.machines[id].is_down { return "{name} (down)" }
  match @run.network.link(viewer, id) {
    :normal => name
    :slow(_) => "{name} (slow link)"
    :cut => "{name} (cut off)"
  }
}

fn order_line(scenario: Scenario, order: [MessageId]) -> Text {
  claim if not order.is_empty() {
    result == "Overall order: {order.map(id => scenario.labels[id].name).join(", ")}\n"
  }

  if order.is_empty() { return "Nothing was delivered.\n" }
  "Overall order: {order.map(id => scenario.message_name(id)).join(", ")}\n"
}

fn Report.summary(self) -> Text {
  claim result.starts_with(order_line(@scenario, @run.cluster.overall_order()))

  var text = order_line(@scenario, @run.cluster.overall_order())
  withdrawn =
    Set.of(@run.cluster.nodes.flat_map(node => node.ledger.dropped.keys())).keys().sorted()
  if not withdrawn.is_empty() {
    text.add("Withdrawn: {withdrawn.map(id => @scenario.message_name(id)).join(", ")}\n")
  }

  waiting =
    Set.of(@run.cluster.nodes.flat_map(node => node.ledger.pending.keys().map(((_, id)) => id)))
  unheard = @run.cluster.messages.count(message => @is_unheard_everywhere(message))
  if not waiting.is_empty() or unheard > 0 or not @run.is_over() {
    var counts = "{waiting.size.with_noun("message", "messages")} waiting"
    if unheard > 0 { counts.add(" and {unheard.with_commas()} unheard") }
    text.add("Stopped at {time.format_duration(@run.now)}, with {counts}.\n")
  }

  text
}

fn Report.is_unheard_everywhere(self, message: Message) -> Bool {
  not message.to.any(id => @run.cluster.nodes[id].ledger.has_heard_of(message.id))
}
