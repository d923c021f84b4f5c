// A slow, plain model of the report. It sees only the scenario, what --trace would print and the
// envelopes in flight, and shares no code with the nodes or the report.
import time
import ./protocol { Envelope, MessageId, NodeId }
import ./scenario { Link, Scenario }
import ./simulation { Happening }

data Sent { to: List<NodeId>, text: Text, cancels: MessageId? = none }

// A message that a district has heard of.
data Row { id: MessageId, timestamp: Int, is_final: Bool = false, delivered_at: Duration? = none }

pub type Onlooker {
  scenario: Scenario,
  sent: List<Sent>,  // By message id, including those that are still to come.
  sent_count: Size = 0,
  rows: List<List<Row>>,  // By node id, and then in order of timestamp and id.
  answered: Map<(NodeId, MessageId), List<NodeId>> = Map(),  // To each node that's collecting.
  confirmed: Map<MessageId, List<NodeId>> = Map(),  // To each sender that hasn't crashed since.
  down: Set<NodeId> = Set(),
  links: Map<(NodeId, NodeId), Link> = Map(),
}

pub fn Onlooker.new(scenario: Scenario) -> Onlooker {
  var sent = List<Sent>()
  for event in scenario.events {
    if event.action is :cover(_, to, text) { sent.push(Sent { to, text }) }
    if event.action is :cancel(_, request) { sent.push(Sent { ..sent[request], cancels: request }) }
  }

  Onlooker { scenario, sent, rows: List.filled(scenario.members.size, List<Row>()) }
}

pub fn Onlooker.see(edit self, at: Duration, happening: Happening) {
  match happening {
    :sent(id) => {
      @sent_count += 1
      @answered[(@scenario.labels[id].sender, id)] = []
      @confirmed[id] = []
    }
    :crashed(node) => {
      _ = @down.add(node)
      @answered.retain(((collector, _), _) => collector != node)
      @confirmed.retain((id, _) => @scenario.labels[id].sender != node)
    }
    :restarted(node) => _ = @down.swap_remove(node)
    :link_changed(a, b, link) => {
      @links[(a, b)] = link
      @links[(b, a)] = link
    }
    :arrived(envelope) => @see_arrival(at, envelope)
    :timed_out(node, id) => if not @answered.has((node, id)) { @answered[(node, id)] = [] }
    :withdrew(_) => panic("no storm withdraws a message yet")
    :too_late(_)
      | :lost(_)
      | :missed(_)
      | :repeated(_, _, _)
      | :dropped(_, _)
      | :delivered(_, _) => {}
  }
}

fn Onlooker.see_arrival(edit self, at: Duration, envelope: Envelope) {
  edit rows = @rows[envelope.to]
  match envelope.packet {
    :ask(message) => {
      if @sent[message.id].cancels is some(request) { hear(edit rows, request) }
      hear(edit rows, message.id)
    }
    :proposal(id, _) => if edit @answered.get((envelope.to, id)) is some(answered) {
      answered.push(envelope.from)
      if @sent[id].to.all(each => answered.has(each)) { @answered.swap_remove((envelope.to, id)) }
    }
    :final(id, final) => {
      @answered.swap_remove((envelope.to, id))
      if edit rows.first_where(row => row.id == id) is some(row) {
        row.timestamp = final
        row.is_final = true
      }
    }
    :seal(_) | :sealed(_, _) | :withdrawn(_) => panic("no storm withdraws a message yet")
    :confirm(id) => if edit @confirmed.get(id) is some(confirmed) { confirmed.push(envelope.from) }
  }

  rows.sort_by(row => (row.timestamp, row.id))
  for edit row in rows {
    if not row.is_final { break }
    if row.delivered_at is none { row.delivered_at = at }
  }
}

fn hear(edit rows: List<Row>, id: MessageId) {
  if rows.any(row => row.id == id) { return }
  rows.push(Row { id, timestamp: (rows.last()?.timestamp else 0) + 1 })
}

// Returns the lines that the report should have, with one space between words.
pub fn Onlooker.report(self, now: Duration, is_over: Bool, in_flight: [Envelope]) -> List<Text> {
  var lines = List<Text>()
  for node, member in @scenario.members {
    if member.role is :district {
      lines += [@seen_from(node, node)] + @district(node, in_flight) + [""]
    }
  }

  rows = @rows.flat_map(each => each).sorted_by(row => (row.timestamp, row.id))
  var delivered = List<Text>(), waiting = Set<MessageId>()
  for row in rows {
    if row.delivered_at is none {
      _ = waiting.add(row.id)
    } else {
      delivered.push_unique(@name(row.id))
    }
  }

  lines.push(
    if delivered.is_empty() {
      "Nothing was delivered."
    } else {
      "Overall order: {delivered.join(", ")}"
    }
  )

  unheard = @sent_count - Set.of(rows.map(row => row.id)).size
  if waiting.size > 0 or unheard > 0 or not is_over {
    count = if waiting.size == 1 { "1 message" } else { "{waiting.size} messages" }
    rest = if unheard == 0 { "" } else { " and {unheard} unheard" }
    lines.push("Stopped at {time.format_duration(now)}, with {count} waiting{rest}.")
  }

  lines
}

fn Onlooker.district(self, node: NodeId, in_flight: [Envelope]) -> List<Text> {
  var lines = List<Text>()
  for row in @rows[node] {
    start = "{@title(row.id)} {if row.is_final { "final" } else { "proposed" }} {row.timestamp}"
    lines.push(match row.delivered_at {
      some(at) => "delivered {start} at {time.format_duration(at)}"
      none => "waiting {start} {@why_waiting(node, row, in_flight)}"
    })
  }

  for id in 0..@sent_count {
    if @sent[id].to.has(node) and not @rows[node].any(row => row.id == id) {
      lines.push("unheard {@title(id)}")
    }
  }

  if lines.is_empty() { ["no messages"] } else { lines }
}

fn Onlooker.why_waiting(self, node: NodeId, row: Row, in_flight: [Envelope]) -> Text {
  blocker = @rows[node].first_where(each => not each.is_final) else panic("nothing holds it up")
  behind = "stuck behind {@name(blocker.id)}"
  if row.is_final { return behind }
  needs = "needs {@needs(node, row.id, in_flight)}"
  if blocker.id == row.id { needs } else { "{behind}, and {needs}" }
}

// This only has a district wait for a node that's collecting or repeating, or whose answer is on
// its way.
fn Onlooker.needs(self, node: NodeId, id: MessageId, in_flight: [Envelope]) -> Text {
  if @down.has(node) { return "{@scenario.members[node].name} to restart" }
  if @answered.get((node, id)) is some(answered) {
    silent = @sent[id].to.filter(district => not answered.has(district))
    return "a proposal from {silent.map(district => @seen_from(node, district)).join(" and ")}"
  }

  finals = in_flight.filter(each => each.packet is :final(about, _) and about == id)
  sender = @scenario.labels[id].sender
  if @confirmed.get(id) is some(confirmed) and not confirmed.has(node) {
    return "the final timestamp from {@seen_from(node, sender)}"
  }

  for other in [sender] + @sent[id].to {
    if @answered.has((other, id)) or finals.any(each => each.from == other and each.to == node) {
      return "the final timestamp from {@seen_from(node, other)}"
    }
  }

  "a district to take over from {@seen_from(node, sender)}"
}

fn Onlooker.seen_from(self, viewer: NodeId, node: NodeId) -> Text {
  name = @scenario.members[node].name
  if @down.has(node) { return "{name} (down)" }
  if @links.get((viewer, node)) is some(:cut) { return "{name} (cut off)" }
  if @links.get((viewer, node)) is some(:slow(_)) { "{name} (slow link)" } else { name }
}

fn Onlooker.name(self, id: MessageId) -> Text { @scenario.labels[id].name }

fn Onlooker.title(self, id: MessageId) -> Text {
  if @sent[id].cancels is some(request) { return "{@name(id)}: cancel {@name(request)}" }
  "{@name(id)}: cover {@sent[id].text}".trim_end()
}
