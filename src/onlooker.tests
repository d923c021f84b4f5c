// A slow, plain model of the report. It sees only the scenario, what --trace would print and the
// envelopes in flight, and shares no code with the nodes or the report.
import time
import ./protocol { Envelope, MessageId, NodeId }
import ./scenario { Link, Scenario }
import ./simulation { Happening }

data Sent { to: List<NodeId>, text: Text, cancels: MessageId? = none }

// A message that a district has heard of.
data Row {
  id: MessageId,
  timestamp: Int,
  is_final: Bool = false,
  delivered_at: Duration? = none,
  has_told: Bool = false,       // It has sent its proposal to another district.
  has_announced: Bool = false,  // It has worked out the final timestamp.
  is_sealed: Bool = false,
}

pub type Onlooker {
  scenario: Scenario,
  sent: List<Sent>,  // By message id, including those that are still to come.
  sent_count: Size = 0,
  rows: List<List<Row>>,  // By node id, and then in order of `rank`.
  answered: Map<(NodeId, MessageId), List<NodeId>> = Map(),  // To each node that's collecting.
  seals: Map<(NodeId, MessageId), List<(NodeId, List<NodeId>)>> = Map(),  // Likewise.
  dropped: Set<(NodeId, MessageId)> = Set(),
  confirmed: Map<MessageId, List<NodeId>> = Map(),  // To each sender that hasn't crashed since.
  down: Set<NodeId> = Set(),
  links: Map<(NodeId, NodeId), Link> = Map(),
}

pub fn Onlooker.new(scenario: Scenario) -> Onlooker {
  var sent = List<Sent>()
  for event in scenario.events {
    if event.action is :cover(_, to, text) { sent.push(Sent { to, text }) }
    if event.action is :cancel(_, request, to) {
      sent.push(Sent { to, text: "", cancels: request })
    }
  }

  Onlooker { scenario, sent, rows: List.filled(scenario.members.size, List<Row>()) }
}

pub fn Onlooker.see(edit self, at: Duration, happening: Happening) {
  match happening {
    :sent(id) => {
      @sent_count += 1
      @answered[(@scenario.labels[id].sender, id)] = []
      @confirmed[id] = []
    }
    :withdrew(id) => {
      expect @answered.swap_remove((@scenario.labels[id].sender, id)) is not none
      @seals[(@scenario.labels[id].sender, id)] = []
    }
    :too_late(id) => expect not @answered.has((@scenario.labels[id].sender, id))
    :crashed(node) => {
      _ = @down.add(node)
      @answered.retain(((collector, _), _) => collector != node)
      @seals.retain(((collector, _), _) => collector != node)
      @confirmed.retain((id, _) => @scenario.labels[id].sender != node)
    }
    :restarted(node) => _ = @down.swap_remove(node)
    :link_changed(a, b, link) => {
      @links[(a, b)] = link
      @links[(b, a)] = link
    }
    :arrived(envelope) => @see_arrival(at, envelope)
    :timed_out(node, id) => if @rows[node].any(row => row.id == id and row.is_sealed) {
      _ = @seals.get_or_insert((node, id), [])
    } else if not @seals.has((node, id)) {
      _ = @answered.get_or_insert((node, id), [])
    }
    :lost(_) | :missed(_) | :repeated(_, _, _) | :dropped(_, _) | :delivered(_, _) => {}
  }
}

fn Onlooker.see_arrival(edit self, at: Duration, envelope: Envelope) {
  node = envelope.to
  match envelope.packet {
    :ask(message) => if not @refuses(node, message.id) { @see_ask(node, message.id, envelope.from) }
    :seal(message) => if not @refuses(node, message.id) { @see_seal(node, message.id) }
    :proposal(id, _) => if edit @answered.get((node, id)) is some(answered) {
      answered.push(envelope.from)
      if @sent[id].to.all(each => answered.has(each)) {
        @stop_asking(node, id)
        if edit @rows[node].first_where(row => row.id == id) is some(row) {
          row.has_announced = true
        }
      }
    }
    :sealed(id, told) => if edit @seals.get((node, id)) is some(seals) {
      seals.push((envelope.from, told))
      sealers = Set.of(seals.map(seal => seal.0))
      if seals.any(seal => sealers.has_all(Set.of(seal.1))) { @stop_asking(node, id) }
    }
    :outcome(id, :final(final)) => if not @dropped.has((node, id)) {
      @stop_asking(node, id)
      if edit @rows[node].first_where(row => row.id == id) is some(row) {
        row.timestamp = final
        row.is_final = true
      }
    }
    :outcome(id, :withdrawn(_)) => {
      @stop_asking(node, id)
      if @scenario.members[node].role is :district { @drop(node, id) }
    }
    :confirm(id) => if edit @confirmed.get(id) is some(confirmed) { confirmed.push(envelope.from) }
  }

  @rows[node] = @rows[node].sorted_by(row => @rank(node, row))
  for edit row in @rows[node] {
    if @dropped.has((node, row.id)) { continue }
    if not row.is_final { break }
    if row.delivered_at is none { row.delivered_at = at }
  }
}

// Rows go by timestamp and then by id, but a cancellation is never ahead of a request that's final.
fn Onlooker.rank(self, node: NodeId, row: Row) -> (Int, MessageId) {
  requests = @rows[node].filter(each => each.is_final and @sent[row.id].cancels == each.id)
  ((requests + [row]).map(each => each.timestamp).max() else panic("it has the row"), row.id)
}

// A district that's asked about a cancellation of a request that it has dropped drops that too.
fn Onlooker.refuses(edit self, node: NodeId, id: MessageId) -> Bool {
  if @sent[id].cancels is some(request) and @dropped.has((node, request)) { @drop(node, id) }
  @dropped.has((node, id))
}

fn Onlooker.see_ask(edit self, node: NodeId, id: MessageId, asker: NodeId) {
  if @sent[id].cancels is some(request) { hear(edit @rows[node], request) }
  hear(edit @rows[node], id)
  edit row = @rows[node].first_where(each => each.id == id) else panic("it has just heard")
  if asker != node and @scenario.members[asker].role is :district { row.has_told = true }
}

fn Onlooker.see_seal(edit self, node: NodeId, id: MessageId) {
  if edit @rows[node].first_where(each => each.id == id) is some(row) {
    if row.is_final or row.has_announced { return }
    if row.has_told {
      row.is_sealed = true
      @answered.swap_remove((node, id))
      return
    }
  }

  @drop(node, id)
}

fn Onlooker.drop(edit self, node: NodeId, id: MessageId) {
  for each in [id] + @rows[node].map(row => row.id).filter(heard => @sent[heard].cancels == id) {
    _ = @dropped.add((node, each))
    @stop_asking(node, each)
  }
}

fn Onlooker.stop_asking(edit self, node: NodeId, id: MessageId) {
  @answered.swap_remove((node, id))
  @seals.swap_remove((node, id))
}

fn Onlooker.kept_rows(self, node: NodeId) -> List<Row> {
  @rows[node].filter(row => not @dropped.has((node, row.id)))
}

fn hear(edit rows: List<Row>, id: MessageId) {
  if rows.any(row => row.id == id) { return }
  rows.push(Row { id, timestamp: (rows.map(row => row.timestamp).max() else 0) + 1 })
}

// Returns the lines that the report should have, with one space between words.
pub fn Onlooker.report(self, now: Duration, is_over: Bool, in_flight: [Envelope]) -> List<Text> {
  var lines = List<Text>()
  for node, member in @scenario.members {
    if member.role is :district {
      lines += [@seen_from(node, node)] + @district(node, in_flight) + [""]
    }
  }

  rows = List
    .filled_by(@rows.size, node => @kept_rows(node).map(row => (@rank(node, row), row)))
    .flat_map(each => each)
    .sorted_by(((rank, _)) => rank)
    .map(((_, row)) => row)
  var delivered = List<Text>(), waiting = Set<MessageId>()
  for row in rows {
    if row.delivered_at is none {
      _ = waiting.add(row.id)
    } else {
      delivered.push_unique(@name(row.id))
    }
  }

  lines.push(
    if delivered.is_empty() {
      "Nothing was delivered."
    } else {
      "Overall order: {delivered.join(", ")}"
    }
  )

  withdrawn = Set.of(@dropped.map(((_, id)) => id).sorted()).keys()
  if withdrawn.size > 0 {
    lines.push("Withdrawn: {withdrawn.map(id => @name(id)).join(", ")}")
  }

  unheard = @sent_count - Set.of(rows.map(row => row.id) + withdrawn).size
  if waiting.size > 0 or unheard > 0 or not is_over {
    count = if waiting.size == 1 { "1 message" } else { "{waiting.size} messages" }
    rest = if unheard == 0 { "" } else { " and {unheard} unheard" }
    lines.push("Stopped at {time.format_duration(now)}, with {count} waiting{rest}.")
  }

  lines
}

fn Onlooker.district(self, node: NodeId, in_flight: [Envelope]) -> List<Text> {
  var lines = List<Text>()
  for row in @kept_rows(node) {
    state = if row.is_final { "final" } else if row.is_sealed { "sealed" } else { "proposed" }
    start = "{@title(row.id)} {state} {row.timestamp}"
    lines.push(match row.delivered_at {
      some(at) => "delivered {start} at {time.format_duration(at)}"
      none => "waiting {start} {@why_waiting(node, row, in_flight)}"
    })
  }

  for id in 0..@sent_count {
    if @dropped.has((node, id)) { lines.push("withdrawn {@title(id)}") }
  }

  for id in 0..@sent_count {
    if @dropped.has((node, id)) { continue }
    if @sent[id].to.has(node) and not @rows[node].any(row => row.id == id) {
      lines.push("unheard {@title(id)}")
    }
  }

  if lines.is_empty() { ["no messages"] } else { lines }
}

fn Onlooker.why_waiting(self, node: NodeId, row: Row, in_flight: [Envelope]) -> Text {
  blocker =
    @kept_rows(node).first_where(each => not each.is_final) else panic("nothing holds it up")
  behind = "stuck behind {@name(blocker.id)}"
  if row.is_final { return behind }
  needs = "needs {@needs(node, row.id, in_flight)}"
  if blocker.id == row.id { needs } else { "{behind}, and {needs}" }
}

// This only has a district wait for a node that's collecting or repeating, or whose answer is on
// its way.
fn Onlooker.needs(self, node: NodeId, id: MessageId, in_flight: [Envelope]) -> Text {
  if @down.has(node) { return "{@scenario.members[node].name} to restart" }
  if @rows[node].any(row => row.id == id and row.is_sealed) {
    sealers = (@seals.get((node, id)) else []).map(seal => seal.0)
    silent = @sent[id].to.filter(district => district != node and not sealers.has(district))
    return "an answer from {silent.map(district => @seen_from(node, district)).join(" and ")}"
  }

  if @answered.get((node, id)) is some(answered) {
    silent = @sent[id].to.filter(district => not answered.has(district))
    return "a proposal from {silent.map(district => @seen_from(node, district)).join(" and ")}"
  }

  outcomes = in_flight.filter(each => each.packet is :outcome(about, _) and about == id)
  sender = @scenario.labels[id].sender
  if @confirmed.get(id) is some(confirmed) and not confirmed.has(node) {
    return "the final timestamp from {@seen_from(node, sender)}"
  }

  for other in [sender] + @sent[id].to {
    if @answered.has((other, id))
        or @seals.has((other, id))
        or outcomes.any(each => each.from == other and each.to == node) {
      return "the final timestamp from {@seen_from(node, other)}"
    }
  }

  "a district to take over from {@seen_from(node, sender)}"
}

fn Onlooker.seen_from(self, viewer: NodeId, node: NodeId) -> Text {
  name = @scenario.members[node].name
  if @down.has(node) { return "{name} (down)" }
  if @links.get((viewer, node)) is some(:cut) { return "{name} (cut off)" }
  if @links.get((viewer, node)) is some(:slow(_)) { "{name} (slow link)" } else { name }
}

fn Onlooker.name(self, id: MessageId) -> Text { @scenario.labels[id].name }

fn Onlooker.title(self, id: MessageId) -> Text {
  if @sent[id].cancels is some(request) { return "{@name(id)}: cancel {@name(request)}" }
  "{@name(id)}: cover {@sent[id].text}".trim_end()
}
