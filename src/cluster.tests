import random
import ./checks { deliveries, expect_finished, expect_safe }

const district_count = 4
const node_count = 6  // The last two are dispatchers.

// A cluster whose network and timers do whatever a seed tells them to.
data Chaos {
  cluster: Cluster,
  rng: random.Rng,
  timers: List<(NodeId, MessageId)> = [],
  senders: List<NodeId> = [],  // By message id.
}

fn Chaos.follow(edit self, id: NodeId, work: Work) {
  for message in work.timers { @timers.push((id, message)) }
  for ticket in work.tickets {
    envelope = @cluster.in_flight[ticket]
    message = @cluster.messages[envelope.packet.message_id()]
    expect message.to.has(envelope.to) or envelope.to == @senders[message.id]
  }
}

fn Chaos.send(edit self) {
  sender: NodeId = @rng.between(district_count, node_count - 1)
  to = @rng.sample<NodeId>([0, 1, 2, 3], @rng.between(1, 3))
  @senders.push(sender)
  @follow(sender, @cluster.send(sender, to, "cover"))
}

fn Chaos.cancel(edit self) {
  request = @rng.choice(@cluster.messages.filter(message => message.cancels is none)) else return
  sender: NodeId = @rng.between(district_count, node_count - 1)
  to = @rng.sample(request.to, @rng.between(1, request.to.size))
  @senders.push(sender)
  @follow(sender, @cluster.cancel(sender, request.id, to))
}

fn Chaos.withdraw(edit self) {
  id: MessageId = @rng.below(@senders.size)
  @follow(@senders[id], @cluster.withdraw(@senders[id], id))
}

fn Chaos.arrive(edit self, ticket: Ticket) {
  @follow(@cluster.in_flight[ticket].to, @cluster.arrive(ticket))
}

fn Chaos.restart(edit self) {
  id: NodeId = @rng.below(node_count)
  @timers.retain(((owner, _)) => owner != id)
  @follow(id, @cluster.restart(id))
}

fn Chaos.crash_between_writes(edit self) {
  asks = @cluster.in_flight.keys().filter(
    ticket => @cluster.in_flight[ticket].packet is :ask(message) and message.cancels is not none
  )

  ticket = @rng.choice(asks) else return
  id = @cluster.in_flight[ticket].to
  @timers.retain(((owner, _)) => owner != id)
  @follow(id, @cluster.crash_between_writes(ticket))
  if @rng.below(2) == 0 { @cluster.discard(ticket) }
}

fn Chaos.fire_timer(edit self) {
  if @timers.is_empty() { return }
  (id, message) = @timers.swap_remove(@rng.below(@timers.size))
  @follow(id, @cluster.time_out(id, message))
}

// Picks any envelope, which is lost, or arrives, or arrives and may do so again.
fn Chaos.carry(edit self) {
  ticket = @rng.choice(@cluster.in_flight.keys()) else return
  fate = @rng.below(10)
  if fate != 0 { @arrive(ticket) }
  if fate != 1 { @cluster.discard(ticket) }
}

fn Chaos.step(edit self) {
  match @rng.below(40) {
    0..=2 => @send()
    3 => @restart()
    4..=6 => @fire_timer()
    7 => @cancel()
    8 => @crash_between_writes()
    else => @carry()
  }
}

// The dispatchers die, and the districts get one round of timeouts on a perfect network.
fn Chaos.finish_without_senders(edit self) {
  for ticket in @cluster.in_flight.keys() { @cluster.discard(ticket) }
  for (id, message) in replace(edit @timers, []) {
    if id < district_count { @follow(id, @cluster.time_out(id, message)) }
  }

  while @rng.choice(@cluster.in_flight.keys()) is some(ticket) {
    @arrive(ticket)
    @cluster.discard(ticket)
  }
}

test "the rules hold at every step, and the districts can then finish alone" (
  seed: Int,
  steps: u8,
) {
  var chaos = Chaos { cluster: Cluster.new(node_count), rng: random.new(seed) }
  for _ in 0..40 + Int(steps) {
    before = chaos.cluster.nodes.map(each => each.ledger.delivered)
    chaos.step()
    expect_safe(chaos.cluster)
    for id, earlier in before {
      expect chaos.cluster.nodes[id].ledger.delivered.first_items(earlier.size) == earlier
    }
  }

  chaos.finish_without_senders()
  expect_safe(chaos.cluster)
  expect_finished(chaos.cluster)
}

// With few messages and many timeouts, districts have often taken over before a withdrawal comes.
// Finishing takes one round of timeouts to spread a seal, and another to spread the outcome.
test "the rules hold while messages are withdrawn, and the districts can then finish alone" (
  seed: Int,
  steps: u8,
) {
  var chaos = Chaos { cluster: Cluster.new(node_count), rng: random.new(seed) }
  chaos.send()
  for _ in 0..40 + Int(steps) {
    match chaos.rng.below(10) {
      0 => chaos.withdraw()
      1 => chaos.fire_timer()
      2..=4 => chaos.step()
      else => chaos.carry()
    }

    expect_safe(chaos.cluster)
  }

  for _ in 0..2 { chaos.finish_without_senders() }
  expect_safe(chaos.cluster)
  expect_finished(chaos.cluster)
}

test "a crash between a cancellation's two writes keeps the request, which is then delivered" {
  var chaos = Chaos {
    cluster: Cluster.new(node_count),
    rng: random.new(each(0..5)),
    senders: [4, 5],
  }

  _ = chaos.cluster.send(4, [0, 1], "cover")  // This reaches nobody.
  ask = chaos.cluster.cancel(5, 0, [0, 1]).tickets[0]
  work = chaos.cluster.crash_between_writes(ask)
  expect work == Work { tickets: [], timers: [0] }
  expect chaos.cluster.nodes[0].ledger.entries.keys() == [0]
  chaos.follow(0, work)

  is_asked_again = each(false, true)
  if is_asked_again { chaos.arrive(ask) }
  chaos.finish_without_senders()
  expect_safe(chaos.cluster)
  expected: List<MessageId> = if is_asked_again { [0, 1] } else { [0] }
  expect deliveries(chaos.cluster, 0) == expected and deliveries(chaos.cluster, 1) == expected
}

// Each pair of districts shares one message, and each district hears of its two in the order that
// would close the cycle 0, 1, 2, 0.
test "a ring of three messages doesn't become a cycle" {
  var cluster = Cluster.new(4)
  asks = [[0, 1], [1, 2], [2, 0]].map(to => cluster.send(3, [to[0], to[1]], "cover").tickets)
  for side in [1, 0] {
    for tickets in asks { _ = cluster.arrive(tickets[side]) }
  }

  while cluster.in_flight.keys().min() is some(ticket) {
    _ = cluster.arrive(ticket)
    cluster.discard(ticket)
  }

  expect deliveries(cluster, 0) == [0, 2]
  expect deliveries(cluster, 1) == [0, 1]
  expect deliveries(cluster, 2) == [1, 2]
}
