// The rules of NOTES.md, proved of every cluster that can exist. So they hold after any sequence of
// sends, withdrawals, arrivals, losses, repeats, timeouts and restarts. They're in the order of
// their numbers, and the terms and lemmas that they use come last. Rules 10 and 11 are only tested.
import ./cluster { Cluster }
import ./coordinator { Repeat, Round }
import ./ledger { Entry, Ledger }
import ./protocol { MessageId, NodeId, Packet, Place, Timestamp }
import ./simulation { Simulation }

// Rule 1. No chain of deliveries leads back to where it began.
pub proof fn no_cycles(cluster: Cluster, ids: [MessageId]) {
  require ids.size >= 2, is_chain(cluster, ids)

  claim ids[0] != ids[ids.size - 1]

  chain_rises(cluster, ids)
  places_agree(cluster)
}

// Rule 1. Every district that delivers a message gives it the same place.
pub proof fn places_agree(cluster: Cluster) {
  claim every a in cluster.nodes, b in cluster.nodes {
    every here in a.ledger.delivered, there in b.ledger.delivered {
      if here.1 == there.1 { here == there }
    }
  }
}

// Rule 2. A district delivers a message at most once, and only if it was addressed.
pub proof fn delivers_once_and_only_if_addressed(cluster: Cluster, district: NodeId) {
  require district < cluster.nodes.size

  delivered = cluster.nodes[district].ledger.delivered
  claim every j in 0..delivered.size, i in 0..j { delivered[i].1 != delivered[j].1 }
  claim every (_, id) in delivered { cluster.messages[id].to.has(district) }
}

// Rule 3. A node that wasn't addressed has no part in the message, unless it's the sender.
pub proof fn outsiders_are_left_alone(cluster: Cluster, id: MessageId, outsider: NodeId) {
  require id < cluster.messages.size, outsider < cluster.nodes.size
  require not cluster.messages[id].to.has(outsider)

  // It has nothing to wait for or to drop, and isn't asked about the message or a cancellation of
  // it.
  node = cluster.nodes[outsider]
  claim not node.ledger.entries.has(id) and not node.ledger.dropped.has(id)
  claim every _, envelope in cluster.in_flight {
    if envelope.to == outsider and envelope.packet is :ask(message) | :seal(message) {
      message.id != id and message.cancels?.id != id
    }
  }

  // Only as the sender does it work on the message, or get or send any envelope about it.
  claim if cluster.senders[id] != outsider {
    not node.coordinator.works_on(id) and every _, envelope in cluster.in_flight {
      if is_about(envelope.packet, id) { envelope.from != outsider and envelope.to != outsider }
    }
  }
}

// Rule 3. A district only waits behind a message that was addressed to it.
pub proof fn blocker_was_addressed(cluster: Cluster, district: NodeId, blocker: MessageId) {
  require district < cluster.nodes.size, cluster.nodes[district].ledger.blocker() == blocker

  claim cluster.messages[blocker].to.has(district)
}

// Rule 3. A district that has taken over is waiting for someone, and only for addressed districts.
pub proof fn waits_only_for_the_addressed(
  cluster: Cluster,
  district: NodeId,
  id: MessageId,
  round: Round,
) {
  require cluster.awaits_outcome(district, id)
  require cluster.nodes[district].coordinator.stages.get(id) == :proposals(round)

  claim not round.silent().is_empty()
  claim every other: NodeId {
    round.silent().has(other)
      == (cluster.messages[id].to.has(other) and not round.proposals.has(other))
  }
}

// Rule 3. A request that a district holds has all of its own districts, however it got there. A
// cancellation has none but those.
pub proof fn a_request_keeps_its_districts(cluster: Cluster, district: NodeId, id: MessageId) {
  require district < cluster.nodes.size, cluster.nodes[district].ledger.entries.has(id)

  claim cluster.nodes[district].ledger.entries[id].message == cluster.messages[id]
  claim if cluster.messages[id].cancels?.id is some(request) {
    every each in cluster.messages[id].to { cluster.messages[request].to.has(each) }
  }
}

// Rule 4. A final timestamp is the largest of the addressed districts' proposals.
pub proof fn final_is_the_largest_proposal(cluster: Cluster, district: NodeId, id: MessageId) {
  require district < cluster.nodes.size, cluster.nodes[district].ledger.has_final(id)

  final = cluster.nodes[district].ledger.entries[id].final
  claim every each in cluster.messages[id].to {
    final is some(largest) and cluster.nodes[each].ledger.entries[id].proposal <= largest
  }

  claim any each in cluster.messages[id].to {
    cluster.nodes[each].ledger.entries[id].proposal == final
  }
}

// Rule 4. A message is delivered at its final timestamp, unless it's a cancellation that
// leaves out a district, and its request's is larger. Then it's delivered at that one.
pub proof fn delivered_at_its_final(cluster: Cluster, district: NodeId, place: Place) {
  require district < cluster.nodes.size, cluster.nodes[district].ledger.delivered.has(place)

  (at, id) = (place.0, place.1)
  entries = cluster.nodes[district].ledger.entries
  claim entries[id].final is some(final)
    and (at == final
      or (at > final
        and cluster.messages[id].cancels?.id is some(request)
        and entries[request].final == at
        and any other in cluster.messages[request].to { not cluster.messages[id].to.has(other) }))

  final = entries[id].final else return
  request = cluster.messages[id].cancels?.id else return
  request_is_earlier(cluster, id, request, final)
  prove entries[request].final is some(largest) and cluster.history().is_final(request, largest)
}

// Rule 5. Whatever a district has yet to deliver or drop is the blocker or is behind it, and the
// blocker has no outcome. So a message that's final only waits behind one that isn't.
pub proof fn waits_only_for_a_reason(ledger: Ledger, id: MessageId) {
  require ledger.entries.has(id)
  require not ledger.delivered.has(ledger.place(id)), not ledger.dropped.has(id)

  claim ledger.blocker() is some(blocker)
    and ledger.awaits_outcome(blocker)
    and (blocker == id or ledger.place(blocker) < ledger.place(id))
}

// Rule 5. The blocker could really come first. If its own proposal turned out to be the largest, it
// would be ahead of everything else that the district has yet to deliver or drop.
pub proof fn blocker_could_come_first(ledger: Ledger, blocker: MessageId, id: MessageId) {
  require ledger.blocker() == blocker, ledger.entries.has(id), id != blocker
  require not ledger.delivered.has(ledger.place(id)), not ledger.dropped.has(id)

  entry = ledger.entries[blocker]
  claim Entry { ..entry, final: entry.proposal }.place(ledger.entries) < ledger.place(id)
}

// Rule 6. The timers keep a run going until the message is settled. So if a run has fallen
// silent, and a message's districts are all running, then either none has heard of it, or all
// delivered it, or it was withdrawn and none is still holding it. Nothing is asked of the sender.
pub proof fn never_falls_silent_too_soon(run: Simulation, id: MessageId, hearer: NodeId) {
  require run.keeps_timers(), run.is_over()
  require hearer < run.cluster.nodes.size, run.cluster.nodes[hearer].ledger.entries.has(id)
  require every district in run.cluster.messages[id].to {
    run.machines.get(district) is some(machine) and not machine.is_down
  }

  claim run.cluster.is_dropped(id) or every district in run.cluster.messages[id].to {
    any place in run.cluster.nodes[district].ledger.delivered { place.1 == id }
  }

  claim every district in run.cluster.messages[id].to {
    run.cluster.nodes[district].ledger.pending.first() is none
  }

  // With no timers left, each of them that has the message knows its outcome. The hearer is one, so
  // unless it's dropped, all have proposed. And none has anything else to wait for.
  prove every district in run.cluster.messages[id].to, other: MessageId {
    not run.cluster.awaits_outcome(district, other)
  }

  if run.cluster.is_dropped(id) { return }
  prove run.cluster.messages[id].to.has(hearer) and not run.cluster.awaits_outcome(hearer, id)
  prove every district in run.cluster.messages[id].to {
    ledger = run.cluster.nodes[district].ledger
    ledger.pending.first() is none
      and ledger.entries.has(id)
      and ledger.delivered.has(ledger.place(id))
  }
}

// Rule 7. A district that has delivered a cancellation delivered its request earlier.
pub proof fn request_comes_first(cluster: Cluster, district: NodeId, at: Size) {
  require district < cluster.nodes.size, at < cluster.nodes[district].ledger.delivered.size

  delivered = cluster.nodes[district].ledger.delivered
  claim if cluster.messages[delivered[at].1].cancels?.id is some(request) {
    any i in 0..at { delivered[i].1 == request }
  }

  ledger = cluster.nodes[district].ledger
  request = cluster.messages[delivered[at].1].cancels?.id else return
  prove ledger.has_final(request)
  sealed_off_is_never_announced(cluster, request)
  prove not ledger.dropped.has(request)

  // So the request's place is ahead of a delivery, where nothing can still be pending.
  prove delivered.has(ledger.place(request))
}

// Rule 7. A cancellation is always behind its request. By the time that anything is stuck behind
// it, the district has delivered the request, and has nothing waiting that's ahead of that.
pub proof fn cancellation_never_blocks_its_request(
  cluster: Cluster,
  district: NodeId,
  id: MessageId,
  request: MessageId,
) {
  require district < cluster.nodes.size
  require cluster.nodes[district].ledger.holds_cancellation(id, request)

  ledger = cluster.nodes[district].ledger
  claim ledger.place(request) < ledger.place(id)
  claim if ledger.blocker() == id {
    ledger.delivered.has(ledger.place(request))
      and every next in ledger.pending.entries() { ledger.place(request) < next.key }
  }
}

// Rule 8. A sender's timer keeps a run going until each district has the outcome. Nothing
// is asked of the links between the districts.
pub proof fn a_running_sender_never_gives_up(run: Simulation, id: MessageId) {
  require run.keeps_timers(), run.cluster.has_steady_sender(id)
  require run.machines.get(run.cluster.senders[id]) is some(machine) and not machine.is_down

  claim run.has_timer(run.cluster.senders[id], id)
    or every district in run.cluster.messages[id].to {
      run.cluster.nodes[district].ledger.has_outcome(id)
    }
}

// Rule 8. A confirmation only goes to the message's sender, from an addressed district that has
// recorded the outcome.
pub proof fn confirmations_are_true(cluster: Cluster) {
  claim every _, envelope in cluster.in_flight {
    if envelope.packet is :confirm(id) {
      envelope.to == cluster.senders[id]
        and cluster.messages[id].to.has(envelope.from)
        and not cluster.messages[id].to.has(envelope.to)
        and cluster.nodes[envelope.from].ledger.has_outcome(id)
    }
  }
}

// Rule 8. Only a message's sender repeats, only to addressed districts, and never a timestamp that
// differs from one that's recorded, or the withdrawal of a message that's delivered.
pub proof fn repeats_do_no_harm(cluster: Cluster, node: NodeId, id: MessageId, repeat: Repeat) {
  require node < cluster.nodes.size
  require cluster.nodes[node].coordinator.stages.get(id) == :repeats(repeat)

  claim node == cluster.senders[id]
  claim every district in repeat.unconfirmed { cluster.messages[id].to.has(district) }
  claim every other in cluster.nodes {
    if other.ledger.has_final(id) and repeat.outcome is :final(final) {
      other.ledger.entries[id].final == final
    }
  }

  claim if repeat.outcome is :withdrawn(_) { not cluster.is_delivered(id) }

  droppable_is_never_delivered(cluster, id)
}

// Rule 9. No message is dropped by one district and delivered by another.
pub proof fn never_both_dropped_and_delivered(cluster: Cluster, id: MessageId) {
  claim not (cluster.is_dropped(id) and cluster.is_delivered(id))

  droppable_is_never_delivered(cluster, id)
}

// A rule of README.md. A message is only dropped if its own sender withdrew it, or its request's
// sender withdrew that.
pub proof fn only_a_sender_causes_a_drop(cluster: Cluster, id: MessageId) {
  require cluster.is_dropped(id)

  claim cluster.history().sender_withdrew(id)
    or (cluster.messages[id].cancels?.id is some(request)
      and cluster.history().sender_withdrew(request))
}

// This doesn't use `Packet.message_id`, so that a slip there can't hide an envelope from rule 3.
spec fn is_about(packet: Packet, id: MessageId) -> Bool {
  match packet {
    :ask(message) | :seal(message) => message.id == id
    :proposal(about, _) | :sealed(about, _) | :outcome(about, _) | :confirm(about) => about == id
  }
}

spec fn precedes(cluster: Cluster, first: MessageId, second: MessageId) -> Bool {
  any node in cluster.nodes { node.ledger.delivered_in_order(first, second) }
}

// Each message was delivered before the next by some district, which may differ at every link.
spec fn is_chain(cluster: Cluster, ids: [MessageId]) -> Bool {
  every i in 1..ids.size { precedes(cluster, ids[i - 1], ids[i]) }
}

proof fn droppable_is_never_delivered(cluster: Cluster, id: MessageId) {
  claim not (cluster.history().may_drop(id) and cluster.is_delivered(id))

  sealed_off_is_never_announced(cluster, id)
  message = cluster.messages.get(id) else return
  if message.cancels?.id is some(request) { sealed_off_is_never_announced(cluster, request) }
}

// Whoever announced the final timestamp had each district's proposal, so it's the sender, or that
// district, or one that it told. But for some district, all of those stopped before they could.
proof fn sealed_off_is_never_announced(cluster: Cluster, id: MessageId) {
  claim not (cluster.history().is_sealed_off(id) and cluster.history().final_was_announced(id))
}

// Each of a cancellation's districts proposed less for the request than its final timestamp.
proof fn request_is_earlier(cluster: Cluster, id: MessageId, request: MessageId, final: Timestamp) {
  require cluster.history().is_final(id, final), cluster.messages[id].cancels?.id == request

  claim every district in cluster.messages[id].to {
    cluster.history().proposal(district, request) is some(proposal) and proposal < final
  }
}

proof fn chain_rises(cluster: Cluster, ids: [MessageId]) {
  require ids.size >= 2, is_chain(cluster, ids)

  claim any a in cluster.nodes, b in cluster.nodes {
    any first in a.ledger.delivered, last in b.ledger.delivered {
      first.1 == ids[0] and last.1 == ids[ids.size - 1] and first < last
    }
  }

  places_agree(cluster)
  prove precedes(cluster, ids[ids.size - 2], ids[ids.size - 1])
  if ids.size > 2 { chain_rises(cluster, ids[..ids.size - 1]) }
}
