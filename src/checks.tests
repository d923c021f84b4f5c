// The rules of NOTES.md, as an observer would check them. These read no timestamps.
import graph
import ./cluster { Cluster }
import ./protocol { MessageId, NodeId }

pub fn deliveries(cluster: Cluster, district: NodeId) -> List<MessageId> {
  cluster.nodes[district].ledger.delivered.map(((_, id)) => id)
}

// Checks what has to hold at every moment of a run.
pub fn expect_safe(cluster: Cluster) {
  order = cluster.overall_order()
  expect order.all(
    id => cluster.nodes.any(node => node.ledger.delivered.any(place => place.1 == id))
  )

  var edges = List<(MessageId, MessageId)>()
  for district, node in cluster.nodes {
    addressed = cluster.messages.filter(message => message.to.has(district)).map(each => each.id)
    expect node.ledger.entries.keys().all(id => addressed.has(id))
    expect node.ledger.dropped.all(id => addressed.has(id) and not order.has(id))

    delivered = deliveries(cluster, district)
    expect delivered == order.filter(id => delivered.has(id))

    // A delivery comes before every message that the district delivers later, or has yet to.
    var rest = addressed
    for id in delivered {
      expect rest.has(id)
      if cluster.messages[id].cancels is some(request) { expect not rest.has(request.id) }
      rest.retain(other => other != id)
      for later in rest { edges.push((id, later)) }
    }
  }

  expect graph.dependency_order(cluster.messages.map(message => message.id), edges) is :sorted(_)
}

// Checks that a message which any district has heard of was delivered by all that it addresses, or
// else dropped by all that have heard of it.
pub fn expect_finished(cluster: Cluster) {
  for message in cluster.messages {
    hearers = message.to.filter(district => cluster.nodes[district].ledger.entries.has(message.id))
    if cluster.nodes.any(node => node.ledger.dropped.has(message.id)) {
      expect hearers.all(district => cluster.nodes[district].ledger.dropped.has(message.id))
    } else if not hearers.is_empty() {
      expect message.to.all(district => deliveries(cluster, district).has(message.id))
    }
  }
}
