fn thousand_sends(conditions: Conditions) -> List<List<Duration>> {
  var network = Network.new(conditions, 1)
  List.filled_by(1000, _ => network.delays(0, 1))
}

test "delays cover their whole range, and stay in it" {
  sends = thousand_sends(Conditions { least_delay: 3ms, most_delay: 5ms })
  expect Set.of(sends) == Set.of<List<Duration>>([[3ms], [4ms], [5ms]])
}

test "a range of less than a millisecond still gives different delays" {
  expect Set.of(thousand_sends(Conditions { least_delay: 100us, most_delay: 900us })).size > 1
}

test "any range's delays stay in it, and come near both its ends" (
  least_micros: u16,
  spread_micros: u16,
) {
  (least_delay, spread) = (1us * Int(least_micros), 1us * Int(spread_micros))
  most_delay = least_delay + spread
  delays = thousand_sends(Conditions { least_delay, most_delay }).flat_map(each => each)
  expect delays.all(delay => least_delay <= delay <= most_delay)
  expect delays.any(delay => delay <= least_delay + spread / 20)
  expect delays.any(delay => delay >= most_delay - spread / 20)
}

test "about the stated share is lost or repeated" {
  expect 250 < thousand_sends(Conditions { loss: 30 }).count(delays => delays.is_empty()) < 350
  expect 250 < thousand_sends(Conditions { duplicates: 30 }).count(delays => delays.size == 2) < 350
  expect thousand_sends(Conditions { loss: 100 }).all(delays => delays.is_empty())
  expect thousand_sends(Conditions { duplicates: 100 })
    .all(delays => delays.size == 2 and delays.is_sorted())
}

test "a link's state holds in both directions, and for that link alone" {
  var network = Network.new(Conditions { least_delay: 5ms, most_delay: 5ms }, 1)
  network.set_link(0, 1, :cut)
  network.set_link(2, 0, :slow(2s))
  expect network.delays(0, 1).is_empty() and network.delays(1, 0).is_empty()
  expect network.delays(0, 2) == [2s] and network.delays(1, 2) == [5ms]

  network.set_link(1, 0, :normal)
  expect network.delays(0, 1) == [5ms]
}

test "a node always reaches itself at once" {
  var network = Network.new(Conditions { loss: 100 }, 1)
  expect network.delays(1, 1) == [0s]
}
