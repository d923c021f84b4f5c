fn message(id: MessageId) -> Message { Message { id, to: [0], text: "Mill Road" } }

fn having_proposed(ids: [MessageId]) -> Ledger {
  var ledger = Ledger.new()
  for id in ids { ledger.propose(message(id)) }
  ledger
}

test "a final message waits for one that could precede it" {
  var ledger = having_proposed([0, 1])
  ledger.finalize(1, 2)
  expect ledger.delivered.is_empty() and ledger.blocker() == 0

  ledger.finalize(0, 5)
  expect ledger.delivered == [(2, 1), (5, 0)] and ledger.blocker() is none
}

test "a final message doesn't wait for one that can only follow it" {
  var ledger = having_proposed([0, 1])
  ledger.finalize(0, 1)
  expect ledger.delivered == [(1, 0)] and ledger.blocker() == 1
}

test "the lower id wins a tie, even against a proposal" {
  var ledger = having_proposed([1, 0])
  ledger.finalize(1, 2)
  expect ledger.delivered.is_empty()

  ledger.finalize(0, 2)
  expect ledger.delivered == [(2, 0), (2, 1)]
}

test "a new proposal is later than every final timestamp" {
  var ledger = having_proposed([1])
  ledger.finalize(1, 9)
  ledger.propose(message(0))
  expect ledger.entries[0].proposal == 10
}

test "repeats change nothing" {
  var ledger = having_proposed([0, 0])
  ledger.finalize(0, 3)
  ledger.propose(message(0))
  ledger.finalize(0, 3)
  expect ledger.entries[0].proposal == 1 and ledger.delivered == [(3, 0)]
  expect ledger.blocker() is none
}

type Few = Int where 0 <= it <= 4
type Step = propose(Few) | finalize(Few, later_by: Few)
data Row { id: Int, time: Int, is_final: Bool = false }

// The model keeps every message in one list, and delivers the final ones at its sorted front.
test "a ledger agrees with a plain list" (steps: List<Step>) {
  var ledger = Ledger.new(), rows = List<Row>()
  for step in steps {
    match step {
      :propose(id) => {
        ledger.propose(message(id))
        latest = rows.map(row => row.time).max() else 0
        if not rows.any(row => row.id == id) { rows.push(Row { id, time: latest + 1 }) }
      }
      :finalize(id, later_by) => {
        edit row = rows.first_where(row => row.id == id) else continue
        if not row.is_final { row.time += later_by }
        row.is_final = true
        ledger.finalize(id, row.time)
      }
    }

    rows.sort_by(row => (row.time, row.id))
    ready = rows.find_where(row => not row.is_final) else rows.size
    expect ledger.delivered.map(place => place.0) == rows[..ready].map(row => row.time)
    expect ledger.delivered.map(place => Int(place.1)) == rows[..ready].map(row => row.id)
    expect ledger.pending.size == rows.size - ready
  }
}
