import ./protocol { Request }

fn message(id: MessageId) -> Message { Message { id, to: [0], text: "Mill Road" } }

fn cancellation(id: MessageId, request: MessageId) -> Message {
  Message { ..message(id), cancels: Request { id: request, to: message(request).to } }
}

fn having_proposed(ids: [MessageId]) -> Ledger {
  var ledger = Ledger.new()
  for id in ids { ledger.propose(message(id)) }
  ledger
}

test "a final message waits for one that could precede it" {
  var ledger = having_proposed([0, 1])
  ledger.finalize(1, 2)
  expect ledger.delivered.is_empty() and ledger.blocker() == 0

  ledger.finalize(0, 5)
  expect ledger.delivered == [(2, 1), (5, 0)] and ledger.blocker() is none
}

test "a final message doesn't wait for one that can only follow it" {
  var ledger = having_proposed([0, 1])
  ledger.finalize(0, 1)
  expect ledger.delivered == [(1, 0)] and ledger.blocker() == 1
}

test "the lower id wins a tie, even against a proposal" {
  var ledger = having_proposed([1, 0])
  ledger.finalize(1, 2)
  expect ledger.delivered.is_empty()

  ledger.finalize(0, 2)
  expect ledger.delivered == [(2, 0), (2, 1)]
}

test "a new proposal is later than every final timestamp" {
  var ledger = having_proposed([1])
  ledger.finalize(1, 9)
  ledger.propose(message(0))
  expect ledger.entries[0].proposal == 10
}

test "repeats change nothing" {
  var ledger = having_proposed([0, 0])
  ledger.finalize(0, 3)
  ledger.propose(message(0))
  ledger.finalize(0, 3)
  expect ledger.entries[0].proposal == 1 and ledger.delivered == [(3, 0)]
  expect ledger.blocker() is none
}

test "a drop frees what was stuck behind the message" {
  var ledger = having_proposed([0, 1, 2])
  ledger.finalize(1, 2)
  ledger.drop(0)
  expect ledger.delivered == [(2, 1)] and ledger.awaiting_outcome() == [2]
}

test "a request's cancellations are dropped with it, whenever their final timestamps come" {
  var ledger = having_proposed([0])
  for id in [2, 1] { ledger.propose(cancellation(id, 0)) }
  ledger.finalize(2, 2)
  ledger.drop(0)
  ledger.finalize(1, 3)
  expect ledger.dropped.keys() == [0, 1, 2]
  expect ledger.delivered.is_empty() and ledger.blocker() is none
  expect ledger.has_dropped_it_or_its_request(cancellation(3, 0))
}

test "a final timestamp for a dropped message doesn't move the clock" {
  var ledger = having_proposed([0])
  ledger.drop(0)
  ledger.finalize(0, 9)
  ledger.propose(message(1))
  expect ledger.entries[1].proposal == 2
}

test "dropping a cancellation leaves its request and the other cancellations" {
  var ledger = having_proposed([0])
  for id in [1, 2] { ledger.propose(cancellation(id, 0)) }
  ledger.drop(1)
  ledger.finalize(2, 3)
  ledger.finalize(0, 1)
  expect ledger.dropped.keys() == [1] and ledger.delivered == [(1, 0), (3, 2)]
}

test "a cancellation with a lower final timestamp follows its request, whichever is final first" {
  var ledger = having_proposed([0])
  ledger.propose(cancellation(1, 0))
  if each(true, false) {
    ledger.finalize(0, 5)
    expect ledger.delivered == [(5, 0)]
    ledger.finalize(1, 2)
  } else {
    ledger.finalize(1, 2)
    expect ledger.delivered.is_empty()
    ledger.finalize(0, 5)
  }

  expect ledger.delivered == [(5, 0), (5, 1)] and ledger.entries[1].final == 2
}

test "a cancellation that's moved back waits for a message that could now precede it" {
  var ledger = having_proposed([0])
  ledger.propose(cancellation(1, 0))
  ledger.propose(message(2))
  ledger.finalize(1, 2)
  ledger.finalize(0, 5)
  expect ledger.delivered.is_empty() and ledger.blocker() == 2

  ledger.finalize(2, 4)
  expect ledger.delivered == [(4, 2), (5, 0), (5, 1)]
}

test "a cancellation that isn't final moves behind its request, sealed or not" {
  var ledger = having_proposed([0])
  stand_down = Message { ..cancellation(1, 0), to: [0, 1] }
  _ = ledger.propose_to(1, stand_down)
  ledger.propose(message(2))
  ledger.finalize(2, 3)
  if each(false, true) { expect ledger.seal(stand_down).is_empty() }
  ledger.finalize(0, 5)
  expect ledger.delivered == [(3, 2), (5, 0)] and ledger.pending.keys() == [(5, 1)]
  expect ledger.entries[1].proposal == 2

  ledger.drop(1)
  expect ledger.blocker() is none
}

test "a cancellation that's moved back is still asked about in the order proposed" {
  var ledger = having_proposed([0])
  ledger.propose(cancellation(1, 0))
  ledger.propose(message(2))
  ledger.finalize(0, 5)
  expect ledger.blocker() == 2 and ledger.awaiting_outcome() == [1, 2]
}

type Few = Int where 0 <= it <= 4
type Step = propose(Few) | cancel(Few, request: Few) | finalize(Few, later_by: Few) | drop(Few)
data Row { id: Int, time: Int, is_final: Bool = false, cancels: Int? = none }

// A row queues by its own time, or by its request's final one if that's larger.
fn Row.queued_at(self, rows: [Row]) -> Int {
  request = rows.first_where(row => row.is_final and @cancels == row.id) else return @time
  max(@time, request.time)
}

// The model keeps every message in one list, and delivers the final ones at its sorted front.
test "a ledger agrees with a plain list" (steps: List<Step>) {
  var ledger = Ledger.new(), rows = List<Row>(), dropped = List<Int>()
  for step in steps {
    latest = rows.map(row => row.time).max() else 0
    match step {
      :propose(id) => if not dropped.has(id) {
        ledger.propose(message(id))
        if not rows.any(row => row.id == id) { rows.push(Row { id, time: latest + 1 }) }
      }
      :cancel(id, request) => {
        if dropped.has(id) or dropped.has(request) or rows.any(row => row.id == id) { continue }
        if id < request or not rows.any(row => row.id == request and row.cancels is none) {
          continue
        }

        ledger.propose(cancellation(id, request))
        rows.push(Row { id, time: latest + 1, cancels: request })
      }
      :finalize(id, later_by) => {
        edit row = rows.first_where(row => row.id == id) else continue
        final = if row.is_final { row.time } else { row.time + later_by }
        ledger.finalize(id, final)
        if dropped.has(id) { continue }
        row.time = final
        row.is_final = true
      }
      :drop(id) => if not ledger.delivered.any(place => place.1 == id) {
        ledger.drop(id)
        dropped += [Int(id)] + rows.filter(row => row.cancels == id).map(row => row.id)
      }
    }

    queue = rows.sorted_by(row => (row.queued_at(rows), row.id))
    kept = queue.filter(row => not dropped.has(row.id))
    places = kept.map(row => (row.queued_at(rows), row.id))
    ready = kept.find_where(row => not row.is_final) else kept.size
    expect ledger.delivered.map(((at, id)) => (at, Int(id))) == places[..ready]
    expect ledger.pending.keys().map(((at, id)) => (at, Int(id))) == places[ready..]
  }
}
