// Runs the command on cancellations: which districts they go to, and where they queue.
import server/scenarios
import ./main { cast, play, refusal, run_tool }

with scenarios

test "a cancellation goes to just the districts that it names, in the order written" {
  events = """
    at 0ms cover m1 from ana to north east west: High Moor
    at 1s cancel m1 from ana as c1 to west east
    """
  expect play("north east west", events, "--trace") == """
          0s  ana sends m1
        10ms  ana -> north: ask about m1
        10ms  ana -> east: ask about m1
        10ms  ana -> west: ask about m1
        20ms  north -> ana: propose 1 for m1
        20ms  east -> ana: propose 1 for m1
        20ms  west -> ana: propose 1 for m1
        30ms  ana -> north: final 1 for m1
        30ms  north delivers m1
        30ms  ana -> east: final 1 for m1
        30ms  east delivers m1
        30ms  ana -> west: final 1 for m1
        30ms  west delivers m1
        40ms  north -> ana: confirm m1
        40ms  east -> ana: confirm m1
        40ms  west -> ana: confirm m1
          1s  ana sends c1
       1.01s  ana -> west: ask about c1
       1.01s  ana -> east: ask about c1
       1.02s  west -> ana: propose 2 for c1
       1.02s  east -> ana: propose 2 for c1
       1.03s  ana -> west: final 2 for c1
       1.03s  west delivers c1
       1.03s  ana -> east: final 2 for c1
       1.03s  east delivers c1
       1.04s  west -> ana: confirm c1
       1.04s  east -> ana: confirm c1

    north
      delivered  m1: cover High Moor  final 1  at 30ms

    east
      delivered  m1: cover High Moor  final 1  at 30ms
      delivered  c1: cancel m1        final 2  at 1.03s

    west
      delivered  m1: cover High Moor  final 1  at 30ms
      delivered  c1: cancel m1        final 2  at 1.03s

    Overall order: m1, c1

    """
}

test "a cancellation doesn't wait for a district that it leaves out" {
  events = """
    at 0ms cover m1 from ana to north east west: High Moor
    at 10s crash north
    at 20s cancel m1 from ben as c1 to east west
    at 30s cover m2 from ben to east: Mill Road
    """
  expect play("north east west", events) == """
    north (down)
      delivered  m1: cover High Moor  final 1  at 30ms

    east
      delivered  m1: cover High Moor  final 1  at 30ms
      delivered  c1: cancel m1        final 2  at 20.03s
      delivered  m2: cover Mill Road  final 3  at 30.03s

    west
      delivered  m1: cover High Moor  final 1  at 30ms
      delivered  c1: cancel m1        final 2  at 20.03s

    Overall order: m1, c1, m2

    """
}

test "a request can be canceled again, at the same districts or at others" {
  events = """
    at 0ms cover m1 from ana to north east west: High Moor
    at 1s cover m2 from ben to north: the quay
    at 2s cover m3 from ben to north: the ford
    at 3s cancel m1 from ana as c1 to west
    at 4s cancel m1 from ben as c2 to east west
    at 5s cancel m1 from ana as c3
    at 6s cancel m2 from ben as c4 to north
    """
  expect play("north east west", events) == """
    north
      delivered  m1: cover High Moor  final 1  at 30ms
      delivered  m2: cover the quay   final 2  at 1.03s
      delivered  m3: cover the ford   final 3  at 2.03s
      delivered  c3: cancel m1        final 4  at 5.03s
      delivered  c4: cancel m2        final 5  at 6.03s

    east
      delivered  m1: cover High Moor  final 1  at 30ms
      delivered  c2: cancel m1        final 3  at 4.03s
      delivered  c3: cancel m1        final 4  at 5.03s

    west
      delivered  m1: cover High Moor  final 1  at 30ms
      delivered  c1: cancel m1        final 2  at 3.03s
      delivered  c2: cancel m1        final 3  at 4.03s
      delivered  c3: cancel m1        final 4  at 5.03s

    Overall order: m1, m2, c1, m3, c2, c3, c4

    """
}

test "a cancellation at one district brings a lost request back to all of its own" {
  events = """
    at 0s cut ana north
    at 0s cut ana east
    at 0s cut ana west
    at 0s cover m1 from ana to north east west: High Moor
    at 1s crash ana
    at 2s cancel m1 from ben as c1 to east
    """
  expect play("north east west", events) == """
    north
      delivered  m1: cover High Moor  final 1  at 2.54s

    east
      delivered  m1: cover High Moor  final 1  at 2.53s
      delivered  c1: cancel m1        final 2  at 2.53s

    west
      delivered  m1: cover High Moor  final 1  at 2.54s

    Overall order: m1, c1

    """
}

test "a cancellation is taken over among its own districts" {
  events = """
    at 0ms cover m1 from ana to north east west: High Moor
    at 900ms crash west
    at 1s cancel m1 from ben as c1 to east west
    at 1005ms crash ben
    at 1100ms cover m2 from ana to north east: Mill Road
    """
  expect play("north east west", events, "--trace --until 1600ms") == """
          0s  ana sends m1
        10ms  ana -> north: ask about m1
        10ms  ana -> east: ask about m1
        10ms  ana -> west: ask about m1
        20ms  north -> ana: propose 1 for m1
        20ms  east -> ana: propose 1 for m1
        20ms  west -> ana: propose 1 for m1
        30ms  ana -> north: final 1 for m1
        30ms  north delivers m1
        30ms  ana -> east: final 1 for m1
        30ms  east delivers m1
        30ms  ana -> west: final 1 for m1
        30ms  west delivers m1
        40ms  north -> ana: confirm m1
        40ms  east -> ana: confirm m1
        40ms  west -> ana: confirm m1
       900ms  west crashes
          1s  ben sends c1
      1.005s  ben crashes
       1.01s  ben -> east: ask about c1
       1.01s  ben -> west: ask about c1 (west is down)
       1.02s  east -> ben: propose 2 for c1 (ben is down)
        1.1s  ana sends m2
       1.11s  ana -> north: ask about m2
       1.11s  ana -> east: ask about m2
       1.12s  north -> ana: propose 2 for m2
       1.12s  east -> ana: propose 3 for m2
       1.13s  ana -> north: final 3 for m2
       1.13s  north delivers m2
       1.13s  ana -> east: final 3 for m2
       1.14s  north -> ana: confirm m2
       1.14s  east -> ana: confirm m2
       1.51s  east times out on c1, and asks around
       1.51s  east -> east: ask about c1
       1.51s  east -> east: propose 2 for c1
       1.52s  east -> west: ask about c1 (west is down)

    north
      delivered  m1: cover High Moor  final 1  at 30ms
      delivered  m2: cover Mill Road  final 3  at 1.13s

    east
      delivered  m1: cover High Moor  final 1     at 30ms
      waiting    c1: cancel m1        proposed 2  needs a proposal from west (down)
      waiting    m2: cover Mill Road  final 3     stuck behind c1

    west (down)
      delivered  m1: cover High Moor  final 1  at 30ms
      unheard    c1: cancel m1

    Overall order: m1, m2
    Stopped at 1.6s, with 2 messages waiting.

    """
}

test "a cancellation is withdrawn among its own districts" {
  events = """
    at 0ms cover m1 from ana to north east west: High Moor
    at 1s crash west
    at 2s cancel m1 from ben as c1 to east west
    at 3s withdraw c1 from ben
    at 4s cancel m1 from ben as c2 to east
    at 5s restart west
    """
  expect play("north east west", events) == """
    north
      delivered  m1: cover High Moor  final 1  at 30ms

    east
      delivered  m1: cover High Moor  final 1  at 30ms
      delivered  c2: cancel m1        final 3  at 4.03s
      withdrawn  c1: cancel m1

    west
      delivered  m1: cover High Moor  final 1  at 30ms
      withdrawn  c1: cancel m1

    Overall order: m1, c2
    Withdrawn: c1

    """
}

test "a withdrawn request's cancellation only has a row where it was addressed" {
  events = """
    at 0ms cover m1 from ana to north east west: High Moor
    at 5ms withdraw m1 from ana
    at 1s cancel m1 from ben as c1 to east
    """
  expect play("north east west", events) == """
    north
      withdrawn  m1: cover High Moor

    east
      withdrawn  m1: cover High Moor
      withdrawn  c1: cancel m1

    west
      withdrawn  m1: cover High Moor

    Nothing was delivered.
    Withdrawn: m1, c1

    """
}

test "a cancellation can't name a district that its request didn't go to" {
  events = """
    at 0ms cover m1 from ana to north east: Mill Road
    at 1s cancel m1 from ana as c1 to east
    at 2s cancel m1 from ana as c2 to north west
    """
  expect run_tool("", cast("north east west") + events) == refusal("line 6: m1 wasn't sent to west")
}

test "a cancellation can't name a district twice" {
  events = """
    at 0ms cover m1 from ana to north east west: High Moor
    at 1s cancel m1 from ana as c1 to east west
    at 2s cancel m1 from ana as c2 to north north
    """
  expect run_tool("", cast("north east west") + events)
    == refusal("line 6: a district is addressed twice")
}

// North is busy, so m1's final timestamp is 4, which is more than east proposes for what comes
// next.
const request_to_busy_north = """
  at 0s cover a from ana to north
  at 0s cover b from ana to north
  at 0s cover c from ana to north
  at 1s cover m1 from ana to north east west
  """

test "a stuck cancellation holds up neither its request nor a call that's ahead of that" {
  events = """
    {request_to_busy_north}
    at 1005ms cancel m1 from ben as c1 to east west
    at 1006ms cover m2 from ana to east
    at 1012ms crash west
    """
  expect play("north east west", events) == """
    north
      delivered  a: cover   final 1  at 30ms
      delivered  b: cover   final 2  at 30ms
      delivered  c: cover   final 3  at 30ms
      delivered  m1: cover  final 4  at 1.03s

    east
      delivered  m2: cover      final 3     at 1.036s
      delivered  m1: cover      final 4     at 1.036s
      waiting    c1: cancel m1  proposed 2  needs a proposal from west (down)

    west (down)
      waiting  m1: cover      proposed 1  needs west to restart
      unheard  c1: cancel m1

    Overall order: a, b, c, m2, m1
    Stopped at 52.012s, with 2 messages waiting.

    """
}

test "a stuck cancellation to all the districts holds up only the calls behind it" {
  events = """
    {request_to_busy_north}
    at 1005ms cancel m1 from ben as c1
    at 1006ms cover m2 from ana to east
    at 1012ms crash west
    at 2s cover m3 from ana to east
    """
  expect play("north east west", events, "--until 5s") == """
    north
      delivered  a: cover       final 1     at 30ms
      delivered  b: cover       final 2     at 30ms
      delivered  c: cover       final 3     at 30ms
      delivered  m1: cover      final 4     at 1.03s
      waiting    c1: cancel m1  proposed 5  needs a proposal from west (down)

    east
      delivered  m2: cover      final 3     at 1.036s
      delivered  m1: cover      final 4     at 1.036s
      waiting    c1: cancel m1  proposed 2  needs a proposal from west (down)
      waiting    m3: cover      final 5     stuck behind c1

    west (down)
      waiting  m1: cover      proposed 1  needs west to restart
      unheard  c1: cancel m1

    Overall order: a, b, c, m2, m1
    Stopped at 5s, with 3 messages waiting.

    """
}

test "a cancellation keeps its place after a restart, and wins a tie with a later call" {
  events = """
    {request_to_busy_north}
    at 1005ms cancel m1 from ben as c1 to east west
    at 1006ms cover m2 from ana to east
    at 1007ms cover m3 from ana to east
    at 1012ms crash west
    at 2s crash east
    at 3s restart east
    at 10s restart west
    """
  expect play("north east west", events) == """
    north
      delivered  a: cover   final 1  at 30ms
      delivered  b: cover   final 2  at 30ms
      delivered  c: cover   final 3  at 30ms
      delivered  m1: cover  final 4  at 1.03s

    east
      delivered  m2: cover      final 3  at 1.036s
      delivered  m1: cover      final 4  at 1.036s
      delivered  c1: cancel m1  final 2  at 10.02s
      delivered  m3: cover      final 4  at 10.02s

    west
      delivered  m1: cover      final 4  at 10.01s
      delivered  c1: cancel m1  final 2  at 10.03s

    Overall order: a, b, c, m2, m1, c1, m3

    """
}

test "a waiting cancellation's row is behind its request's, and shows its own proposal" {
  events = """
    {request_to_busy_north}
    at 1005ms cancel m1 from ben as c1 to east west
    at 1006ms cover m2 from ana to east west
    at 1012ms crash west
    """
  expect play("north east west", events, "--until 5s") == """
    north
      delivered  a: cover   final 1  at 30ms
      delivered  b: cover   final 2  at 30ms
      delivered  c: cover   final 3  at 30ms
      delivered  m1: cover  final 4  at 1.03s

    east
      waiting  m2: cover      proposed 3  needs a proposal from west (down)
      waiting  m1: cover      final 4     stuck behind m2
      waiting  c1: cancel m1  proposed 2  stuck behind m2, and needs a proposal from west (down)

    west (down)
      waiting  m1: cover      proposed 1  needs west to restart
      unheard  c1: cancel m1
      unheard  m2: cover

    Overall order: a, b, c, m1
    Stopped at 5s, with 3 messages waiting.

    """
}

test "a restarted district asks about a cancellation in the order proposed, not queued" {
  events = """
    at 0s cover a from ana to north
    at 0s cover b from ana to north
    at 0s cover c from ana to north
    at 100ms cover m1 from ana to north east west
    at 105ms cut ben west
    at 105ms cancel m1 from ben as c1 to east west
    at 106ms cover m2 from ben to east west
    at 200ms crash ben
    at 200ms crash east
    at 300ms restart east
    """
  expect play("north east west", events, "--trace") == """
          0s  ana sends a
          0s  ana sends b
          0s  ana sends c
        10ms  ana -> north: ask about a
        10ms  ana -> north: ask about b
        10ms  ana -> north: ask about c
        20ms  north -> ana: propose 1 for a
        20ms  north -> ana: propose 2 for b
        20ms  north -> ana: propose 3 for c
        30ms  ana -> north: final 1 for a
        30ms  north delivers a
        30ms  ana -> north: final 2 for b
        30ms  north delivers b
        30ms  ana -> north: final 3 for c
        30ms  north delivers c
        40ms  north -> ana: confirm a
        40ms  north -> ana: confirm b
        40ms  north -> ana: confirm c
       100ms  ana sends m1
       105ms  the link between ben and west is cut
       105ms  ben sends c1
       105ms  ben -> west: ask about c1 (lost)
       106ms  ben sends m2
       106ms  ben -> west: ask about m2 (lost)
       110ms  ana -> north: ask about m1
       110ms  ana -> east: ask about m1
       110ms  ana -> west: ask about m1
       115ms  ben -> east: ask about c1
       116ms  ben -> east: ask about m2
       120ms  north -> ana: propose 4 for m1
       120ms  east -> ana: propose 1 for m1
       120ms  west -> ana: propose 1 for m1
       125ms  east -> ben: propose 2 for c1
       126ms  east -> ben: propose 3 for m2
       130ms  ana -> north: final 4 for m1
       130ms  north delivers m1
       130ms  ana -> east: final 4 for m1
       130ms  ana -> west: final 4 for m1
       130ms  west delivers m1
       140ms  north -> ana: confirm m1
       140ms  east -> ana: confirm m1
       140ms  west -> ana: confirm m1
       200ms  ben crashes
       200ms  east crashes
       300ms  east restarts
       800ms  east times out on c1, and asks around
       800ms  east times out on m2, and asks around
       800ms  east -> east: ask about c1
       800ms  east -> east: ask about m2
       800ms  east -> east: propose 2 for c1
       800ms  east -> east: propose 3 for m2
       810ms  east -> west: ask about c1
       810ms  east -> west: ask about m2
       820ms  west -> east: propose 5 for c1
       820ms  west -> east: propose 6 for m2
       820ms  east -> east: final 5 for c1
       820ms  east -> east: final 6 for m2
       820ms  east delivers m1
       820ms  east delivers c1
       820ms  east delivers m2
       830ms  east -> west: final 5 for c1
       830ms  west delivers c1
       830ms  east -> west: final 6 for m2
       830ms  west delivers m2

    north
      delivered  a: cover   final 1  at 30ms
      delivered  b: cover   final 2  at 30ms
      delivered  c: cover   final 3  at 30ms
      delivered  m1: cover  final 4  at 130ms

    east
      delivered  m1: cover      final 4  at 820ms
      delivered  c1: cancel m1  final 5  at 820ms
      delivered  m2: cover      final 6  at 820ms

    west
      delivered  m1: cover      final 4  at 130ms
      delivered  c1: cancel m1  final 5  at 830ms
      delivered  m2: cover      final 6  at 830ms

    Overall order: a, b, c, m1, c1, m2

    """
}
