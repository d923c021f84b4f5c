// Runs the command on senders that repeat a final timestamp until it's confirmed.
import server/scenarios
import ./main { play }

with scenarios

// North misses ana's announcement, and can't ask east for it.
const north_misses_the_final = """
  at 0ms cut north east
  at 0ms cover m1 from ana to north east: Mill Road
  at 15ms cut ana north
  at 25ms mend ana north
  """

test "the sender repeats a missed final timestamp to a district that's cut off from the other" {
  events = """
    {north_misses_the_final}
    at 1s cover m2 from ana to north: the quay
    """
  expect play("north east", events) == """
    north
      delivered  m1: cover Mill Road  final 1  at 510ms
      delivered  m2: cover the quay   final 2  at 1.03s

    east
      delivered  m1: cover Mill Road  final 1  at 30ms

    Overall order: m1, m2

    """
}

test "a district that missed the announcement needs the final timestamp from the sender" {
  events = """
    {north_misses_the_final}
    at 1s cover m2 from ana to north: the quay
    """
  expect play("north east", events, "--until 100ms") == """
    north
      waiting  m1: cover Mill Road  proposed 1  needs the final timestamp from ana

    east
      delivered  m1: cover Mill Road  final 1  at 30ms

    Overall order: m1
    Stopped at 100ms, with 1 message waiting.

    """
}

test "a crash ends a sender's repeats, even if it restarts" {
  events = """
    {north_misses_the_final}
    at 100ms crash ana
    at 200ms restart ana
    """
  expect play("north east", events, "--until 10s") == """
    north
      waiting  m1: cover Mill Road  proposed 1  needs a proposal from east (cut off)

    east
      delivered  m1: cover Mill Road  final 1  at 30ms

    Overall order: m1
    Stopped at 10s, with 1 message waiting.

    """
}

test "--trace shows the confirmations, and repeats only to a district that hasn't confirmed" {
  events = """
    at 0ms cover m1 from ana to north east: Mill Road
    at 15ms crash north
    at 100ms crash east
    at 700ms restart north
    """
  expect play("north east", events, "--trace") == """
          0s  ana sends m1
        10ms  ana -> north: ask about m1
        10ms  ana -> east: ask about m1
        15ms  north crashes
        20ms  north -> ana: propose 1 for m1
        20ms  east -> ana: propose 1 for m1
        30ms  ana -> north: final 1 for m1 (north is down)
        30ms  ana -> east: final 1 for m1
        30ms  east delivers m1
        40ms  east -> ana: confirm m1
       100ms  east crashes
       500ms  ana times out on m1, and repeats the final timestamp
       510ms  ana -> north: final 1 for m1 (north is down)
       700ms  north restarts
          1s  ana times out on m1, and repeats the final timestamp
       1.01s  ana -> north: final 1 for m1
       1.01s  north delivers m1
       1.02s  north -> ana: confirm m1

    north
      delivered  m1: cover Mill Road  final 1  at 1.01s

    east (down)
      delivered  m1: cover Mill Road  final 1  at 30ms

    Overall order: m1

    """
}

test "a sender that's told the final timestamp by a district passes it on at its next timeout" {
  events = """
    at 0ms cut ana east
    at 0ms cover m1 from ana to north east: Mill Road
    at 525ms cut north east
    at 1200ms mend ana east
    """
  expect play("north east", events) == """
    north
      delivered  m1: cover Mill Road  final 1  at 530ms

    east
      delivered  m1: cover Mill Road  final 1  at 1.51s

    Overall order: m1

    """
}
