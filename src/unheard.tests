// Runs the command on messages that some or all of their districts never hear of.
import server/scenarios
import ./main { play }

with scenarios

test "a message is counted as unheard while its sender is still trying" {
  events = """
    at 0ms cut ana north
    at 0ms cut ana east
    at 0ms cover m1 from ana to north east: Mill Road
    """
  expect play("north east", events, "--until 10s") == """
    north
      unheard  m1: cover Mill Road

    east
      unheard  m1: cover Mill Road

    Nothing was delivered.
    Stopped at 10s, with 0 messages waiting and 1 unheard.

    """
}

test "a message that died with its sender is counted as unheard, though the run is over" {
  events = """
    at 0ms cover m1 from ana to north east: Mill Road
    at 1s cut ana north
    at 1s cover m2 from ana to north: the quay
    at 2s crash ana
    """
  expect play("north east", events) == """
    north
      delivered  m1: cover Mill Road  final 1  at 30ms
      unheard    m2: cover the quay

    east
      delivered  m1: cover Mill Road  final 1  at 30ms

    Overall order: m1
    Stopped at 53s, with 0 messages waiting and 1 unheard.

    """
}

test "a message that's waiting at one district and unheard at another counts as waiting" {
  events = """
    at 0ms crash west
    at 0ms cover m1 from ana to north west: High Moor
    at 0ms cover m2 from ana to west: the ford
    at 1s cancel m2 from ben as c2
    """
  expect play("north east west", events, "--until 5s") == """
    north
      waiting  m1: cover High Moor  proposed 1  needs a proposal from west (down)

    east
      no messages

    west (down)
      unheard  m1: cover High Moor
      unheard  m2: cover the ford
      unheard  c2: cancel m2

    Nothing was delivered.
    Stopped at 5s, with 1 message waiting and 2 unheard.

    """
}

test "a district takes over from a sender that crashed, and tells one that hadn't heard" {
  events = """
    timeout 200ms
    at 0s cut ana east
    at 0s cover m1 from ana to north east: Mill Road
    at 5ms crash ana
    at 100ms slow north east 30ms
    at 100ms mend ana east
    at 150ms restart ana
    """
  expect play("north east west", events, "--trace") == """
          0s  the link between ana and east is cut
          0s  ana sends m1
          0s  ana -> east: ask about m1 (lost)
         5ms  ana crashes
        10ms  ana -> north: ask about m1
        20ms  north -> ana: propose 1 for m1 (ana is down)
       100ms  the link between north and east takes 30ms
       100ms  the link between ana and east is mended
       150ms  ana restarts
       210ms  north times out on m1, and asks around
       210ms  north -> north: ask about m1
       210ms  north -> north: propose 1 for m1
       240ms  north -> east: ask about m1
       270ms  east -> north: propose 1 for m1
       270ms  north -> north: final 1 for m1
       270ms  north delivers m1
       300ms  north -> east: final 1 for m1
       300ms  east delivers m1

    north
      delivered  m1: cover Mill Road  final 1  at 270ms

    east
      delivered  m1: cover Mill Road  final 1  at 300ms

    west
      no messages

    Overall order: m1

    """
}

test "a run that's stopped early says what each district needs, and what it hasn't heard" {
  events = """
    at 0s slow ben east 2s
    at 0s cover m1 from ana to north west: High Moor
    at 1ms cover m2 from ben to north east: Mill Road
    at 1ms slow ben north 50ms
    at 15ms crash ana
    at 20ms cover m3 from ben to east
    """
  expect play("north east west", events, "--until 100ms") == """
    north
      waiting  m1: cover High Moor  proposed 1  needs a district to take over from ana (down)
      waiting  m2: cover Mill Road  proposed 2  stuck behind m1, and needs the final timestamp from ben (slow link)

    east
      unheard  m2: cover Mill Road
      unheard  m3: cover

    west
      waiting  m1: cover High Moor  proposed 1  needs a district to take over from ana (down)

    Nothing was delivered.
    Stopped at 100ms, with 2 messages waiting and 1 unheard.

    """
}
