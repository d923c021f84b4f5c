// Runs the command on messages that some or all of their districts never hear of.
import server/scenarios
import ./main { play }

with scenarios

test "a message is counted as unheard while its sender is still trying" {
  events = """
    at 0ms cut ana north
    at 0ms cut ana east
    at 0ms cover m1 from ana to north east: Mill Road
    """
  expect play("north east", events, "--until 10s") == """
    north
      unheard  m1: cover Mill Road

    east
      unheard  m1: cover Mill Road

    Nothing was delivered.
    Stopped at 10s, with 0 messages waiting and 1 unheard.

    """
}

test "a message that died with its sender is counted as unheard, though the run is over" {
  events = """
    at 0ms cover m1 from ana to north east: Mill Road
    at 1s cut ana north
    at 1s cover m2 from ana to north: the quay
    at 2s crash ana
    """
  expect play("north east", events) == """
    north
      delivered  m1: cover Mill Road  final 1  at 30ms
      unheard    m2: cover the quay

    east
      delivered  m1: cover Mill Road  final 1  at 30ms

    Overall order: m1
    Stopped at 53s, with 0 messages waiting and 1 unheard.

    """
}

test "a message that's waiting at one district and unheard at another counts as waiting" {
  events = """
    at 0ms crash west
    at 0ms cover m1 from ana to north west: High Moor
    at 0ms cover m2 from ana to west: the ford
    at 1s cancel m2 from ben as c2
    """
  expect play("north east west", events, "--until 5s") == """
    north
      waiting  m1: cover High Moor  proposed 1  needs a proposal from west (down)

    east
      no messages

    west (down)
      unheard  m1: cover High Moor
      unheard  m2: cover the ford
      unheard  c2: cancel m2

    Nothing was delivered.
    Stopped at 5s, with 1 message waiting and 2 unheard.

    """
}
