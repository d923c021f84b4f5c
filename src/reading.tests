// Runs the command on scenarios that have unusual line endings, or lines out of place.
import server/scenarios
import ./main { cast, output, play, refusal, run_tool }

with scenarios

test "a lone carriage return ends a request's text" {
  events = """
    at 0s cover m1 from ana to north east: Mill Road\rat 1s cancel m1 from ana as c1
    """
  expect play("north east west", events) == """
    north
      delivered  m1: cover Mill Road  final 1  at 30ms
      delivered  c1: cancel m1        final 2  at 1.03s

    east
      delivered  m1: cover Mill Road  final 1  at 30ms
      delivered  c1: cancel m1        final 2  at 1.03s

    west
      no messages

    Overall order: m1, c1

    """
}

test "a lone carriage return ends a comment, and every other kind of line" {
  input = """
    # A quiet night
    districts north
    dispatchers ana
    delay 1s
    delay 10ms
    at 0s cover m1 from ana to north
    districts east
    at 1s cover m2 from ana to north east

    """.replace("\n", "\r")
  expect output("", input) == """
    north
      delivered  m1: cover  final 1  at 30ms
      delivered  m2: cover  final 2  at 1.03s

    east
      delivered  m2: cover  final 2  at 1.03s

    Overall order: m1, m2

    """
}

const late_setting = "settings hold for the whole run, and go before the events"

test "a setting among the events is refused" {
  events = """
    at 0s cover m1 from ana to north east
    loss 100%
    at 1h cover m2 from ana to north east
    """
  expect run_tool("", cast("north east west") + events) == refusal("line 5: {late_setting}")
}

test "a setting after the last event is refused, with its line among mixed endings" {
  input = "districts north\r\ndispatchers ana\r\rat 0s cover m1 from ana to north\r\ntimeout 1s\n"
  expect run_tool("", input) == refusal("line 5: {late_setting}")
}

test "an event that's earlier than the one above it is refused" {
  events = """
    at 2s cover m1 from ana to north
    at 1s cancel m1 from ben as c1
    """
  expect run_tool("", cast("north east west") + events)
    == refusal("line 5: this event is earlier than the one above it")
}
