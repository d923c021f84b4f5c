// These tests run the real main on a simulated machine.
import server/scenarios { CommandResult, run_command, start_command, write_file }

const ring: Str = embed "../examples/ring.txt"
const sender_dies: Str = embed "../examples/sender-dies.txt"
const outage: Str = embed "../examples/outage.txt"

with scenarios

fn with_tool(scene: fn()) {
  scenarios.run(main, autostart: false, files: [("ring", ring), ("outage", outage)], scene)
}

fn run_tool(arguments: Str, input: Str) -> CommandResult {
  var ran = CommandResult {}
  with_tool(() => { ran = run_command(arguments, input: input) })
  ran
}

// Returns what the tool prints, on a run that has to succeed without a complaint.
fn output(arguments: Str, input: Str = "") -> Text {
  ran = run_tool(arguments, input)
  expect ran == CommandResult { stdout: ran.stdout }
  ran.stdout
}

// The three lines that come before a test's events.
fn cast(districts: Str) -> Text { "districts {districts}\ndispatchers ana ben\ndelay 10ms\n" }

fn play(districts: Str, events: Str, options: Str = "") -> Text {
  output(options, cast(districts) + events)
}

fn refusal(message: Str) -> CommandResult {
  CommandResult { exit_code: 2, stderr: "districts: {message}\n" }
}

test "a ring of requests is delivered in one order" {
  expect output("ring") == """
    north
      delivered  m1: cover Mill Road  final 2  at 240ms
      delivered  m3: cover High Moor  final 2  at 240ms

    east
      delivered  m1: cover Mill Road  final 2  at 170ms
      delivered  m2: cover the quay   final 2  at 240ms

    west
      delivered  m2: cover the quay   final 2  at 170ms
      delivered  m3: cover High Moor  final 2  at 240ms

    Overall order: m1, m2, m3

    """
}

test "the scenario can come from standard input" {
  expect output("", sender_dies)
    .contains("east\n  delivered  m1: cover Mill Road  final 1  at 540ms\n")
  expect output("", "") == "Nothing was delivered.\n"
}

test "--until shows a run partway through" {
  expect output("outage --until 5s")
    .ends_with("Overall order: m2\nStopped at 5s, with 2 messages waiting.\n")
  expect output("outage").ends_with("Overall order: m1, m2\n")
}

test "--trace comes before the report, and doesn't change it" {
  traced = output("outage --trace")
  expect traced.starts_with("      0s  west crashes\n      0s  ana sends m1\n")
  expect traced.ends_with("\n\n{output("outage")}")
}

test "a seed gives the same run each time, and another seed gives another" {
  expect output("outage --seed 7") == output("outage --seed 7")
  expect output("outage --seed 7") != output("outage --seed 8")
}

test "a message is counted as unheard while its sender is still trying" {
  events = """
    at 0ms cut ana north
    at 0ms cut ana east
    at 0ms cover m1 from ana to north east: Mill Road
    """
  expect play("north east", events, "--until 10s") == """
    north
      unheard  m1: cover Mill Road

    east
      unheard  m1: cover Mill Road

    Nothing was delivered.
    Stopped at 10s, with 0 messages waiting and 1 unheard.

    """
}

test "a message that died with its sender is counted as unheard, though the run is over" {
  events = """
    at 0ms cover m1 from ana to north east: Mill Road
    at 1s cut ana north
    at 1s cover m2 from ana to north: the quay
    at 2s crash ana
    """
  expect play("north east", events) == """
    north
      delivered  m1: cover Mill Road  final 1  at 30ms
      unheard    m2: cover the quay

    east
      delivered  m1: cover Mill Road  final 1  at 30ms

    Overall order: m1
    Stopped at 53s, with 0 messages waiting and 1 unheard.

    """
}

test "a message that's waiting at one district and unheard at another counts as waiting" {
  events = """
    at 0ms crash west
    at 0ms cover m1 from ana to north west: High Moor
    at 0ms cover m2 from ana to west: the ford
    at 1s cancel m2 from ben as c2
    """
  expect play("north east west", events, "--until 5s") == """
    north
      waiting  m1: cover High Moor  proposed 1  needs a proposal from west (down)

    east
      no messages

    west (down)
      unheard  m1: cover High Moor
      unheard  m2: cover the ford
      unheard  c2: cancel m2

    Nothing was delivered.
    Stopped at 5s, with 1 message waiting and 2 unheard.

    """
}

// North misses ana's announcement, and can't ask east for it.
const north_misses_the_final = """
  at 0ms cut north east
  at 0ms cover m1 from ana to north east: Mill Road
  at 15ms cut ana north
  at 25ms mend ana north
  """

test "the sender repeats a missed final timestamp to a district that's cut off from the other" {
  events = """
    {north_misses_the_final}
    at 1s cover m2 from ana to north: the quay
    """
  expect play("north east", events) == """
    north
      delivered  m1: cover Mill Road  final 1  at 510ms
      delivered  m2: cover the quay   final 2  at 1.03s

    east
      delivered  m1: cover Mill Road  final 1  at 30ms

    Overall order: m1, m2

    """
}

test "--trace shows the confirmations, and repeats only to a district that hasn't confirmed" {
  events = """
    at 0ms cover m1 from ana to north east: Mill Road
    at 15ms crash north
    at 100ms crash east
    at 700ms restart north
    """
  expect play("north east", events, "--trace") == """
          0s  ana sends m1
        10ms  ana -> north: ask about m1
        10ms  ana -> east: ask about m1
        15ms  north crashes
        20ms  north -> ana: propose 1 for m1
        20ms  east -> ana: propose 1 for m1
        30ms  ana -> north: final 1 for m1 (north is down)
        30ms  ana -> east: final 1 for m1
        30ms  east delivers m1
        40ms  east -> ana: confirm m1
       100ms  east crashes
       500ms  ana times out on m1, and repeats the final timestamp
       510ms  ana -> north: final 1 for m1 (north is down)
       700ms  north restarts
          1s  ana times out on m1, and repeats the final timestamp
       1.01s  ana -> north: final 1 for m1
       1.01s  north delivers m1
       1.02s  north -> ana: confirm m1

    north
      delivered  m1: cover Mill Road  final 1  at 1.01s

    east (down)
      delivered  m1: cover Mill Road  final 1  at 30ms

    Overall order: m1

    """
}

test "a sender that's told the final timestamp by a district passes it on at its next timeout" {
  events = """
    at 0ms cut ana east
    at 0ms cover m1 from ana to north east: Mill Road
    at 525ms cut north east
    at 1200ms mend ana east
    """
  expect play("north east", events) == """
    north
      delivered  m1: cover Mill Road  final 1  at 530ms

    east
      delivered  m1: cover Mill Road  final 1  at 1.51s

    Overall order: m1

    """
}

test "a crash ends a sender's repeats, even if it restarts" {
  events = """
    {north_misses_the_final}
    at 100ms crash ana
    at 200ms restart ana
    """
  expect play("north east", events, "--until 10s") == """
    north
      waiting  m1: cover Mill Road  proposed 1  needs a proposal from east (cut off)

    east
      delivered  m1: cover Mill Road  final 1  at 30ms

    Overall order: m1
    Stopped at 10s, with 1 message waiting.

    """
}

test "a district that missed the announcement needs the final timestamp from the sender" {
  events = """
    {north_misses_the_final}
    at 1s cover m2 from ana to north: the quay
    """
  expect play("north east", events, "--until 100ms") == """
    north
      waiting  m1: cover Mill Road  proposed 1  needs the final timestamp from ana

    east
      delivered  m1: cover Mill Road  final 1  at 30ms

    Overall order: m1
    Stopped at 100ms, with 1 message waiting.

    """
}

test "a district that has told no other drops a withdrawn message at once, and is freed" {
  events = """
    at 0ms crash west
    at 0ms cover m1 from ana to north west: High Moor
    at 100ms cover m2 from ben to north east: Mill Road
    at 200ms withdraw m1 from ana
    at 200ms withdraw m2 from ben
    at 300ms restart west
    """
  expect play("north east west", events, "--trace") == """
          0s  west crashes
          0s  ana sends m1
        10ms  ana -> north: ask about m1
        10ms  ana -> west: ask about m1 (west is down)
        20ms  north -> ana: propose 1 for m1
       100ms  ben sends m2
       110ms  ben -> north: ask about m2
       110ms  ben -> east: ask about m2
       120ms  north -> ben: propose 2 for m2
       120ms  east -> ben: propose 1 for m2
       130ms  ben -> north: final 2 for m2
       130ms  ben -> east: final 2 for m2
       130ms  east delivers m2
       140ms  north -> ben: confirm m2
       140ms  east -> ben: confirm m2
       200ms  ana withdraws m1
       200ms  ben is too late to withdraw m2
       210ms  ana -> north: seal m1
       210ms  north drops m1
       210ms  north delivers m2
       210ms  ana -> west: seal m1 (west is down)
       220ms  north -> ana: withdrawn m1
       300ms  west restarts
       500ms  ana times out on m1, and repeats the withdrawal
       510ms  ana -> north: withdrawn m1
       510ms  ana -> west: withdrawn m1
       510ms  west drops m1
       520ms  north -> ana: confirm m1
       520ms  west -> ana: confirm m1

    north
      delivered  m2: cover Mill Road  final 2  at 210ms
      withdrawn  m1: cover High Moor

    east
      delivered  m2: cover Mill Road  final 2  at 130ms

    west
      withdrawn  m1: cover High Moor

    Overall order: m2
    Withdrawn: m1

    """
}

test "districts that have sealed a message finish its withdrawal without the sender" {
  events = """
    at 0ms crash west
    at 0ms cover m1 from ana to north east west: High Moor
    at 100ms cover m2 from ben to east: Mill Road
    at 600ms withdraw m1 from ana
    at 605ms crash ana
    """
  expect play("north east west", events, "--trace") == """
          0s  west crashes
          0s  ana sends m1
        10ms  ana -> north: ask about m1
        10ms  ana -> east: ask about m1
        10ms  ana -> west: ask about m1 (west is down)
        20ms  north -> ana: propose 1 for m1
        20ms  east -> ana: propose 1 for m1
       100ms  ben sends m2
       110ms  ben -> east: ask about m2
       120ms  east -> ben: propose 2 for m2
       130ms  ben -> east: final 2 for m2
       140ms  east -> ben: confirm m2
       500ms  ana times out on m1, and asks around
       510ms  north times out on m1, and asks around
       510ms  east times out on m1, and asks around
       510ms  ana -> north: ask about m1
       510ms  ana -> east: ask about m1
       510ms  ana -> west: ask about m1 (west is down)
       510ms  north -> north: ask about m1
       510ms  east -> east: ask about m1
       510ms  north -> north: propose 1 for m1
       510ms  east -> east: propose 1 for m1
       520ms  north -> east: ask about m1
       520ms  north -> west: ask about m1 (west is down)
       520ms  east -> north: ask about m1
       520ms  east -> west: ask about m1 (west is down)
       520ms  north -> ana: propose 1 for m1
       520ms  east -> ana: propose 1 for m1
       530ms  east -> north: propose 1 for m1
       530ms  north -> east: propose 1 for m1
       600ms  ana withdraws m1
       605ms  ana crashes
       610ms  ana -> north: seal m1
       610ms  ana -> east: seal m1
       610ms  ana -> west: seal m1 (west is down)
       620ms  north -> ana: sealed m1, told east (ana is down)
       620ms  east -> ana: sealed m1, told north (ana is down)
       1.01s  north times out on m1, and asks around
       1.01s  east times out on m1, and asks around
       1.01s  north -> north: seal m1
       1.01s  east -> east: seal m1
       1.01s  north -> north: sealed m1, told east
       1.01s  east -> east: sealed m1, told north
       1.02s  north -> east: seal m1
       1.02s  north -> west: seal m1 (west is down)
       1.02s  east -> north: seal m1
       1.02s  east -> west: seal m1 (west is down)
       1.03s  east -> north: sealed m1, told north
       1.03s  north -> east: sealed m1, told east
       1.03s  north -> north: withdrawn m1
       1.03s  north drops m1
       1.03s  east -> east: withdrawn m1
       1.03s  east drops m1
       1.03s  east delivers m2
       1.04s  north -> east: withdrawn m1
       1.04s  north -> west: withdrawn m1 (west is down)
       1.04s  east -> north: withdrawn m1
       1.04s  east -> west: withdrawn m1 (west is down)

    north
      withdrawn  m1: cover High Moor

    east
      delivered  m2: cover Mill Road  final 2  at 1.03s
      withdrawn  m1: cover High Moor

    west (down)
      unheard  m1: cover High Moor

    Overall order: m2
    Withdrawn: m1

    """
}

// West works out m1's final timestamp and delivers it, but dies before anyone else hears of that.
const west_delivers_and_dies = """
  at 0ms slow ana north 100ms
  at 0ms cover m1 from ana to north west: High Moor
  at 5ms cut ana west
  at 525ms cut north west
  at 1s crash west
  at 1s cover m2 from ben to north: Mill Road
  at 2s withdraw m1 from ana
  at 3s crash north
  at 3200ms restart north
  """

test "a sealed message waits for a dead district that may have delivered it" {
  expect play("north west", west_delivers_and_dies, "--until 5s") == """
    north
      waiting  m1: cover High Moor  sealed 1  needs an answer from west (down)
      waiting  m2: cover Mill Road  final 2   stuck behind m1

    west (down)
      delivered  m1: cover High Moor  final 1  at 530ms

    Overall order: m1
    Stopped at 5s, with 2 messages waiting.

    """
}

test "a sealed message is delivered once the district that delivered it is back" {
  events = """
    {west_delivers_and_dies}
    at 5s mend north west
    at 5s mend ana west
    at 5s restart west
    """
  expect play("north west", events) == """
    north
      delivered  m1: cover High Moor  final 1  at 5.22s
      delivered  m2: cover Mill Road  final 2  at 5.22s

    west
      delivered  m1: cover High Moor  final 1  at 530ms

    Overall order: m1, m2

    """
}

test "a final timestamp that a district has just worked out beats a withdrawal" {
  events = """
    at 0ms cut ana west
    at 0ms cover m1 from ana to north west: High Moor
    at 100ms slow ana north 5ms
    at 525ms withdraw m1 from ana
    at 600ms mend ana west
    """
  expect play("north west", events) == """
    north
      delivered  m1: cover High Moor  final 1  at 530ms

    west
      delivered  m1: cover High Moor  final 1  at 540ms

    Overall order: m1

    """
}

test "a withdrawn request takes its cancellations with it" {
  events = """
    at 0ms cut ana west
    at 0ms cut north west
    at 0ms cover m1 from ana to north west: High Moor
    at 100ms cancel m1 from ben as c1
    at 200ms cover m2 from ben to north: Mill Road
    at 1200ms withdraw m1 from ana
    at 2s cancel m1 from ana as c2
    """
  expect play("north west", events, "--until 3s") == """
    north
      delivered  m2: cover Mill Road  final 3  at 1.21s
      withdrawn  m1: cover High Moor
      withdrawn  c1: cancel m1
      withdrawn  c2: cancel m1

    west
      waiting  m1: cover High Moor  proposed 1  needs a proposal from north (cut off)
      waiting  c1: cancel m1        final 2     stuck behind m1
      unheard  c2: cancel m1

    Overall order: m2
    Withdrawn: m1, c1, c2
    Stopped at 3s, with 2 messages waiting.

    """
}

test "a withdrawn cancellation leaves its request standing" {
  events = """
    at 0ms cover m1 from ana to north east west: High Moor
    at 100ms crash west
    at 200ms cancel m1 from ben as c1
    at 300ms cover m2 from ana to north east: Mill Road
    at 2s withdraw c1 from ben
    """
  expect play("north east west", events, "--until 5s") == """
    north
      delivered  m1: cover High Moor  final 1  at 30ms
      delivered  m2: cover Mill Road  final 3  at 2.03s
      withdrawn  c1: cancel m1

    east
      delivered  m1: cover High Moor  final 1  at 30ms
      delivered  m2: cover Mill Road  final 3  at 2.03s
      withdrawn  c1: cancel m1

    west (down)
      delivered  m1: cover High Moor  final 1  at 30ms
      unheard    c1: cancel m1

    Overall order: m1, m2
    Withdrawn: c1
    Stopped at 5s, with 0 messages waiting.

    """
}

test "a sender that has crashed since can't withdraw a message" {
  events = """
    at 0ms crash west
    at 0ms cover m1 from ana to north west: High Moor
    at 1s crash ana
    at 2s restart ana
    at 3s withdraw m1 from ana
    """
  expect run_tool("", cast("north west") + events)
    == refusal("line 8: ana has crashed since sending m1")
}

test "a cancellation goes to just the districts that it names, in the order written" {
  events = """
    at 0ms cover m1 from ana to north east west: High Moor
    at 1s cancel m1 from ana as c1 to west east
    """
  expect play("north east west", events, "--trace") == """
          0s  ana sends m1
        10ms  ana -> north: ask about m1
        10ms  ana -> east: ask about m1
        10ms  ana -> west: ask about m1
        20ms  north -> ana: propose 1 for m1
        20ms  east -> ana: propose 1 for m1
        20ms  west -> ana: propose 1 for m1
        30ms  ana -> north: final 1 for m1
        30ms  north delivers m1
        30ms  ana -> east: final 1 for m1
        30ms  east delivers m1
        30ms  ana -> west: final 1 for m1
        30ms  west delivers m1
        40ms  north -> ana: confirm m1
        40ms  east -> ana: confirm m1
        40ms  west -> ana: confirm m1
          1s  ana sends c1
       1.01s  ana -> west: ask about c1
       1.01s  ana -> east: ask about c1
       1.02s  west -> ana: propose 2 for c1
       1.02s  east -> ana: propose 2 for c1
       1.03s  ana -> west: final 2 for c1
       1.03s  west delivers c1
       1.03s  ana -> east: final 2 for c1
       1.03s  east delivers c1
       1.04s  west -> ana: confirm c1
       1.04s  east -> ana: confirm c1

    north
      delivered  m1: cover High Moor  final 1  at 30ms

    east
      delivered  m1: cover High Moor  final 1  at 30ms
      delivered  c1: cancel m1        final 2  at 1.03s

    west
      delivered  m1: cover High Moor  final 1  at 30ms
      delivered  c1: cancel m1        final 2  at 1.03s

    Overall order: m1, c1

    """
}

test "a cancellation doesn't wait for a district that it leaves out" {
  events = """
    at 0ms cover m1 from ana to north east west: High Moor
    at 10s crash north
    at 20s cancel m1 from ben as c1 to east west
    at 30s cover m2 from ben to east: Mill Road
    """
  expect play("north east west", events) == """
    north (down)
      delivered  m1: cover High Moor  final 1  at 30ms

    east
      delivered  m1: cover High Moor  final 1  at 30ms
      delivered  c1: cancel m1        final 2  at 20.03s
      delivered  m2: cover Mill Road  final 3  at 30.03s

    west
      delivered  m1: cover High Moor  final 1  at 30ms
      delivered  c1: cancel m1        final 2  at 20.03s

    Overall order: m1, c1, m2

    """
}

test "a request can be canceled again, at the same districts or at others" {
  events = """
    at 0ms cover m1 from ana to north east west: High Moor
    at 1s cover m2 from ben to north: the quay
    at 2s cover m3 from ben to north: the ford
    at 3s cancel m1 from ana as c1 to west
    at 4s cancel m1 from ben as c2 to east west
    at 5s cancel m1 from ana as c3
    at 6s cancel m2 from ben as c4 to north
    """
  expect play("north east west", events) == """
    north
      delivered  m1: cover High Moor  final 1  at 30ms
      delivered  m2: cover the quay   final 2  at 1.03s
      delivered  m3: cover the ford   final 3  at 2.03s
      delivered  c3: cancel m1        final 4  at 5.03s
      delivered  c4: cancel m2        final 5  at 6.03s

    east
      delivered  m1: cover High Moor  final 1  at 30ms
      delivered  c2: cancel m1        final 3  at 4.03s
      delivered  c3: cancel m1        final 4  at 5.03s

    west
      delivered  m1: cover High Moor  final 1  at 30ms
      delivered  c1: cancel m1        final 2  at 3.03s
      delivered  c2: cancel m1        final 3  at 4.03s
      delivered  c3: cancel m1        final 4  at 5.03s

    Overall order: m1, m2, c1, m3, c2, c3, c4

    """
}

test "a cancellation is taken over among its own districts" {
  events = """
    at 0ms cover m1 from ana to north east west: High Moor
    at 900ms crash west
    at 1s cancel m1 from ben as c1 to east west
    at 1005ms crash ben
    at 1100ms cover m2 from ana to north east: Mill Road
    """
  expect play("north east west", events, "--trace --until 1600ms") == """
          0s  ana sends m1
        10ms  ana -> north: ask about m1
        10ms  ana -> east: ask about m1
        10ms  ana -> west: ask about m1
        20ms  north -> ana: propose 1 for m1
        20ms  east -> ana: propose 1 for m1
        20ms  west -> ana: propose 1 for m1
        30ms  ana -> north: final 1 for m1
        30ms  north delivers m1
        30ms  ana -> east: final 1 for m1
        30ms  east delivers m1
        30ms  ana -> west: final 1 for m1
        30ms  west delivers m1
        40ms  north -> ana: confirm m1
        40ms  east -> ana: confirm m1
        40ms  west -> ana: confirm m1
       900ms  west crashes
          1s  ben sends c1
      1.005s  ben crashes
       1.01s  ben -> east: ask about c1
       1.01s  ben -> west: ask about c1 (west is down)
       1.02s  east -> ben: propose 2 for c1 (ben is down)
        1.1s  ana sends m2
       1.11s  ana -> north: ask about m2
       1.11s  ana -> east: ask about m2
       1.12s  north -> ana: propose 2 for m2
       1.12s  east -> ana: propose 3 for m2
       1.13s  ana -> north: final 3 for m2
       1.13s  north delivers m2
       1.13s  ana -> east: final 3 for m2
       1.14s  north -> ana: confirm m2
       1.14s  east -> ana: confirm m2
       1.51s  east times out on c1, and asks around
       1.51s  east -> east: ask about c1
       1.51s  east -> east: propose 2 for c1
       1.52s  east -> west: ask about c1 (west is down)

    north
      delivered  m1: cover High Moor  final 1  at 30ms
      delivered  m2: cover Mill Road  final 3  at 1.13s

    east
      delivered  m1: cover High Moor  final 1     at 30ms
      waiting    c1: cancel m1        proposed 2  needs a proposal from west (down)
      waiting    m2: cover Mill Road  final 3     stuck behind c1

    west (down)
      delivered  m1: cover High Moor  final 1  at 30ms
      unheard    c1: cancel m1

    Overall order: m1, m2
    Stopped at 1.6s, with 2 messages waiting.

    """
}

test "a cancellation is withdrawn among its own districts" {
  events = """
    at 0ms cover m1 from ana to north east west: High Moor
    at 1s crash west
    at 2s cancel m1 from ben as c1 to east west
    at 3s withdraw c1 from ben
    at 4s cancel m1 from ben as c2 to east
    at 5s restart west
    """
  expect play("north east west", events) == """
    north
      delivered  m1: cover High Moor  final 1  at 30ms

    east
      delivered  m1: cover High Moor  final 1  at 30ms
      delivered  c2: cancel m1        final 3  at 4.03s
      withdrawn  c1: cancel m1

    west
      delivered  m1: cover High Moor  final 1  at 30ms
      withdrawn  c1: cancel m1

    Overall order: m1, c2
    Withdrawn: c1

    """
}

test "a withdrawn request's cancellation only has a row where it was addressed" {
  events = """
    at 0ms cover m1 from ana to north east west: High Moor
    at 5ms withdraw m1 from ana
    at 1s cancel m1 from ben as c1 to east
    """
  expect play("north east west", events) == """
    north
      withdrawn  m1: cover High Moor

    east
      withdrawn  m1: cover High Moor
      withdrawn  c1: cancel m1

    west
      withdrawn  m1: cover High Moor

    Nothing was delivered.
    Withdrawn: m1, c1

    """
}

test "a cancellation can't name a district that its request didn't go to" {
  events = """
    at 0ms cover m1 from ana to north east: Mill Road
    at 1s cancel m1 from ana as c1 to east
    at 2s cancel m1 from ana as c2 to north west
    """
  expect run_tool("", cast("north east west") + events) == refusal("line 6: m1 wasn't sent to west")
}

test "a cancellation can't name a district twice" {
  events = """
    at 0ms cover m1 from ana to north east west: High Moor
    at 1s cancel m1 from ana as c1 to east west
    at 2s cancel m1 from ana as c2 to north north
    """
  expect run_tool("", cast("north east west") + events)
    == refusal("line 6: a district is addressed twice")
}

// North is busy, so m1's final timestamp is 4, which is more than east proposes for what comes
// next.
const request_to_busy_north = """
  at 0s cover a from ana to north
  at 0s cover b from ana to north
  at 0s cover c from ana to north
  at 1s cover m1 from ana to north east west
  """

test "a stuck cancellation holds up neither its request nor a call that's ahead of that" {
  events = """
    {request_to_busy_north}
    at 1005ms cancel m1 from ben as c1 to east west
    at 1006ms cover m2 from ana to east
    at 1012ms crash west
    """
  expect play("north east west", events) == """
    north
      delivered  a: cover   final 1  at 30ms
      delivered  b: cover   final 2  at 30ms
      delivered  c: cover   final 3  at 30ms
      delivered  m1: cover  final 4  at 1.03s

    east
      delivered  m2: cover      final 3     at 1.036s
      delivered  m1: cover      final 4     at 1.036s
      waiting    c1: cancel m1  proposed 2  needs a proposal from west (down)

    west (down)
      waiting  m1: cover      proposed 1  needs west to restart
      unheard  c1: cancel m1

    Overall order: a, b, c, m2, m1
    Stopped at 52.012s, with 2 messages waiting.

    """
}

test "a stuck cancellation to all the districts holds up only the calls behind it" {
  events = """
    {request_to_busy_north}
    at 1005ms cancel m1 from ben as c1
    at 1006ms cover m2 from ana to east
    at 1012ms crash west
    at 2s cover m3 from ana to east
    """
  expect play("north east west", events, "--until 5s") == """
    north
      delivered  a: cover       final 1     at 30ms
      delivered  b: cover       final 2     at 30ms
      delivered  c: cover       final 3     at 30ms
      delivered  m1: cover      final 4     at 1.03s
      waiting    c1: cancel m1  proposed 5  needs a proposal from west (down)

    east
      delivered  m2: cover      final 3     at 1.036s
      delivered  m1: cover      final 4     at 1.036s
      waiting    c1: cancel m1  proposed 2  needs a proposal from west (down)
      waiting    m3: cover      final 5     stuck behind c1

    west (down)
      waiting  m1: cover      proposed 1  needs west to restart
      unheard  c1: cancel m1

    Overall order: a, b, c, m2, m1
    Stopped at 5s, with 3 messages waiting.

    """
}

test "a cancellation keeps its place after a restart, and wins a tie with a later call" {
  events = """
    {request_to_busy_north}
    at 1005ms cancel m1 from ben as c1 to east west
    at 1006ms cover m2 from ana to east
    at 1007ms cover m3 from ana to east
    at 1012ms crash west
    at 2s crash east
    at 3s restart east
    at 10s restart west
    """
  expect play("north east west", events) == """
    north
      delivered  a: cover   final 1  at 30ms
      delivered  b: cover   final 2  at 30ms
      delivered  c: cover   final 3  at 30ms
      delivered  m1: cover  final 4  at 1.03s

    east
      delivered  m2: cover      final 3  at 1.036s
      delivered  m1: cover      final 4  at 1.036s
      delivered  c1: cancel m1  final 2  at 10.02s
      delivered  m3: cover      final 4  at 10.02s

    west
      delivered  m1: cover      final 4  at 10.01s
      delivered  c1: cancel m1  final 2  at 10.03s

    Overall order: a, b, c, m2, m1, c1, m3

    """
}

test "a waiting cancellation's row is behind its request's, and shows its own proposal" {
  events = """
    {request_to_busy_north}
    at 1005ms cancel m1 from ben as c1 to east west
    at 1006ms cover m2 from ana to east west
    at 1012ms crash west
    """
  expect play("north east west", events, "--until 5s") == """
    north
      delivered  a: cover   final 1  at 30ms
      delivered  b: cover   final 2  at 30ms
      delivered  c: cover   final 3  at 30ms
      delivered  m1: cover  final 4  at 1.03s

    east
      waiting  m2: cover      proposed 3  needs a proposal from west (down)
      waiting  m1: cover      final 4     stuck behind m2
      waiting  c1: cancel m1  proposed 2  stuck behind m2, and needs a proposal from west (down)

    west (down)
      waiting  m1: cover      proposed 1  needs west to restart
      unheard  c1: cancel m1
      unheard  m2: cover

    Overall order: a, b, c, m1
    Stopped at 5s, with 3 messages waiting.

    """
}

test "a lone carriage return ends a request's text" {
  events = """
    at 0s cover m1 from ana to north east: Mill Road\rat 1s cancel m1 from ana as c1
    """
  expect play("north east west", events) == """
    north
      delivered  m1: cover Mill Road  final 1  at 30ms
      delivered  c1: cancel m1        final 2  at 1.03s

    east
      delivered  m1: cover Mill Road  final 1  at 30ms
      delivered  c1: cancel m1        final 2  at 1.03s

    west
      no messages

    Overall order: m1, c1

    """
}

test "a lone carriage return ends a comment, and every other kind of line" {
  input = """
    # A quiet night
    districts north
    dispatchers ana
    delay 1s
    delay 10ms
    at 0s cover m1 from ana to north
    districts east
    at 1s cover m2 from ana to north east

    """.replace("\n", "\r")
  expect output("", input) == """
    north
      delivered  m1: cover  final 1  at 30ms
      delivered  m2: cover  final 2  at 1.03s

    east
      delivered  m2: cover  final 2  at 1.03s

    Overall order: m1, m2

    """
}

const late_setting = "settings hold for the whole run, and go before the events"

test "a setting among the events is refused" {
  events = """
    at 0s cover m1 from ana to north east
    loss 100%
    at 1h cover m2 from ana to north east
    """
  expect run_tool("", cast("north east west") + events) == refusal("line 5: {late_setting}")
}

test "a setting after the last event is refused, with its line among mixed endings" {
  input = "districts north\r\ndispatchers ana\r\rat 0s cover m1 from ana to north\r\ntimeout 1s\n"
  expect run_tool("", input) == refusal("line 5: {late_setting}")
}

test "bad input is refused" {
  with_tool(() => {
    write_file("binary", [0xff, 0xfe])
    expect run_command("x") == refusal("\"x\": no such file or folder")
    expect run_command("binary") == refusal("the scenario isn't UTF-8")
    expect run_command("", input: "\nat 0s crash ana")
      == refusal("line 2: ana hasn't been declared")
    expect run_command("ring --until=-1s").exit_code == 2
    expect run_command("--help").stdout.contains("usage")
  })
}

test "a reader that goes away ends the tool with 141" {
  with_tool(() => {
    process = start_command("ring")
    process.close_output()
    expect process.wait_for_exit(1m) == 141
  })
}
