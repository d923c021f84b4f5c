// Runs the command on messages that their senders withdraw.
import server/scenarios
import ./main { cast, play, refusal, run_tool }

with scenarios

test "a district that has told no other drops a withdrawn message at once, and is freed" {
  events = """
    at 0ms crash west
    at 0ms cover m1 from ana to north west: High Moor
    at 100ms cover m2 from ben to north east: Mill Road
    at 200ms withdraw m1 from ana
    at 200ms withdraw m2 from ben
    at 300ms restart west
    """
  expect play("north east west", events, "--trace") == """
          0s  west crashes
          0s  ana sends m1
        10ms  ana -> north: ask about m1
        10ms  ana -> west: ask about m1 (west is down)
        20ms  north -> ana: propose 1 for m1
       100ms  ben sends m2
       110ms  ben -> north: ask about m2
       110ms  ben -> east: ask about m2
       120ms  north -> ben: propose 2 for m2
       120ms  east -> ben: propose 1 for m2
       130ms  ben -> north: final 2 for m2
       130ms  ben -> east: final 2 for m2
       130ms  east delivers m2
       140ms  north -> ben: confirm m2
       140ms  east -> ben: confirm m2
       200ms  ana withdraws m1
       200ms  ben is too late to withdraw m2
       210ms  ana -> north: seal m1
       210ms  north drops m1
       210ms  north delivers m2
       210ms  ana -> west: seal m1 (west is down)
       220ms  north -> ana: withdrawn m1
       300ms  west restarts
       500ms  ana times out on m1, and repeats the withdrawal
       510ms  ana -> north: withdrawn m1
       510ms  ana -> west: withdrawn m1
       510ms  west drops m1
       520ms  north -> ana: confirm m1
       520ms  west -> ana: confirm m1

    north
      delivered  m2: cover Mill Road  final 2  at 210ms
      withdrawn  m1: cover High Moor

    east
      delivered  m2: cover Mill Road  final 2  at 130ms

    west
      withdrawn  m1: cover High Moor

    Overall order: m2
    Withdrawn: m1

    """
}

test "districts that have sealed a message finish its withdrawal without the sender" {
  events = """
    at 0ms crash west
    at 0ms cover m1 from ana to north east west: High Moor
    at 100ms cover m2 from ben to east: Mill Road
    at 600ms withdraw m1 from ana
    at 605ms crash ana
    """
  expect play("north east west", events, "--trace") == """
          0s  west crashes
          0s  ana sends m1
        10ms  ana -> north: ask about m1
        10ms  ana -> east: ask about m1
        10ms  ana -> west: ask about m1 (west is down)
        20ms  north -> ana: propose 1 for m1
        20ms  east -> ana: propose 1 for m1
       100ms  ben sends m2
       110ms  ben -> east: ask about m2
       120ms  east -> ben: propose 2 for m2
       130ms  ben -> east: final 2 for m2
       140ms  east -> ben: confirm m2
       500ms  ana times out on m1, and asks around
       510ms  north times out on m1, and asks around
       510ms  east times out on m1, and asks around
       510ms  ana -> north: ask about m1
       510ms  ana -> east: ask about m1
       510ms  ana -> west: ask about m1 (west is down)
       510ms  north -> north: ask about m1
       510ms  east -> east: ask about m1
       510ms  north -> north: propose 1 for m1
       510ms  east -> east: propose 1 for m1
       520ms  north -> east: ask about m1
       520ms  north -> west: ask about m1 (west is down)
       520ms  east -> north: ask about m1
       520ms  east -> west: ask about m1 (west is down)
       520ms  north -> ana: propose 1 for m1
       520ms  east -> ana: propose 1 for m1
       530ms  east -> north: propose 1 for m1
       530ms  north -> east: propose 1 for m1
       600ms  ana withdraws m1
       605ms  ana crashes
       610ms  ana -> north: seal m1
       610ms  ana -> east: seal m1
       610ms  ana -> west: seal m1 (west is down)
       620ms  north -> ana: sealed m1, told east (ana is down)
       620ms  east -> ana: sealed m1, told north (ana is down)
       1.01s  north times out on m1, and asks around
       1.01s  east times out on m1, and asks around
       1.01s  north -> north: seal m1
       1.01s  east -> east: seal m1
       1.01s  north -> north: sealed m1, told east
       1.01s  east -> east: sealed m1, told north
       1.02s  north -> east: seal m1
       1.02s  north -> west: seal m1 (west is down)
       1.02s  east -> north: seal m1
       1.02s  east -> west: seal m1 (west is down)
       1.03s  east -> north: sealed m1, told north
       1.03s  north -> east: sealed m1, told east
       1.03s  north -> north: withdrawn m1
       1.03s  north drops m1
       1.03s  east -> east: withdrawn m1
       1.03s  east drops m1
       1.03s  east delivers m2
       1.04s  north -> east: withdrawn m1
       1.04s  north -> west: withdrawn m1 (west is down)
       1.04s  east -> north: withdrawn m1
       1.04s  east -> west: withdrawn m1 (west is down)

    north
      withdrawn  m1: cover High Moor

    east
      delivered  m2: cover Mill Road  final 2  at 1.03s
      withdrawn  m1: cover High Moor

    west (down)
      unheard  m1: cover High Moor

    Overall order: m2
    Withdrawn: m1

    """
}

// West works out m1's final timestamp and delivers it, but dies before anyone else hears of that.
const west_delivers_and_dies = """
  at 0ms slow ana north 100ms
  at 0ms cover m1 from ana to north west: High Moor
  at 5ms cut ana west
  at 525ms cut north west
  at 1s crash west
  at 1s cover m2 from ben to north: Mill Road
  at 2s withdraw m1 from ana
  at 3s crash north
  at 3200ms restart north
  """

test "a sealed message waits for a dead district that may have delivered it" {
  expect play("north west", west_delivers_and_dies, "--until 5s") == """
    north
      waiting  m1: cover High Moor  sealed 1  needs an answer from west (down)
      waiting  m2: cover Mill Road  final 2   stuck behind m1

    west (down)
      delivered  m1: cover High Moor  final 1  at 530ms

    Overall order: m1
    Stopped at 5s, with 2 messages waiting.

    """
}

test "a sealed message is delivered once the district that delivered it is back" {
  events = """
    {west_delivers_and_dies}
    at 5s mend north west
    at 5s mend ana west
    at 5s restart west
    """
  expect play("north west", events) == """
    north
      delivered  m1: cover High Moor  final 1  at 5.22s
      delivered  m2: cover Mill Road  final 2  at 5.22s

    west
      delivered  m1: cover High Moor  final 1  at 530ms

    Overall order: m1, m2

    """
}

test "a final timestamp that a district has just worked out beats a withdrawal" {
  events = """
    at 0ms cut ana west
    at 0ms cover m1 from ana to north west: High Moor
    at 100ms slow ana north 5ms
    at 525ms withdraw m1 from ana
    at 600ms mend ana west
    """
  expect play("north west", events) == """
    north
      delivered  m1: cover High Moor  final 1  at 530ms

    west
      delivered  m1: cover High Moor  final 1  at 540ms

    Overall order: m1

    """
}

test "a withdrawn request takes its cancellations with it" {
  events = """
    at 0ms cut ana west
    at 0ms cut north west
    at 0ms cover m1 from ana to north west: High Moor
    at 100ms cancel m1 from ben as c1
    at 200ms cover m2 from ben to north: Mill Road
    at 1200ms withdraw m1 from ana
    at 2s cancel m1 from ana as c2
    """
  expect play("north west", events, "--until 3s") == """
    north
      delivered  m2: cover Mill Road  final 3  at 1.21s
      withdrawn  m1: cover High Moor
      withdrawn  c1: cancel m1
      withdrawn  c2: cancel m1

    west
      waiting  m1: cover High Moor  proposed 1  needs a proposal from north (cut off)
      waiting  c1: cancel m1        final 2     stuck behind m1
      unheard  c2: cancel m1

    Overall order: m2
    Withdrawn: m1, c1, c2
    Stopped at 3s, with 2 messages waiting.

    """
}

test "a withdrawn cancellation leaves its request standing" {
  events = """
    at 0ms cover m1 from ana to north east west: High Moor
    at 100ms crash west
    at 200ms cancel m1 from ben as c1
    at 300ms cover m2 from ana to north east: Mill Road
    at 2s withdraw c1 from ben
    """
  expect play("north east west", events, "--until 5s") == """
    north
      delivered  m1: cover High Moor  final 1  at 30ms
      delivered  m2: cover Mill Road  final 3  at 2.03s
      withdrawn  c1: cancel m1

    east
      delivered  m1: cover High Moor  final 1  at 30ms
      delivered  m2: cover Mill Road  final 3  at 2.03s
      withdrawn  c1: cancel m1

    west (down)
      delivered  m1: cover High Moor  final 1  at 30ms
      unheard    c1: cancel m1

    Overall order: m1, m2
    Withdrawn: c1
    Stopped at 5s, with 0 messages waiting.

    """
}

test "withdrawing a cancellation leaves the lost request that it brought back" {
  events = """
    at 0s cut ana north
    at 0s cut ana east
    at 0s cover m1 from ana to north east: Mill Road
    at 1s crash ana
    at 2s cancel m1 from ben as c1
    at 2005ms withdraw c1 from ben
    """
  expect play("north east west", events) == """
    north
      delivered  m1: cover Mill Road  final 1  at 2.53s
      withdrawn  c1: cancel m1

    east
      delivered  m1: cover Mill Road  final 1  at 2.53s
      withdrawn  c1: cancel m1

    west
      no messages

    Overall order: m1
    Withdrawn: c1

    """
}

test "a cancellation brings back a request to districts that missed its withdrawal" {
  events = """
    at 0s cut ana east
    at 0s cut ana west
    at 0s cover m1 from ana to north east west: High Moor
    at 100ms withdraw m1 from ana
    at 1s crash ana
    at 1s crash north
    at 2s cancel m1 from ben as c1 to east west
    at 4s cover m2 from ben to east west: the quay
    """
  expect play("north east west", events, "--until 10s") == """
    north (down)
      withdrawn  m1: cover High Moor

    east
      waiting  m1: cover High Moor  proposed 1  needs a proposal from north (down)
      waiting  c1: cancel m1        final 2     stuck behind m1
      waiting  m2: cover the quay   final 3     stuck behind m1

    west
      waiting  m1: cover High Moor  proposed 1  needs a proposal from north (down)
      waiting  c1: cancel m1        final 2     stuck behind m1
      waiting  m2: cover the quay   final 3     stuck behind m1

    Nothing was delivered.
    Withdrawn: m1
    Stopped at 10s, with 3 messages waiting.

    """
}

test "a sender that has crashed since can't withdraw a message" {
  events = """
    at 0ms crash west
    at 0ms cover m1 from ana to north west: High Moor
    at 1s crash ana
    at 2s restart ana
    at 3s withdraw m1 from ana
    """
  expect run_tool("", cast("north west") + events)
    == refusal("line 8: ana has crashed since sending m1")
}
