import ./onlooker { Onlooker }
import ./playback { Playback }
import ./storms { Group, Step, Storm, Timeout }

fn report_at(end: Duration, script: Str) -> Text {
  var playback = Playback("districts north east west\ndispatchers ana\ndelay 10ms\n{script}")
  playback.play(until: end)
  write(playback.scenario, playback.run)
}

test "deliveries are listed in order, with their times" {
  expect report_at(1m, """
    at 0s  slow ana east 100ms
    at 0s  cover m1 from ana to north east: Mill Road
    at 1ms cover m2 from ana to north
    """)
    == """
      north
        delivered  m1: cover Mill Road  final 1  at 210ms
        delivered  m2: cover            final 2  at 210ms

      east
        delivered  m1: cover Mill Road  final 1  at 300ms

      west
        no messages

      Overall order: m1, m2

      """
}

test "each waiting message says what it's stuck behind" {
  expect report_at(5s, """
    at 0s  crash west
    at 0s  cut ana east
    at 0s  cut north east
    at 0s  cover m1 from ana to north east west: Quay
    at 1ms cover m2 from ana to north: Ford
    at 2ms cover m3 from ana to north west: Moor
    """)
    == """
      north
        waiting  m1: cover Quay  proposed 1  needs a proposal from east (cut off) and west (down)
        waiting  m2: cover Ford  final 2     stuck behind m1
        waiting  m3: cover Moor  proposed 3  stuck behind m1, and needs a proposal from west (down)

      east
        unheard  m1: cover Quay

      west (down)
        unheard  m1: cover Quay
        unheard  m3: cover Moor

      Nothing was delivered.
      Stopped at 5s, with 3 messages waiting.

      """
}

test "when its sender is down, a message waits for a takeover or for its district to restart" {
  expect report_at(100ms, """
    at 0s   cover m1 from ana to north east: Quay
    at 15ms crash ana
    at 15ms crash east
    """)
    == """
      north
        waiting  m1: cover Quay  proposed 1  needs a district to take over from ana (down)

      east (down)
        waiting  m1: cover Quay  proposed 1  needs east to restart

      west
        no messages

      Nothing was delivered.
      Stopped at 100ms, with 1 message waiting.

      """
}

const missed_announcement = "at 25ms crash north\nat 40ms restart north\n"

// In the first, ana forgets the message while she's collecting, and in the second, while repeating.
test "a sender that has stopped working on a message isn't waited for" {
  faults = each(
    "at 15ms crash ana\nat 16ms restart ana",
    missed_announcement + "at 50ms crash ana\nat 60ms restart ana",
  )

  expect report_at(100ms, "at 0s cover m1 from ana to north\n{faults}")
    .contains("  waiting  m1: cover  proposed 1  needs a district to take over from ana\n")
}

test "a sender that's repeating is waited for while it's running, until the district takes over" {
  script = "at 0s cut north east\nat 0s cover m1 from ana to north east\n{missed_announcement}"
  expect report_at(100ms, script).contains("needs the final timestamp from ana\n")
  expect report_at(100ms, script + "at 50ms crash ana")
    .contains("needs a district to take over from ana (down)\n")

  cut_off = script + "at 50ms cut ana north"
  expect report_at(539ms, cut_off).contains("needs the final timestamp from ana (cut off)\n")
  expect report_at(540ms, cut_off).contains("needs a proposal from east (cut off)\n")
}

test "a run that stops while a sender is still repeating says so, though nothing is waiting" {
  script = "at 0s cover m1 from ana to north\nat 25ms cut ana north"
  expect report_at(1m, script)
    .ends_with("Overall order: m1\nStopped at 1m0s, with 0 messages waiting.\n")
}

test "a district waits for whoever is collecting the proposals, or has sent it the answer" {
  script = "at 0s cover m1 from ana to north east\nat 15ms crash ana"
  expect report_at(12ms, script).contains("needs the final timestamp from ana\n")
  expect report_at(25ms, script.replace("15ms", "21ms"))
    .contains("needs the final timestamp from ana (down)\n")
  expect report_at(525ms, "at 0s cut ana east\n{script}")
    .contains("east\n  waiting  m1: cover  proposed 1  needs the final timestamp from north\n")
}

test "a message is counted as unheard from when it's sent until a district has it" {
  script = "at 1s cover m1 from ana to north east"
  expect report_at(999ms, script).ends_with("with 0 messages waiting.\n")
  expect report_at(1s, script).ends_with("with 0 messages waiting and 1 unheard.\n")
  expect report_at(1010ms, script).ends_with("with 1 message waiting.\n")
}

test "a lost request isn't unheard once its cancellation has carried it" {
  expect report_at(1m, """
    at 0s  cut ana north
    at 0s  cover m1 from ana to north
    at 1ms crash ana
    at 2ms restart ana
    at 2ms mend ana north
    at 2ms cancel m1 from ana as c1
    """)
    .ends_with("Overall order: m1, c1\n")
}

test "both counts in the last line group their digits" {
  var script = "at 0s crash west\n"
  for index in 0..1000 {
    script += "at 0s cover w{index} from ana to north west\nat 0s cover u{index} from ana to west\n"
  }

  expect report_at(10ms, script).ends_with("with 1,000 messages waiting and 1,000 unheard.\n")
}

test "a cancellation names its request" {
  expect report_at(1s, "at 0s cover m1 from ana to north\nat 0s cancel m1 from ana as c1")
    .contains("  delivered  c1: cancel m1  final 2  at 30ms\n")
}

test "one very long request doesn't widen the other lines" {
  long = "x".repeat(5000)
  text = report_at(1s, "at 0s cover m1 from ana to north: {long}\nat 0s cover m2 from ana to north")
  expect text.lines()[2] == "  delivered  m2: cover  final 2  at 30ms"
  expect text.lines()[1] == "  delivered  m1: cover {long}  final 1  at 30ms"
}

// A message may be delivered, waiting or unheard, and its name may be long too.
test "whatever the sizes of names and texts, padding adds little to any line" (
  messages: List<(u8, u8, Group)>,
) {
  var script = "at 0s crash west\n"
  for index, (name_size, text_size, group) in messages {
    (name, text) = ("m".repeat(name_size), "x".repeat(Int(text_size) * 4))
    script += "at {index}s cover {name}{index} from ana to {group.names}: {text}\n"
  }

  for line in report_at(1s * messages.size, script).lines() {
    expect line.size <= line.words().list().join(" ").size + 100
  }
}

test "withdrawn rows are in sending order, and count as neither waiting nor unheard" {
  expect report_at(5s, """
    at 0s crash west
    at 0s cover m1 from ana to north west: Quay
    at 0s cover m2 from ana to north west: Ford
    at 0s cover m3 from ana to north west: Moor
    at 1s withdraw m2 from ana
    at 2s withdraw m1 from ana
    at 3s cut ana north
    at 3s cover m4 from ana to north
    at 3s withdraw m4 from ana
    """)
    == """
      north
        waiting    m3: cover Moor  proposed 3  needs a proposal from west (down)
        withdrawn  m1: cover Quay
        withdrawn  m2: cover Ford
        unheard    m4: cover

      east
        no messages

      west (down)
        unheard  m1: cover Quay
        unheard  m2: cover Ford
        unheard  m3: cover Moor

      Nothing was delivered.
      Withdrawn: m1, m2
      Stopped at 5s, with 1 message waiting and 1 unheard.

      """
}

test "a sealed message needs an answer from each other district whose seal isn't collected" {
  script = """
    at 0s    crash west
    at 0s    cover m1 from ana to west north east
    at 600ms withdraw m1 from ana
    at 605ms crash ana
    """
  row = "north\n  waiting  m1: cover  sealed 1  needs an answer from west (down) and east\n"
  expect report_at(each(610ms, 1029ms), script).starts_with(row)
  expect report_at(1s, "{script}\nat 700ms crash north")
    .starts_with("north (down)\n  waiting  m1: cover  sealed 1  needs north to restart\n")
}

// The owner chose these words. Ana is collecting seals at first, and then repeating the outcome.
test "a district that a withdrawal hasn't reached still needs the final timestamp" {
  expect report_at(each(105ms, 200ms), """
    at 0s    crash west
    at 0s    cover m1 from ana to north east west
    at 100ms cut ana east
    at 100ms withdraw m1 from ana
    """)
    .contains("proposed 1  needs the final timestamp from ana (cut off)\n")
}

test "a district that hasn't taken over waits for one that's collecting seals" {
  expect report_at(1100ms, """
    at 0s     crash west
    at 0s     cover m1 from ana to north east west
    at 600ms  crash east
    at 600ms  withdraw m1 from ana
    at 605ms  crash ana
    at 1050ms restart east
    """)
    .contains("east\n  waiting  m1: cover  proposed 1  needs the final timestamp from north\n")
}

// North is busy, so it proposes more for m3 than east does for c1.
test "a cancellation follows its request, and shows its own lower final timestamp" {
  report = report_at(1m, """
    at 0s cover m1 from ana to north
    at 0s cover m2 from ana to north
    at 1s slow ana north {each("10ms", "100ms")}
    at 1s cover m3 from ana to north east
    at 1s cancel m3 from ana as c1 to east
    """)
  expect report.contains("east\n  delivered  m3: cover      final 3  at 1.")
  expect report.contains("s\n  delivered  c1: cancel m3  final 2  at 1.")
  expect report.ends_with("Overall order: m1, m2, m3, c1\n")
}

test "a slow link is named" {
  expect report_at(
    1s,
    "at 0s slow ana east 1m\nat 0s slow north east 1m\n" + "at 0s cover m1 from ana to north east",
  ).contains("a proposal from east (slow link)\n")
}

// Nothing is repaired, so messages stay stuck. Each pause is further on than the last, up to 10s.
test "all through any storm, the report says what an onlooker would" (
  timeout: Timeout,
  steps: List<Step>,
  seed: Int,
) {
  var playback = Playback(storms.cast + Storm(timeout, steps).script, seed)
  var model = Onlooker.new(playback.scenario)
  for pause in 0..=25 {
    end = 16ms * pause * pause
    for (at, happening) in playback.watch(until: end) { model.see(at, happening) }
    Playback { scenario, run } = playback
    expect write(scenario, run).lines().map(line => line.words().list().join(" "))
      == model.report(end, run.is_over(), run.cluster.in_flight.values())
  }
}
