// Runs the real main on a simulated machine, to try its options, input and exit codes. The files
// that are named for a subject, such as withdrawals.tests, play whole scenarios with these helpers.
import server/scenarios { CommandResult, run_command, start_command, write_file }

const ring: Str = embed "../examples/ring.txt"
const sender_dies: Str = embed "../examples/sender-dies.txt"
const outage: Str = embed "../examples/outage.txt"
const readme: Str = embed "../README.md"

with scenarios

fn with_tool(scene: fn()) {
  scenarios.run(main, autostart: false, files: [("ring", ring), ("outage", outage)], scene)
}

pub fn run_tool(arguments: Str, input: Str) -> CommandResult {
  var ran = CommandResult {}
  with_tool(() => { ran = run_command(arguments, input: input) })
  ran
}

// Returns what the tool prints, on a run that has to succeed without a complaint.
pub fn output(arguments: Str, input: Str = "") -> Text {
  ran = run_tool(arguments, input)
  expect ran == CommandResult { stdout: ran.stdout }
  ran.stdout
}

// The three lines that come before a test's events.
pub fn cast(districts: Str) -> Text { "districts {districts}\ndispatchers ana ben\ndelay 10ms\n" }

pub fn play(districts: Str, events: Str, options: Str = "") -> Text {
  output(options, cast(districts) + events)
}

pub fn refusal(message: Str) -> CommandResult {
  CommandResult { exit_code: 2, stderr: "districts: {message}\n" }
}

test "a ring of requests is delivered in one order" {
  expect output("ring") == """
    north
      delivered  m1: cover Mill Road  final 2  at 240ms
      delivered  m3: cover High Moor  final 2  at 240ms

    east
      delivered  m1: cover Mill Road  final 2  at 170ms
      delivered  m2: cover the quay   final 2  at 240ms

    west
      delivered  m2: cover the quay   final 2  at 170ms
      delivered  m3: cover High Moor  final 2  at 240ms

    Overall order: m1, m2, m3

    """
}

test "messages with the same final timestamp are delivered in sending order" {
  night = """
    districts north east west
    dispatchers ana ben cal
    delay 10ms
    at 0ms slow ana north 60ms
    at 0ms slow ben east 70ms
    at 0ms slow cal west 80ms
    at 0ms cover m1 from ana to north east: Mill Road
    at 0ms cover m2 from ben to east west: the quay
    at 0ms cover m3 from cal to west north: High Moor
    """
  with_tool(() => {
    write_file("night.txt", night)
    expect run_command("night.txt") == CommandResult {
      stdout: """
        north
          delivered  m1: cover Mill Road  final 2  at 180ms
          delivered  m3: cover High Moor  final 2  at 180ms

        east
          delivered  m1: cover Mill Road  final 2  at 130ms
          delivered  m2: cover the quay   final 2  at 210ms

        west
          delivered  m2: cover the quay   final 2  at 150ms
          delivered  m3: cover High Moor  final 2  at 240ms

        Overall order: m1, m2, m3

        """,
    }
  })
}

test "the scenario can come from standard input" {
  expect output("", sender_dies)
    .contains("east\n  delivered  m1: cover Mill Road  final 1  at 540ms\n")
  expect output("", "") == "Nothing was delivered.\n"
}

test "--until shows a run partway through" {
  expect output("outage --until 5s")
    .ends_with("Overall order: m2\nStopped at 5s, with 2 messages waiting.\n")
  expect output("outage").ends_with("Overall order: m1, m2\n")
}

fn as_code_block(text: Str) -> Text {
  text.lines().map(line => "    {line}".trim_end() + "\n").join("")
}

test "README.md shows a scenario, and the report that it gives" {
  expect readme.contains(as_code_block(outage))
  report = output("outage --until 5s")
  expect readme.contains(as_code_block("$ tmp/main examples/outage.txt --until 5s\n{report}"))
}

test "--trace comes before the report, and doesn't change it" {
  traced = output("outage --trace")
  expect traced.starts_with("      0s  west crashes\n      0s  ana sends m1\n")
  expect traced.ends_with("\n\n{output("outage")}")
}

test "a seed gives the same run each time, and another seed gives another" {
  expect output("outage --seed 7") == output("outage --seed 7")
  expect output("outage --seed 7") != output("outage --seed 8")
}

test "bad input is refused" {
  with_tool(() => {
    write_file("binary", [0xff, 0xfe])
    expect run_command("x") == refusal("\"x\": no such file or folder")
    expect run_command("binary") == refusal("the scenario isn't UTF-8")
    expect run_command("", input: "\nat 0s crash ana")
      == refusal("line 2: ana hasn't been declared")
    expect run_command("ring --until=-1s").exit_code == 2
    expect run_command("--help").stdout.contains("usage")
  })
}

test "a reader that goes away ends the tool with 141" {
  with_tool(() => {
    process = start_command("ring")
    process.close_output()
    expect process.wait_for_exit(1m) == 141
  })
}
