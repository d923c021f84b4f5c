import ./scenario { Conditions }

const every_kind_of_line = """
  # A comment: it may hold anything.
  districts north east
  dispatchers ana
  delay 5ms 1s
  loss 10%
  duplicates 5%
  timeout 2s

  at 0ms  slow ana east 3s
  at 0ms  cover m1 from ana to east north: Mill Road: unit #4
  at 10ms cut north east
  at 10ms crash ana
  at 1m   restart ana
  at 1m   mend east north
  at 1m   cancel m1 from ana as c1
  at 1m   withdraw c1 from ana
  at 1m   cancel m1 from ana as c2 to north
  """

test "every kind of line is read" {
  expect parse(every_kind_of_line) == Scenario {
    members: [
      Member { name: "north", role: :district },
      Member { name: "east", role: :district },
      Member { name: "ana", role: :dispatcher },
    ],
    labels: [
      Label { name: "m1", sender: 2 },
      Label { name: "c1", sender: 2 },
      Label { name: "c2", sender: 2 },
    ],
    conditions: Conditions { least_delay: 5ms, most_delay: 1s, loss: 10, duplicates: 5 },
    timeout: 2s,
    events: [
      Event { at: 0ms, action: :set_link(2, 1, :slow(3s)) },
      Event { at: 0ms, action: :cover(2, [1, 0], "Mill Road: unit #4") },
      Event { at: 10ms, action: :set_link(0, 1, :cut) },
      Event { at: 10ms, action: :crash(2) },
      Event { at: 1m, action: :restart(2) },
      Event { at: 1m, action: :set_link(1, 0, :normal) },
      Event { at: 1m, action: :cancel(2, 0, [1, 0]) },
      Event { at: 1m, action: :withdraw(2, 1) },
      Event { at: 1m, action: :cancel(2, 0, [0]) },
    ],
  }
}

expect parse("") == Scenario {}

expect parse("\u{feff}delay\t7ms\r\n").conditions
  == Conditions { least_delay: 7ms, most_delay: 7ms }

expect parse("districts a\u{1b}b").members[0].name == "a\u{fffd}b"

test "a cancellation's districts are in the order written, and by default in its request's" {
  start = "{every_kind_of_line}\nat 1m cancel m1 from ana as c3"
  expect parse("{start} to north east").events.last()?.action == :cancel(2, 0, [0, 1])
  expect parse("{start} to east north") == parse(start)
}

table Ending | text: Str {
  lf         | "\n"
  crlf       | "\r\n"
  cr         | "\r"
}

table Filler | text: Str {
  empty      | ""
  spaces     | " \t"
  comment    | "# A quiet night"
}

// Each of the scenario's lines gets an ending, and then some lines that mean nothing.
test "any mixture of line endings gives the same scenario, and the same line numbers" (
  gaps: List<(Ending, List<(Filler, Ending)>)>,
  usual: Ending,
) {
  var lines = List<(Str, Ending)>()
  for index, line in every_kind_of_line.lines() {
    (ending, fillers) = gaps.get(index) else (usual, [])
    lines.push((line, ending))
    for (filler, its_ending) in fillers { lines.push((filler.text, its_ending)) }
  }

  var text = "", line_count = 0
  for (line, ending) in lines {
    completes_crlf = text.ends_with("\r") and line.is_empty() and ending is :lf
    if not completes_crlf { line_count += 1 }
    text += line + ending.text
  }

  expect parse(text) == parse(every_kind_of_line)
  expect parse("{text}storm 5") fails BadLine { number: line_count + 1, .. }
}

const preamble = """
  districts north east
  dispatchers ana ben
  at 1s cover m1 from ana to north
  at 1s cancel m1 from ben as c1
  at 1s crash ben
  """

test "a mistake is refused with its line" {
  (line, problem) = each(
    ("dispatchers north", "north is declared twice"),
    ("districts south # the coast", "a comment takes a whole line"),
    ("districts: south", "only a cover request has a colon"),
    ("at 101y crash ana", "101y isn't from 0s to 100 years"),
    ("at 999ms crash ana", "this event is earlier than the one above it"),
    ("at 1s cover m1 from ana to east", "there's already a message called m1"),
    ("at 1s cover m2 from ben to east", "ben is down, and can't send"),
    ("at 1s cover m2 from north to east", "north isn't a dispatcher"),
    ("at 1s cover m2 from ana to east ben", "ben isn't a district"),
    ("at 1s cover m2 from ana to east east", "a district is addressed twice"),
    ("at 1s cancel m2 from ana as m2", "m2 hasn't been sent"),
    ("at 1s cancel c1 from ana as c2", "c1 isn't a cover request"),
    ("at 1s cancel m1 from ben as c2", "ben is down, and can't send"),
    ("at 1s cancel m1 from ana as c2 to north east", "m1 wasn't sent to east"),
    ("at 1s cancel m1 from ana as c2 to north north", "a district is addressed twice"),
    ("at 1s cancel m1 from ana as c2 to ben", "ben isn't a district"),
    ("at 1s cancel m1 from ana as c2 to west", "west hasn't been declared"),
    ("at 1s cancel m1 from ana as c2 to north: now", "only a cover request has a colon"),
    ("at 1s cancel c1 from ana as c2 to north", "c1 isn't a cover request"),
    ("at 1s withdraw m2 from ana", "m2 hasn't been sent"),
    ("at 1s withdraw m1 from north", "north isn't a dispatcher"),
    ("at 1s withdraw c1 from ana", "ana didn't send c1"),
    ("at 1s withdraw c1 from ben", "ben has crashed since sending c1"),
    ("at 1s crash west", "west hasn't been declared"),
    ("at 1s crash ben", "ben is already down"),
    ("at 1s restart ana", "ana isn't down"),
    ("at 1s cut east east", "a link joins two different nodes"),
  )
  expect parse("{preamble}\n{line}") fails BadLine { number: 6, problem }
}

test "a mistake in a setting is refused with its line" {
  (line, problem) = each(
    ("delay 2s 1s", "the shorter delay has to come first"),
    ("delay 5", "5 isn't a time such as 250ms"),
    ("delay -1s", "-1s isn't from 0s to 100 years"),
    ("loss 101%", "101% isn't a whole percentage from 0% to 100%"),
    ("duplicates 5", "5 isn't a whole percentage from 0% to 100%"),
    ("timeout 0s", "the timeout has to be more than 0s"),
  )
  expect parse("districts north\n{line}") fails BadLine { number: 2, problem }
}

test "after any kind of event, a setting is refused, even one that changes nothing or is wrong" {
  setting = each("delay 1s", "delay 1s 2s", "loss 10%", "duplicates 1%", "timeout 1s", "loss")
  lines = every_kind_of_line.lines()
  for index, line in lines {
    if not line.starts_with("at ") { continue }
    expect parse("{lines[..=index].join("\n")}\ndistricts west\n\t{setting}") fails BadLine {
      number: index + 3,
      problem: "settings hold for the whole run, and go before the events",
    }
  }
}

test "before the first event, the last of two settings holds" {
  earlier = "delay 3s\nloss 1%\nduplicates 2%\ntimeout 4s\n"
  expect parse(earlier + every_kind_of_line) == parse(every_kind_of_line)
}

test "names can be declared among the events" {
  (names, event) = ("districts west\ndispatchers cy", "at 2s cover m2 from cy to west")
  expect parse("{preamble}\n{names}\n{event}").events.last()?.action == :cover(5, [4], "")
}

test "a message can only be withdrawn once" {
  line = "at 2s withdraw m1 from ana"
  expect parse("{preamble}\n{line}\n{line}") fails BadLine {
    number: 7,
    problem: "ana has already tried to withdraw m1",
  }
}

test "a line of no known shape is refused" {
  line = each(
    "districts",
    "storm 5",
    "at 1s",
    "at 1s cover m2 from ana to",
    "at 1s crash",
    "at 1s cancel m1 from ana as c2 to",
    "at 1s cancel m1 from ana as c2 north",
  )
  _ = parse("{preamble}\n{line}") catch e {
    expect e.number == 6 and e.problem.starts_with("expected ")
    return
  }

  panic("the line was accepted")
}

// After a request's colon, everything is its text.
test "a comment after any other line is refused, and never read as part of it" (words: List<u8>) {
  comment = each("#", "# ") + words.map(word => "w{word}").join(" ")
  lines = every_kind_of_line.lines()
  for index, line in lines {
    if line.is_blank() or line.has(':') { continue }
    expect parse("{lines[..=index].join("\n")} {comment}") fails BadLine { number: index + 1, .. }
  }
}
