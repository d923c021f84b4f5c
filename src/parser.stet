// Reads a scenario's text, which README.md describes.
import printf
import time
import ./protocol { MessageId, NodeId }
import ./scenario { Action, Event, Label, Link, Member, Percent, Role, Scenario, Span }

pub data BadLine { number: Int, problem: Text }

data Problem { text: Text }

type Setting = delay | loss | duplicates | timeout

type Parser {
  scenario: Scenario = Scenario {},
  node_ids: Map<Text, NodeId> = Map(),
  message_ids: Map<Text, MessageId> = Map(),
  requests: Map<MessageId, List<NodeId>> = Map(),  // Each with its districts.
  down: Set<NodeId> = Set(),                       // As of the latest event.
  withdrawn: Set<MessageId> = Set(),
  // How many messages preceded each node's latest crash.

  // For each node that has crashed, how many messages anyone had sent by its latest crash.
  message_count_at_crash: Map<NodeId, Size> = Map(),
}

pub fn parse(text: Str) -> Scenario {
  var parser = Parser {}
  with_lf_endings = text.replace("\r\n", "\n").replace("\r", "\n")
  for index, line in with_lf_endings.trim_prefix("\u{feff}").lines() {
    if line.is_blank() or line.trim().starts_with("#") { continue }
    printable = printf.replace_control_chars(line.replace("\t", " "))
    parser.read_line(printable) catch e { fail BadLine { number: index + 1, problem: e.text } }
  }

  parser.scenario
}

// The later scenario may have more names and events, and is otherwise the same.
spec fn only_adds_to(later: Scenario, earlier: Scenario) -> Bool {
  Scenario { members, labels, events, .. } = later
  earlier.members.is_prefix_of(members)
    and earlier.labels.is_prefix_of(labels)
    and earlier.events.is_prefix_of(events)
    and later == Scenario { ..earlier, members, labels, events }
}

fn Parser.read_line(edit self, line: Str) {
  // No line changes the past: the events above it, or the settings that they're played with.
  claim (old @scenario).events.is_empty() or only_adds_to(@scenario, old @scenario)

  (command, text) = line.cut(':')
  words = command.words().list()
  setting = if words is [first, ..] { Setting.from_name(first) } else { none }
  if setting is not none and not @scenario.events.is_empty() {
    fail Problem { text: "settings hold for the whole run, and go before the events" }
  }

  if text is not none and words is not ["at", _, "cover", ..] {
    fail Problem { text: "only a cover request has a colon" }
  }

  if setting is some(named) { return @set(named, words[1..]) }
  match words {
    ["districts", _, ..] => @add_members(words[1..], :district)
    ["dispatchers", _, ..] => @add_members(words[1..], :dispatcher)
    ["at", at, ..] => @add_event(span(at), words[2..], (text else "").trim())
    else => fail unknown_line()
  }
}

fn Parser.set(edit self, setting: Setting, values: [Str]) {
  match (setting, values) {
    (:delay, [delay]) => @set_delays(span(delay), span(delay))
    (:delay, [least, most]) => @set_delays(span(least), span(most))
    (:loss, [share]) => @scenario.conditions.loss = percent(share)
    (:duplicates, [share]) => @scenario.conditions.duplicates = percent(share)
    (:timeout, [timeout]) => @set_timeout(span(timeout))
    else => fail unknown_line()
  }
}

fn unknown_line() -> Problem {
  Problem {
    text: "expected districts NAME..., dispatchers NAME..., delay TIME [TIME], loss N%, "
      + "duplicates N%, timeout TIME or at TIME EVENT",
  }
}

fn span(word: Str) -> Span {
  duration = time.parse_duration(word)
    else fail Problem { text: "{word} isn't a time such as 250ms" }
  Span.of(duration) else fail Problem { text: "{word} isn't from 0s to 100 years" }
}

fn percent(word: Str) -> Percent {
  if word.strip_suffix("%") is some(digits) and digits.parse_digits(10) is some(number) {
    if Percent.of(number) is some(share) { return share }
  }

  fail Problem { text: "{word} isn't a whole percentage from 0% to 100%" }
}

fn Parser.add_members(edit self, names: [Str], role: Role) {
  for name in names {
    if name.starts_with("#") { fail Problem { text: "a comment takes a whole line" } }
    if @node_ids.has(name) { fail Problem { text: "{name} is declared twice" } }
    @node_ids[name] = @scenario.members.size
    @scenario.members.push(Member { name, role })
  }
}

fn Parser.set_delays(edit self, least: Span, most: Span) {
  if least > most { fail Problem { text: "the shorter delay has to come first" } }
  @scenario.conditions.least_delay = least
  @scenario.conditions.most_delay = most
}

fn Parser.set_timeout(edit self, timeout: Span) {
  if timeout == 0s { fail Problem { text: "the timeout has to be more than 0s" } }
  @scenario.timeout = timeout
}

fn Parser.add_event(edit self, at: Span, words: [Str], text: Str) {
  if @scenario.events.last() is some(previous) and at < previous.at {
    fail Problem { text: "this event is earlier than the one above it" }
  }

  action = match words {
    ["cover", name, "from", sender, "to", _, ..] => @cover(name, sender, words[5..], text)
    ["cancel", request, "from", sender, "as", name] => @cancel(request, sender, name, none)
    ["cancel", request, "from", sender, "as", name, "to", _, ..] =>
      @cancel(request, sender, name, words[7..])
    ["withdraw", name, "from", sender] => @withdraw(name, sender)
    ["crash", name] => @crash(name)
    ["restart", name] => @restart(name)
    ["slow", a, b, delay] => @link(a, b, :slow(span(delay)))
    ["cut", a, b] => @link(a, b, :cut)
    ["mend", a, b] => @link(a, b, :normal)
    else => fail Problem {
      text: "expected cover NAME from DISPATCHER to DISTRICT..., "
        + "cancel REQUEST from DISPATCHER as NAME [to DISTRICT...], "
        + "withdraw NAME from DISPATCHER, crash NODE, restart NODE, "
        + "slow NODE NODE TIME, cut NODE NODE or mend NODE NODE",
    }
  }

  @scenario.events.push(Event { at, action })
}

fn Parser.cover(edit self, name: Str, sender: Str, districts: [Str], text: Str) -> Action {
  label = @add_label(name, sender)
  to = @addressed(districts)
  @requests[@message_ids[name]] = to
  :cover(label.sender, to, text)
}

// Unless it's only to some districts, it goes to all of the request's.
fn Parser.cancel(edit self, request: Str, sender: Str, name: Str, only_to: [Str]?) -> Action {
  id = @message(request)
  all = @requests.get(id) else fail Problem { text: "{request} isn't a cover request" }
  label = @add_label(name, sender)
  to = if only_to is some(districts) { @addressed(districts) } else { all }
  if to.first_where(district => not all.has(district)) is some(outsider) {
    fail Problem { text: "{request} wasn't sent to {@scenario.node_name(outsider)}" }
  }

  :cancel(label.sender, id, to)
}

fn Parser.addressed(self, districts: [Str]) -> List<NodeId> {
  to = districts.map(district => @node_in_role(district, :district))
  if Set.of(to).size < to.size { fail Problem { text: "a district is addressed twice" } }
  to
}

fn Parser.withdraw(edit self, name: Str, sender: Str) -> Action {
  id = @message(name)
  node = @node_in_role(sender, :dispatcher)
  if @scenario.labels[id].sender != node { fail Problem { text: "{sender} didn't send {name}" } }
  if @message_count_at_crash.get(node) is some(count) and id < count {
    fail Problem { text: "{sender} has crashed since sending {name}" }
  }

  if not @withdrawn.add(id) {
    fail Problem { text: "{sender} has already tried to withdraw {name}" }
  }

  :withdraw(node, id)
}

fn Parser.add_label(edit self, name: Str, sender: Str) -> Label {
  label = Label { name, sender: @node_in_role(sender, :dispatcher) }
  if @down.has(label.sender) { fail Problem { text: "{sender} is down, and can't send" } }
  if @message_ids.has(name) {
    fail Problem { text: "there's already a message called {name}" }
  }

  @message_ids[name] = @scenario.labels.size
  @scenario.labels.push(label)
  label
}

fn Parser.crash(edit self, name: Str) -> Action {
  id = @node(name)
  if not @down.add(id) { fail Problem { text: "{name} is already down" } }
  @message_count_at_crash[id] = @scenario.labels.size
  :crash(id)
}

fn Parser.restart(edit self, name: Str) -> Action {
  id = @node(name)
  if not @down.swap_remove(id) { fail Problem { text: "{name} isn't down" } }
  :restart(id)
}

fn Parser.link(self, a: Str, b: Str, link: Link) -> Action {
  if a == b { fail Problem { text: "a link joins two different nodes" } }
  :set_link(@node(a), @node(b), link)
}

fn Parser.message(self, name: Str) -> MessageId {
  @message_ids.get(name) else fail Problem { text: "{name} hasn't been sent" }
}

fn Parser.node(self, name: Str) -> NodeId {
  @node_ids.get(name) else fail Problem { text: "{name} hasn't been declared" }
}

fn Parser.node_in_role(self, name: Str, role: Role) -> NodeId {
  id = @node(name)
  if @scenario.members[id].role != role { fail Problem { text: "{name} isn't a {role.name}" } }
  id
}
