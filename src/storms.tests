// Draws scenarios in which everything goes wrong, for the tests of the simulator and the report.

pub type Name = north | east | west | ana | ben

pub table Group | names: Str {
  north_alone   | "north"
  north_east    | "north east"
  east_west     | "east west"
  west_north    | "west north"
  all_three     | "north east west"
}

// An ordinary delay takes up to 200ms, so with the first two, retries overlap the first attempt.
pub table Timeout | text: Str {
  hasty           | "20ms"
  short           | "200ms"
  usual           | "500ms"
  long            | "3s"
}

pub type Step =
  | cover(from_ana: Bool, Group)
  | cancel(from_ana: Bool, requests_ago: u8)
  | cancel_at(from_ana: Bool, requests_ago: u8, first: u8, count: u8)  // It names its districts.
  | cover_and_stand_down(from_ana: Bool, busy: Group, first: u8, count: u8)
  | withdraw(messages_ago: u8)
  | stall_and_withdraw(from_ana: Bool, Name, centiseconds: u8)  // This often leads to seals.
  | crash_or_restart(Name)
  | cut(Name, Name)
  | slow(Name, Name, centiseconds: u8)
  | mend(Name, Name)
  | wait(ms: u8)

// South is never addressed.
pub const cast = "districts north east west south\ndispatchers ana ben\n"

pub type Storm {
  pub readonly script: Text,  // This goes after the cast.
  now: Int = 0,
  requests: List<(Text, Group)> = [],
  withdrawable: List<(Text, Name)> = [],  // Each message, with its sender.
  down: Set<Name> = Set(),
  cut: Set<(Name, Name)> = Set(),
}

// The opening's events come before the steps, and are never repaired.
pub fn Storm.new(timeout: Timeout, steps: [Step], opening: [Str] = []) -> Storm {
  var storm = Storm {
    script: "delay 1ms 200ms\nloss 20%\nduplicates 20%\ntimeout {timeout.text}\n",
  }

  for event in opening { storm.add(event) }
  for index, step in steps { storm.take_step(step, "m{index}") }
  storm
}

// A step that a scenario can't have, such as a send by a dispatcher that's down, is left out.
fn Storm.take_step(edit self, step: Step, label: Str) {
  match step {
    :cover(from_ana, group) => {
      sender = @running_dispatcher(from_ana) else return
      @requests.push((label, group))
      @withdrawable.push((label, sender))
      @add("cover {label} from {sender.name} to {group.names}")
    }
    :cancel(from_ana, requests_ago) => {
      (request, _) = @recent_request(requests_ago) else return
      @cancel(from_ana, request, label, "")
    }
    :cancel_at(from_ana, requests_ago, first, count) => {
      (request, group) = @recent_request(requests_ago) else return
      all = group.names.words().list()
      names = List.filled_by(1 + Int(count) % all.size, at => all[(first + at) % all.size])
      @cancel(from_ana, request, label, " to {names.join(" ")}")
    }

    // The busy districts propose more, so the request's final timestamp is often the larger.
    :cover_and_stand_down(from_ana, busy, first, count) => {
      for each in ["a", "b"] { @take_step(:cover(from_ana, busy), "{label}{each}") }
      @now += 200
      @take_step(:cover(from_ana, :all_three), "{label}c")
      @take_step(:cancel_at(from_ana, 0, first, count), label)
    }
    :withdraw(messages_ago) => if not @withdrawable.is_empty() {
      at = @withdrawable.size - 1 - Int(messages_ago) % @withdrawable.size
      (message, sender) = @withdrawable.remove(at)
      @add("withdraw {message} from {sender.name}")
    }
    :stall_and_withdraw(from_ana, node, centiseconds) => {
      if not @down.has(node) { @take_step(:crash_or_restart(node), label) }
      @take_step(:cover(from_ana, :all_three), label)
      @now += Int(centiseconds) * 10
      @take_step(:withdraw(0), label)
      @take_step(:crash_or_restart(node), label)
    }
    :crash_or_restart(node) => {
      @withdrawable.retain(((_, sender)) => sender != node)
      was_down = @down.swap_remove(node)
      if not was_down { _ = @down.add(node) }
      @add("{if was_down { "restart" } else { "crash" }} {node.name}")
    }
    :cut(a, b) => if a != b {
      _ = @cut.add((a, b))
      @add("cut {a.name} {b.name}")
    }
    :slow(a, b, centiseconds) => if a != b {
      @add("slow {a.name} {b.name} {Int(centiseconds) * 10}ms")
    }
    :mend(a, b) => if a != b { @add("mend {a.name} {b.name}") }
    :wait(ms) => @now += ms
  }
}

fn Storm.recent_request(self, requests_ago: u8) -> (Text, Group)? {
  if @requests.is_empty() { return none }
  @requests[@requests.size - 1 - Int(requests_ago) % @requests.size]
}

fn Storm.cancel(edit self, from_ana: Bool, request: Str, label: Str, districts: Str) {
  sender = @running_dispatcher(from_ana) else return
  @withdrawable.push((label, sender))
  @add("cancel {request} from {sender.name} as {label}{districts}")
}

fn Storm.running_dispatcher(self, is_ana: Bool) -> Name? {
  name: Name = if is_ana { :ana } else { :ben }
  if @down.has(name) { none } else { name }
}

fn Storm.add(edit self, event: Str) { @script += "at {@now}ms {event}\n" }

// The script, and then the least that lets every message through: the cut links are mended and the
// districts are restarted. A slow link stays slow, and a dispatcher that's down stays down.
pub fn Storm.with_repairs(self) -> Text {
  var script = @script
  for (a, b) in @cut { script += "at {@now}ms mend {a.name} {b.name}\n" }
  for node in @down {
    if node is not (:ana | :ben) { script += "at {@now}ms restart {node.name}\n" }
  }

  script
}

// The script and its repairs, and then every district is cut off from the others for good.
pub fn Storm.with_districts_apart(self) -> Text {
  var script = @with_repairs()
  for pair in ["north east", "east west", "west north"] { script += "at {@now}ms cut {pair}\n" }
  script
}
