import ./checks { deliveries, expect_finished, expect_safe }
import ./parser
import ./playback { Playback }
import ./storms { Group, Step, Storm, Timeout }

const cast = storms.cast + "delay 10ms\n"
const north: NodeId = 0
const east: NodeId = 1
const west: NodeId = 2

fn play(script: Str, seed: Int = 1) -> Simulation {
  var playback = Playback(cast + script, seed)
  playback.play()
  expect_safe(playback.run.cluster)
  playback.run
}

fn watch(script: Str, seed: Int = 1) -> List<(Duration, Happening)> {
  var playback = Playback(cast + script, seed)
  playback.watch()
}

// When north, east and west delivered, in milliseconds.
fn Simulation.times(self) -> List<List<Int>> {
  @machines[..3].map(machine => machine.delivery_times.map(at => at.ms()))
}

test "a message takes three delays: the question, the proposal and the final timestamp" {
  run = play("at 5ms cover m1 from ana to north east")
  expect run.times() == [[35], [35], []]
  expect run.is_over() and run.cluster.in_flight.is_empty()
}

test "a sender whose question reached nobody asks again" {
  run = play("at 0s cut ana north\nat 0s cover m1 from ana to north\nat 700ms mend ana north")
  expect run.times() == [[1030], [], []]
}

test "a district passes on a message whose sender reached only it, and died" {
  run = play("at 0s cut ana east\nat 0s cover m1 from ana to north east\nat 1ms crash ana")
  expect run.times() == [[530], [540], []] and run.is_over()
}

test "a final timestamp that only one district got is found by the other" {
  run = play("at 0s cover m1 from ana to north east\nat 15ms cut ana east\nat 21ms crash ana")
  expect run.times() == [[30], [530], []]
}

test "a message that reached nobody dies with its sender" {
  run = play("at 0s cut ana north\nat 0s cover m1 from ana to north\nat 1ms crash ana")
  expect run.times() == [[], [], []] and run.is_over()
}

// It hears ana's next repeat, or if she has died, it asks around a timeout after its restart.
test "a district that restarts catches up, and delivers nothing again" {
  (fault, caught_up_at) = each(("", 1110), ("at 1s crash ana", 1520))
  run = play("""
    at 0s    cover m1 from ana to north east
    at 100ms cover m2 from ana to north east
    at 115ms crash east
    at 1s    restart east
    {fault}
    """)
  expect run.times() == [[30, 130], [30, caught_up_at], []]
  expect deliveries(run.cluster, east) == [0, 1]
}

test "a district that stays down holds up only the districts that share a message with it" {
  run = play("""
    at 0s  crash west
    at 0s  cover m1 from ana to north west
    at 1s  cover m2 from ben to north east
    """)
  expect run.times() == [[], [1030], []] and not run.is_over()
  expect run.cluster.nodes[north].ledger.blocker() == 0
  expect run.cluster.nodes[north].ledger.entries[1].final == 2
  expect run.cluster.nodes[west].ledger.entries.is_empty()
}

// Rule 3 of NOTES.md. West has delivered m1 and then m2, and east m2 and then m3. So if north
// didn't wait for west, which m3 doesn't address, m3 before m1 would close a cycle.
test "waiting behind a message to a district that's down is what prevents a cycle" {
  run = play("""
    at 0s    cover m1 from ana to north west
    at 15ms  cut ana north
    at 40ms  cover m2 from ben to west east
    at 100ms crash west
    at 100ms cover m3 from ben to east north
    """)
  expect [north, east, west].map(id => deliveries(run.cluster, id)) == [[], [1, 2], [0, 1]]
  expect run.cluster.nodes[north].ledger.blocker() == 0
  expect run.cluster.nodes[north].ledger.entries[2].final == 3
}

test "a district that missed the announcement gets it from the sender, with no other district" {
  run = play("""
    at 0s   cover m1 from ana to north east
    at 25ms crash east
    at 40ms restart east
    at 40ms {each("crash north", "cut north east")}
    """)
  expect run.times() == [[30], [510], []] and run.is_over()
}

test "a cancellation's final timestamp is repeated by the dispatcher that canceled" {
  run = play("""
    at 0s     cut north east
    at 0s     cover m1 from ana to north east
    at 1s     crash ana
    at 1100ms cancel m1 from ben as c1
    at 1115ms cut ben east
    at 1125ms mend ben east
    """)
  expect run.times() == [[30, 1130], [30, 1610], []] and run.is_over()
}

test "a lost confirmation brings a repeat, which is confirmed and delivers nothing again" {
  script = "at 70ms cover m1 from ana to north east\nat 95ms cut ana east\nat 1s mend ana east"
  repeats = watch(script).filter(((_, happening)) => happening is :repeated(_, _, :final(_)))
  expect repeats.map(((at, _)) => at.ms()) == [570, 1070]

  run = play(script)
  expect run.times() == [[100], [100], []] and run.is_over()
}

test "a cancellation that arrives first is still delivered after its request" {
  run = play("""
    at 0s  slow ana north 5s
    at 0s  slow ana east 5s
    at 0s  cover m1 from ana to north east
    at 1ms cancel m1 from ben as c1
    """)
  expect deliveries(run.cluster, north) == [0, 1] and deliveries(run.cluster, east) == [0, 1]
  expect run.times() == [[531, 531], [531, 531], []]
}

test "a lost request that's recovered at one district is delivered by all of its own" {
  run = play("""
    at 0s  cut ana north
    at 0s  cut ana east
    at 0s  cut ana west
    at 0s  cover m1 from ana to north east west
    at 1ms crash ana
    at 1s  cancel m1 from ben as c1 to east
    """)
  expect [north, east, west].map(id => deliveries(run.cluster, id)) == [[0], [0, 1], [0]]
  expect run.times() == [[1540], [1530, 1530], [1540]] and run.is_over()
}

// Rules 3, 7 and 8 of NOTES.md.
test "a cancellation is timestamped without a district that its request is still waiting for" {
  script = """
    at 0s crash north
    at 0s cover m1 from ana to north east west
    at 1s cancel m1 from ben as c1 to east west
    """
  run = play(script)
  expect run.times() == [[], [], []]
  expect [east, west].all(id => run.cluster.nodes[id].ledger.entries[1].final == 2)

  withdrawn = play("{script}\nat 2s withdraw m1 from ana")
  expect [east, west].all(id => withdrawn.cluster.nodes[id].ledger.dropped.keys() == [0, 1])
}

test "the scenario's loss and duplicates reach the nodes, on slow links too" {
  script = each("", "at 0s slow ana north 20ms\n") + "at 0s cover m1 from ana to north"
  expect play("loss 100%\n{script}").times() == [[], [], []]

  // One question and one announcement arrive twice, and so does the answer to each copy.
  seen = watch("duplicates 100%\n{script}")
  expect seen.count(((_, happening)) => happening is :arrived(_)) == 12
}

test "by default, a run has time for a hundred retries after its last event" {
  script = "delay 1s 2s\ntimeout 3s\nat 1m crash ana"
  expect default_end(parser.parse(cast + script)) == 1m + 500s
  expect default_end(parser.parse(cast + script + "\nat 2m slow ana east 7s")) == 2m + 1000s
}

test "a run lasts long enough for a very slow link" {
  run = play("timeout 1s\nat 0s slow ana north 10m\nat 0s cover m1 from ana to north")
  expect run.times() == [[601_000], [], []]
}

test "a run includes what's due at its end, and can be carried on" {
  var run = Playback(cast + "at 0s cover m1 from ana to north").run
  run.run_until(29ms)
  expect run.times() == [[], [], []] and run.now == 29ms
  run.run_until(30ms)
  expect run.times() == [[30], [], []]
}

test "a timeout that's far shorter than the delays only makes more retries" {
  run = play("timeout 1ms\nat 0s slow ana east 1s\nat 0s cover m1 from ana to north east")
  expect run.times() == [[31], [41], []] and run.is_over()
}

test "after any storm, whatever was heard is delivered everywhere or withdrawn" (
  timeout: Timeout,
  steps: List<Step>,
  seed: Int,
) {
  run = play(Storm(timeout, steps).with_repairs(), seed)
  expect_finished(run.cluster)
  expect run.is_over() and run.cluster.in_flight.is_empty()
}

test "in any storm, envelopes pass only between a message's sender and its districts" (
  timeout: Timeout,
  steps: List<Step>,
  seed: Int,
) {
  var playback = Playback(cast + Storm(timeout, steps).with_repairs(), seed)
  for (_, happening) in playback.watch() {
    (:arrived(envelope) | :lost(envelope) | :missed(envelope)) = happening else continue
    id = envelope.packet.message_id()
    sender = playback.scenario.labels[id].sender
    involved = playback.run.cluster.messages[id].to + [sender]
    expect involved.has(envelope.from) and involved.has(envelope.to)
    if envelope.packet is :confirm(_) {
      expect envelope.to == sender and envelope.from != envelope.to
    }
  }
}

// Rule 8 of NOTES.md. The districts may never finish a dead sender's messages, so this stops as
// soon as the others have their outcomes.
test "after any storm, a sender that kept running is enough for districts that are cut apart" (
  timeout: Timeout,
  steps: List<Step>,
  seed: Int,
) {
  var playback = Playback(cast + Storm(timeout, steps).with_districts_apart(), seed)
  scenario = playback.scenario
  var remembered = List<MessageId>()
  for (_, happening) in playback.watch(until: scenario.events.last()?.at else 0s) {
    if happening is :sent(id) { remembered.push(id) }
    if happening is :crashed(node) { remembered.retain(id => scenario.labels[id].sender != node) }
  }

  while not remembered.all(id => playback.run.is_settled_everywhere(id)) {
    expect playback.run.now < default_end(scenario)
    playback.play(until: playback.run.now + scenario.timeout)
  }

  expect_safe(playback.run.cluster)
}

fn Simulation.is_settled_everywhere(self, id: MessageId) -> Bool {
  @cluster.messages[id].to.all(district => {
    ledger = @cluster.nodes[district].ledger
    ledger.dropped.has(id) or ledger.entries.get(id)?.final is not none
  })
}

test "in any storm, a sender keeps its beat until all have confirmed or it crashes, then stops" (
  timeout: Timeout,
  steps: List<Step>,
  seed: Int,
) {
  script = Storm(timeout, steps).with_repairs()
  scenario = parser.parse(cast + script)
  messages = play(script, seed).cluster.messages
  var next_beat = Map<MessageId, Duration>(), confirmed = Set<(MessageId, NodeId)>()
  for (at, happening) in watch(script, seed) {
    expect next_beat.all((_, due) => at <= due)
    match happening {
      :sent(id) => next_beat[id] = at + scenario.timeout
      :crashed(node) => next_beat.retain((id, _) => scenario.labels[id].sender != node)
      :timed_out(node, id) | :repeated(node, id, _) => if node == scenario.labels[id].sender {
        expect next_beat.get(id) == at
        next_beat[id] = at + scenario.timeout
      } else {
        expect happening is :timed_out(_, _)
      }
      :arrived(envelope) => if envelope.packet is :confirm(id) {
        _ = confirmed.add((id, envelope.from))
        if messages[id].to.all(each => confirmed.has((id, each))) { next_beat.swap_remove(id) }
      }
      else => {}
    }
  }

  expect next_beat.is_empty()
}

// Rule 10 of NOTES.md. South is down throughout. The sender either stays running, or dies as soon
// as a district has been asked to seal.
test "a withdrawal needs no district that was down all along, nor its sender once it's under way" (
  timeout: Timeout,
  group: Group,
  centiseconds: u8,
  seed: Int,
) {
  (name, id) = each(("m1", 0), ("c1", 1))
  script = Storm(timeout, [], opening: ["crash south"]).script + """
    at 0s cover m1 from ana to south {group.names}
    at 0s cancel m1 from ana as c1
    at {Int(centiseconds) * 10}ms withdraw {name} from ana
    """
  (sealed_at, _) = watch(script, seed).first_where(
    ((_, happening)) => happening is :arrived(envelope) and envelope.packet is :seal(_)
  ) else panic("no district was asked to seal")

  for fault in ["", "\nat {sealed_at.micros() + 1}us crash ana"] {
    ledgers = play(script + fault, seed).cluster.nodes.map(node => node.ledger)
    expect ledgers.any(ledger => ledger.dropped.has(id))
    expect ledgers.all(ledger => ledger.dropped.has(id) or not ledger.entries.has(id))
  }
}

test "in any storm, a district only drops what was withdrawn, and the trace shows each drop once" (
  timeout: Timeout,
  steps: List<Step>,
  seed: Int,
) {
  script = Storm(timeout, steps).with_repairs()
  run = play(script, seed)
  var withdrawn = Set<MessageId>(), traced = List.filled(run.machines.size, List<MessageId>())
  for (_, happening) in watch(script, seed) {
    if happening is :withdrew(id) { _ = withdrawn.add(id) }
    if happening is :dropped(district, id) {
      expect withdrawn.has(id) or withdrawn.has(run.cluster.messages[id].cancels?.id else id)
      traced[district].push(id)
    }
  }

  expect traced == run.cluster.nodes.map(node => node.ledger.dropped.keys())
}

test "the death of a district that's never addressed changes nothing" (
  timeout: Timeout,
  steps: List<Step>,
  seed: Int,
) {
  with_south = play(Storm(timeout, steps).with_repairs(), seed)
  without_south = play(Storm(timeout, steps, opening: ["crash south"]).with_repairs(), seed)
  expect with_south.times() == without_south.times()
  for id in [north, east, west] {
    expect deliveries(with_south.cluster, id) == deliveries(without_south.cluster, id)
  }
}

test "in any storm, a node does nothing while it's down, and its timers die with it" (
  timeout: Timeout,
  steps: List<Step>,
  seed: Int,
) {
  script = Storm(timeout, steps).with_repairs()
  wait = parser.parse(cast + script).timeout
  var down = Set<NodeId>(), restarted_at = Map<NodeId, Duration>()
  for (at, happening) in watch(script, seed) {
    match happening {
      :crashed(id) => _ = down.add(id)
      :restarted(id) => {
        _ = down.swap_remove(id)
        restarted_at[id] = at
      }
      :timed_out(id, _) | :repeated(id, _, _) =>
        expect not down.has(id) and at >= (restarted_at.get(id) else 0s) + wait
      :delivered(id, _) | :dropped(id, _) => expect not down.has(id)
      :arrived(envelope) => expect not down.has(envelope.to)
      :missed(envelope) => expect down.has(envelope.to)
      :lost(envelope) => expect not down.has(envelope.from)
      :sent(_) | :withdrew(_) | :too_late(_) | :link_changed(_, _, _) => {}
    }
  }
}

test "in any storm, the trace shows each delivery once, in order and on time" (
  timeout: Timeout,
  steps: List<Step>,
  seed: Int,
) {
  script = Storm(timeout, steps).with_repairs()
  run = play(script, seed)
  var traced = List.filled(run.machines.size, List<(MessageId, Duration)>())
  for (at, happening) in watch(script, seed) {
    if happening is :delivered(id, message) { traced[id].push((message, at)) }
  }

  for id, machine in run.machines {
    expect traced[id].map(((message, _)) => message) == deliveries(run.cluster, id)
    expect traced[id].map(((_, at)) => at) == machine.delivery_times
  }
}
