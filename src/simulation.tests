import ./checks { deliveries, expect_finished, expect_safe }
import ./parser

const cast = "districts north east west south\ndispatchers ana ben\ndelay 10ms\n"
const north: NodeId = 0
const east: NodeId = 1
const west: NodeId = 2

fn play(script: Str, seed: Int = 1) -> Simulation {
  scenario = parser.parse(cast + script)
  var simulation = Simulation.new(scenario, seed)
  simulation.run_until(default_end(scenario))
  expect_safe(simulation.cluster)
  simulation
}

// When north, east and west delivered, in milliseconds.
fn Simulation.times(self) -> List<List<Int>> {
  @machines[..3].map(machine => machine.delivery_times.map(at => at.ms()))
}

test "a message takes three delays: the question, the proposal and the final timestamp" {
  run = play("at 5ms cover m1 from ana to north east")
  expect run.times() == [[35], [35], []]
  expect run.is_over() and run.cluster.in_flight.is_empty()
}

test "a district passes on a message whose sender reached only it, and died" {
  run = play("at 0s cut ana east\nat 0s cover m1 from ana to north east\nat 1ms crash ana")
  expect run.times() == [[530], [540], []] and run.is_over()
}

test "a final timestamp that only one district got is found by the other" {
  run = play("at 0s cover m1 from ana to north east\nat 15ms cut ana east\nat 21ms crash ana")
  expect run.times() == [[30], [530], []]
}

test "a message that reached nobody dies with its sender" {
  run = play("at 0s cut ana north\nat 0s cover m1 from ana to north\nat 1ms crash ana")
  expect run.times() == [[], [], []] and run.is_over()
}

test "a district that restarts catches up, and delivers nothing again" {
  run = play("""
    at 0s    cover m1 from ana to north east
    at 100ms cover m2 from ana to north east
    at 115ms crash east
    at 1s    restart east
    """)
  expect run.times() == [[30, 130], [30, 1520], []]
  expect deliveries(run.cluster, east) == [0, 1]
}

test "a district that stays down holds up only the districts that share a message with it" {
  run = play("""
    at 0s  crash west
    at 0s  cover m1 from ana to north west
    at 1s  cover m2 from ben to north east
    """)
  expect run.times() == [[], [1030], []] and not run.is_over()
  expect run.cluster.nodes[north].ledger.blocker() == 0
  expect run.cluster.nodes[north].ledger.entries[1].final == 2
  expect run.cluster.nodes[west].ledger.entries.is_empty()
}

test "a cancellation that arrives first is still delivered after its request" {
  run = play("""
    at 0s  slow ana north 5s
    at 0s  slow ana east 5s
    at 0s  cover m1 from ana to north east
    at 1ms cancel m1 from ben as c1
    """)
  expect deliveries(run.cluster, north) == [0, 1] and deliveries(run.cluster, east) == [0, 1]
  expect run.times() == [[531, 531], [531, 531], []]
}

test "a run lasts long enough for a very slow link" {
  run = play("timeout 1s\nat 0s slow ana north 10m\nat 0s cover m1 from ana to north")
  expect run.times() == [[601_000], [], []]
}

test "a run includes what's due at its end, and can be carried on" {
  var run = Simulation.new(parser.parse(cast + "at 0s cover m1 from ana to north"), 1)
  run.run_until(29ms)
  expect run.times() == [[], [], []] and run.now == 29ms
  run.run_until(30ms)
  expect run.times() == [[30], [], []]
}

type Name = north | east | west | ana | ben

table Group  | names: Str {
  north_east | "north east"
  east_west  | "east west"
  west_north | "west north"
  all_three  | "north east west"
}

type Step = cover(from_ana: Bool, Group) | crash_or_restart(Name) | cut(Name, Name) | wait(u8)

// Writes a stormy script that never addresses south. In the end the links are mended and the
// districts are restarted, but a dispatcher that's down stays down.
fn storm(steps: [Step]) -> Text {
  var script = "delay 1ms 200ms\nloss 20%\nduplicates 20%\n", now = 0, down = Set<Name>()
  for index, step in steps {
    match step {
      :cover(from_ana, group) => {
        sender: Name = if from_ana { :ana } else { :ben }
        if down.has(sender) { continue }
        script += "at {now}ms cover m{index} from {sender.name} to {group.names}\n"
      }
      :crash_or_restart(node) => {
        was_down = down.swap_remove(node)
        if not was_down { _ = down.add(node) }
        script += "at {now}ms {if was_down { "restart" } else { "crash" }} {node.name}\n"
      }
      :cut(a, b) => if a != b { script += "at {now}ms cut {a.name} {b.name}\n" }
      :wait(ms) => now += ms
    }
  }

  for step in steps {
    if step is :cut(a, b) and a != b { script += "at {now}ms mend {a.name} {b.name}\n" }
  }

  for node in down {
    if node is not (:ana | :ben) { script += "at {now}ms restart {node.name}\n" }
  }

  script
}

test "after any storm, whatever was heard is delivered everywhere" (steps: List<Step>, seed: Int) {
  run = play(storm(steps), seed)
  expect_finished(run.cluster)
  expect run.is_over() and run.cluster.in_flight.is_empty()
}

test "the death of a district that's never addressed changes nothing" (
  steps: List<Step>,
  seed: Int,
) {
  with_south = play(storm(steps), seed)
  without_south = play("at 0s crash south\n" + storm(steps), seed)
  expect with_south.times() == without_south.times()
  for id in [north, east, west] {
    expect deliveries(with_south.cluster, id) == deliveries(without_south.cluster, id)
  }
}
