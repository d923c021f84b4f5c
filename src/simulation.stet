// Plays a scenario against a cluster in simulated time. The same seed always gives the same run.
import ./cluster { Cluster, Ticket, Work }
import ./network { Network }
import ./protocol { MessageId, NodeId }
import ./scenario { Action, Scenario }

type Job =
  | act(Action)
  | arrive(Ticket, is_last_copy: Bool)
  | time_out(NodeId, MessageId, crashes: Size)

// Jobs that are due at the same time run in the order that they were scheduled.
data Scheduled { at: Duration, sequence: Size, job: Job }

fn is_sooner(a: Scheduled, b: Scheduled) -> Bool { (a.at, a.sequence) < (b.at, b.sequence) }

// What the simulation knows about a node, and the node itself doesn't.
pub data Machine {
  is_down: Bool = false,
  crashes: Size = 0,                    // A timer that was set before the latest crash never fires.
  delivery_times: List<Duration> = [],  // One for each delivery in its ledger.
}

pub type Simulation {
  pub readonly cluster: Cluster,
  pub readonly network: Network,
  pub readonly machines: List<Machine>,
  pub readonly now: Duration = 0s,
  timeout: Duration,
  agenda: Heap<Scheduled> = Heap(),
  next_sequence: Size = 0,
}

pub fn Simulation.new(scenario: Scenario, seed: Int) -> Simulation {
  var simulation = Simulation {
    cluster: Cluster.new(scenario.members.size),
    network: Network.new(scenario.conditions, seed),
    machines: List.filled(scenario.members.size, Machine {}),
    timeout: scenario.timeout,
  }

  for event in scenario.events { simulation.schedule(event.at, :act(event.action)) }
  simulation
}

// Nodes never give up, so a run with a district that stays down has to be stopped. This leaves time
// for a hundred retries after the last event.
pub fn default_end(scenario: Scenario) -> Duration {
  var longest_delay = scenario.conditions.most_delay
  for event in scenario.events {
    if event.action is :set_link(_, _, :slow(delay)) { longest_delay = max(longest_delay, delay) }
  }

  (scenario.events.last()?.at else 0s) + (scenario.timeout + longest_delay) * 100
}

// Runs everything that's due up to and including `end`.
pub fn Simulation.run_until(edit self, end: Duration) {
  while @agenda.peek() is some(next) and next.at <= end {
    due = @agenda.pop(is_sooner) else panic("it was just peeked at")
    @now = due.at
    match due.job {
      :act(action) => @act(action)
      :arrive(ticket, is_last_copy) => @arrive(ticket, is_last_copy)
      :time_out(id, message, crashes) => if crashes == @machines[id].crashes {
        @follow(id, @cluster.time_out(id, message))
      }
    }
  }

  @now = max(@now, end)
}

// Returns true if nothing more can happen, however long it runs.
pub fn Simulation.is_over(self) -> Bool { @agenda.is_empty() }

fn Simulation.act(edit self, action: Action) {
  match action {
    :cover(sender, to, text) => @follow(sender, @cluster.send(sender, to, text))
    :cancel(sender, request) => @follow(sender, @cluster.cancel(sender, request))
    :crash(id) => {
      @machines[id].is_down = true
      @machines[id].crashes += 1
    }
    :restart(id) => {
      @machines[id].is_down = false
      @follow(id, @cluster.restart(id))
    }
    :set_link(a, b, link) => @network.set_link(a, b, link)
  }
}

fn Simulation.arrive(edit self, ticket: Ticket, is_last_copy: Bool) {
  to = @cluster.in_flight[ticket].to
  if not @machines[to].is_down {
    @follow(to, @cluster.arrive(ticket))
    @machines[to].delivery_times.grow_to(@cluster.nodes[to].ledger.delivered.size, @now)
  }

  if is_last_copy { @cluster.discard(ticket) }
}

fn Simulation.follow(edit self, id: NodeId, work: Work) {
  for ticket in work.tickets { @carry(ticket) }
  for message in work.timers {
    @schedule(@now + @timeout, :time_out(id, message, @machines[id].crashes))
  }
}

fn Simulation.carry(edit self, ticket: Ticket) {
  envelope = @cluster.in_flight[ticket]
  delays = @network.delays(envelope.from, envelope.to)
  if delays.is_empty() { @cluster.discard(ticket) }
  for index, delay in delays {
    @schedule(@now + delay, :arrive(ticket, index == delays.size - 1))
  }
}

fn Simulation.schedule(edit self, at: Duration, take job: Job) {
  @agenda.push(Scheduled { at, sequence: @next_sequence, job }, is_sooner)
  @next_sequence += 1
}
