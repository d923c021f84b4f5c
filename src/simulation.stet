// Plays a scenario against a cluster in simulated time. The same seed always gives the same run.
import ./cluster { Cluster, Ticket, Work }
import ./network { Network }
import ./protocol { Envelope, MessageId, NodeId }
import ./scenario { Action, Link, Scenario }

type Job =
  | act(Action)
  | arrive(Ticket, is_last_copy: Bool)
  | time_out(NodeId, MessageId, crashes: Size)

// Jobs that are due at the same time run in the order that they were scheduled.
data Scheduled { at: Duration, sequence: Size, job: Job }

fn is_sooner(a: Scheduled, b: Scheduled) -> Bool { (a.at, a.sequence) < (b.at, b.sequence) }

pub type Happening =
  | sent(MessageId)
  | crashed(NodeId)
  | restarted(NodeId)
  | link_changed(NodeId, NodeId, Link)
  | arrived(Envelope)
  | lost(Envelope)
  | missed(Envelope)  // It came while its node was down.
  | timed_out(NodeId, MessageId)
  | delivered(NodeId, MessageId)

// What the simulation knows about a node, and the node itself doesn't.
pub data Machine {
  is_down: Bool = false,
  crashes: Size = 0,                    // A timer that was set before the latest crash never fires.
  delivery_times: List<Duration> = [],  // One for each delivery in its ledger.
}

pub type Simulation {
  pub readonly cluster: Cluster,
  pub readonly network: Network,
  pub readonly machines: List<Machine>,
  pub readonly now: Duration = 0s,
  timeout: Duration,
  agenda: Heap<Scheduled> = Heap(),
  next_sequence: Size = 0,
  happenings: List<Happening> = [],  // Those of the job that's running.
}

pub fn Simulation.new(scenario: Scenario, seed: Int) -> Simulation {
  var simulation = Simulation {
    cluster: Cluster.new(scenario.members.size),
    network: Network.new(scenario.conditions, seed),
    machines: List.filled(scenario.members.size, Machine {}),
    timeout: scenario.timeout,
  }

  for event in scenario.events { simulation.schedule(event.at, :act(event.action)) }
  simulation
}

// Nodes never give up, so a run with a district that stays down has to be stopped. This leaves time
// for a hundred retries after the last event.
pub fn default_end(scenario: Scenario) -> Duration {
  var longest_delay = scenario.conditions.most_delay
  for event in scenario.events {
    if event.action is :set_link(_, _, :slow(delay)) { longest_delay = max(longest_delay, delay) }
  }

  (scenario.events.last()?.at else 0s) + (scenario.timeout + longest_delay) * 100
}

// Runs everything that's due up to and including `end`.
pub fn Simulation.run_until(edit self, end: Duration) {
  @watch_until(end, (_, _) => {})
}

// Does the same, and tells `observe` what happens and when.
pub fn Simulation.watch_until<E>(
  edit self,
  end: Duration,
  observe: fn(Duration, Happening) fails E,
) {
  while @agenda.peek() is some(next) and next.at <= end {
    due = @agenda.pop(is_sooner) else panic("it was just peeked at")
    @now = due.at
    match due.job {
      :act(action) => @act(action)
      :arrive(ticket, is_last_copy) => @arrive(ticket, is_last_copy)
      :time_out(id, message, crashes) => if crashes == @machines[id].crashes {
        @time_out(id, message)
      }
    }

    for happening in @happenings { observe(@now, happening) }
    @happenings.clear()
  }

  @now = max(@now, end)
}

// Returns true if nothing more can happen, however long it runs.
pub fn Simulation.is_over(self) -> Bool { @agenda.is_empty() }

fn Simulation.act(edit self, action: Action) {
  match action {
    :cover(sender, to, text) => {
      @happenings.push(:sent(@cluster.messages.size))

      // allow(slow-guard): a message only has a few districts.
      @follow(sender, @cluster.send(sender, to, text))
    }
    :cancel(sender, request) => {
      @happenings.push(:sent(@cluster.messages.size))
      @follow(sender, @cluster.cancel(sender, request))
    }
    :crash(id) => {
      @happenings.push(:crashed(id))
      @machines[id].is_down = true
      @machines[id].crashes += 1
    }
    :restart(id) => {
      @happenings.push(:restarted(id))
      @machines[id].is_down = false
      @follow(id, @cluster.restart(id))
    }
    :set_link(a, b, link) => {
      @happenings.push(:link_changed(a, b, link))
      @network.set_link(a, b, link)
    }
  }
}

fn Simulation.arrive(edit self, ticket: Ticket, is_last_copy: Bool) {
  envelope = @cluster.in_flight[ticket]
  to = envelope.to
  if @machines[to].is_down {
    @happenings.push(:missed(envelope))
  } else {
    @happenings.push(:arrived(envelope))
    @follow(to, @cluster.arrive(ticket))
    @note_deliveries(to)
  }

  if is_last_copy { @cluster.discard(ticket) }
}

fn Simulation.note_deliveries(edit self, id: NodeId) {
  edit times = @machines[id].delivery_times
  for (_, message) in @cluster.nodes[id].ledger.delivered[times.size..] {
    @happenings.push(:delivered(id, message))
    times.push(@now)
  }
}

fn Simulation.time_out(edit self, id: NodeId, message: MessageId) {
  work = @cluster.time_out(id, message)
  if not work.tickets.is_empty() { @happenings.push(:timed_out(id, message)) }
  @follow(id, work)
}

fn Simulation.follow(edit self, id: NodeId, work: Work) {
  for ticket in work.tickets { @carry(ticket) }
  for message in work.timers {
    @schedule(@now + @timeout, :time_out(id, message, @machines[id].crashes))
  }
}

fn Simulation.carry(edit self, ticket: Ticket) {
  envelope = @cluster.in_flight[ticket]
  delays = @network.delays(envelope.from, envelope.to)
  if delays.is_empty() {
    @happenings.push(:lost(envelope))
    @cluster.discard(ticket)
  }

  for index, delay in delays {
    @schedule(@now + delay, :arrive(ticket, index == delays.size - 1))
  }
}

fn Simulation.schedule(edit self, at: Duration, take job: Job) {
  @agenda.push(Scheduled { at, sequence: @next_sequence, job }, is_sooner)
  @next_sequence += 1
}
