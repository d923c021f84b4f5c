// Plays a scenario against a cluster in simulated time. The same seed always gives the same run.
import ./cluster { Cluster, Ticket, Work }
import ./network { Network }
import ./protocol { Envelope, MessageId, NodeId, Outcome }
import ./scenario { Action, Link, Scenario, Span }

type Job =
  | act(Action)
  | arrive(Ticket, is_last_copy: Bool)
  | time_out(NodeId, MessageId, crashes: Size)

// Jobs that are due at the same time run in the order that they were scheduled.
data Scheduled { at: Duration, sequence: Size, job: Job }

fn is_sooner(a: Scheduled, b: Scheduled) -> Bool { (a.at, a.sequence) < (b.at, b.sequence) }

pub type Happening =
  | sent(MessageId)
  | withdrew(MessageId)
  | too_late(MessageId)  // Its sender would have withdrawn it, but knew the outcome.
  | crashed(NodeId)
  | restarted(NodeId)
  | link_changed(NodeId, NodeId, Link)
  | arrived(Envelope)
  | lost(Envelope)
  | missed(Envelope)                      // It came while its node was down.
  | timed_out(NodeId, MessageId)          // It asks around.
  | repeated(NodeId, MessageId, Outcome)  // It timed out, and repeats that.
  | dropped(NodeId, MessageId)
  | delivered(NodeId, MessageId)

// What the simulation knows about a node, and the node itself doesn't.
pub data Machine {
  is_down: Bool = false,
  crashes: Size = 0,                    // A timer that was set before the latest crash never fires.
  delivery_times: List<Duration> = [],  // One for each delivery in its ledger.
  drops: Size = 0,                      // How many of its ledger's drops have been traced.
}

pub type Simulation {
  pub readonly cluster: Cluster,
  pub readonly network: Network,
  pub readonly machines: List<Machine>,
  pub readonly now: Duration = 0s,
  timeout: Span,
  agenda: Heap<Scheduled> = Heap(),
  next_sequence: Size = 0,
  happenings: List<Happening> = [],  // Those of the job that's running.
}
  // This isn't a claim on the fields, since it's false in the middle of a job.
  claim every pub method {
    if (old self).keeps_timers() { @keeps_timers() }
  }

  // Nothing in a run, such as a crash, takes back a proposal or a delivery, or changes the timeout.
  claim every method {
    @cluster.history().extends((old @cluster).history()) and @timeout == old @timeout
  }

// Each node that's running has a timer for every message that it holds with no outcome, is
// collecting proposals or seals for or is repeating.
pub spec fn Simulation.keeps_timers(self) -> Bool { @keeps_timers_during(none) }

// The same, except that the job that's running may be one of those timers.
spec fn Simulation.keeps_timers_during(self, job: Job?) -> Bool {
  @runs_on_time()
    and @machines.size == @cluster.nodes.size
    and every id: NodeId, message: MessageId {
      if @cluster.needs_timer(id, message) and not @machines[id].is_down {
        @has_timer(id, message) or job == :time_out(id, message, @machines[id].crashes)
      }
    }
}

// It was set since the node's latest crash, and is due within one timeout.
pub spec fn Simulation.has_timer(self, id: NodeId, message: MessageId) -> Bool {
  @machines.get(id) is some(machine) and any due in @agenda.items() {
    due.job == :time_out(id, message, machine.crashes) and due.at <= @now + @timeout
  }
}

// The clock never passes a job that hasn't run.
spec fn Simulation.runs_on_time(self) -> Bool {
  is_heap(@agenda.items(), is_sooner) and every due in @agenda.items() { due.at >= @now }
}

// All that has changed is that jobs were added, and the network has taken some envelopes.
spec fn Simulation.only_adds_jobs(self, earlier: Simulation) -> Bool {
  identical(@cluster.nodes, earlier.cluster.nodes)
    and identical(@machines, earlier.machines)
    and @now == earlier.now
    and @timeout == earlier.timeout
    and (if earlier.runs_on_time() { @runs_on_time() })
    and every due in earlier.agenda.items() { @agenda.items().has(due) }
}

pub fn Simulation.new(scenario: Scenario, seed: Int) -> Simulation {
  claim result.keeps_timers() and result.timeout == scenario.timeout

  var simulation = Simulation {
    cluster: Cluster.new(scenario.members.size),
    network: Network.new(scenario.conditions, seed),
    machines: List.filled(scenario.members.size, Machine {}),
    timeout: scenario.timeout,
  }

  for event in scenario.events {
    invariant simulation.keeps_timers() and simulation.now == 0s

    simulation.schedule(event.at, :act(event.action))
  }

  simulation
}

// Nodes never give up, so a run with a district that stays down has to be stopped. This leaves time
// for a hundred retries after the last event.
pub fn default_end(scenario: Scenario) -> Duration {
  var longest_delay = scenario.conditions.most_delay
  for event in scenario.events {
    if event.action is :set_link(_, _, :slow(delay)) { longest_delay = max(longest_delay, delay) }
  }

  (scenario.events.last()?.at else 0s) + (scenario.timeout + longest_delay) * 100
}

// Runs everything that's due up to and including `end`.
pub fn Simulation.run_until(edit self, end: Duration) {
  @watch_until(end, (_, _) => {})
}

// Does the same, and tells `observe` what happens and when.
pub fn Simulation.watch_until<E>(
  edit self,
  end: Duration,
  observe: fn(Duration, Happening) fails E,
) {
  claim if succeeds { @now >= end }

  while @agenda.peek() is some(next) and next.at <= end {
    invariant if (old self).keeps_timers() { @keeps_timers() }

    @run_job(@take_next_job())
    for happening in @happenings { observe(@now, happening) }
    @happenings.clear()
  }

  @wait_until(end)
}

fn Simulation.take_next_job(edit self) -> Job {
  claim if (old self).keeps_timers() { @keeps_timers_during(result) }

  due = @agenda.pop(is_sooner) else panic("the caller has peeked at it")
  @now = due.at
  due.job
}

fn Simulation.run_job(edit self, job: Job) {
  claim if (old self).keeps_timers_during(job) { @keeps_timers() }

  match job {
    :act(action) => @act(action)
    :arrive(ticket, is_last_copy) => @arrive(ticket, is_last_copy)
    :time_out(id, message, crashes) => if crashes == @machines[id].crashes {
      @time_out(id, message)
    }
  }
}

fn Simulation.wait_until(edit self, end: Duration) {
  proved require @agenda.items().is_empty() or @agenda.items()[0].at > end

  claim @now >= end
  claim if (old self).keeps_timers() { @keeps_timers() }

  @now = max(@now, end)
}

// Returns true if nothing more can happen, however long it runs.
pub fn Simulation.is_over(self) -> Bool { @agenda.is_empty() }

fn Simulation.act(edit self, action: Action) {
  claim if (old self).keeps_timers() { @keeps_timers() }

  match action {
    :cover(sender, to, text) => {
      @happenings.push(:sent(@cluster.messages.size))

      // allow(slow-guard): a message only has a few districts.
      @follow(sender, @cluster.send(sender, to, text))
    }
    :cancel(sender, request, to) => {
      @happenings.push(:sent(@cluster.messages.size))

      // allow(slow-guard): a message only has a few districts.
      @follow(sender, @cluster.cancel(sender, request, to))
    }
    :withdraw(sender, message) => @withdraw(sender, message)
    :crash(id) => {
      @happenings.push(:crashed(id))
      @machines[id].is_down = true
      @machines[id].crashes += 1
    }
    :restart(id) => {
      @happenings.push(:restarted(id))
      @machines[id].is_down = false
      @follow(id, @cluster.restart(id))
    }
    :set_link(a, b, link) => {
      @happenings.push(:link_changed(a, b, link))
      @network.set_link(a, b, link)
    }
  }
}

fn Simulation.withdraw(edit self, sender: NodeId, message: MessageId) {
  claim if (old self).keeps_timers() { @keeps_timers() }

  work = @cluster.withdraw(sender, message)
  @happenings.push(if work.tickets.is_empty() { :too_late(message) } else { :withdrew(message) })
  @follow(sender, work)
}

fn Simulation.arrive(edit self, ticket: Ticket, is_last_copy: Bool) {
  claim if (old self).keeps_timers() { @keeps_timers() }

  envelope = @cluster.in_flight[ticket]
  to = envelope.to
  if @machines[to].is_down {
    @happenings.push(:missed(envelope))
  } else {
    @happenings.push(:arrived(envelope))
    @follow(to, @cluster.arrive(ticket))

    // The new timers cover whatever the envelope brought. Saying so here keeps the search short.
    prove if (old self).keeps_timers() { @keeps_timers() }
    @note_drops(to)
    @note_deliveries(to)
  }

  if is_last_copy { @cluster.discard(ticket) }
}

fn Simulation.note_drops(edit self, id: NodeId) {
  claim if (old self).keeps_timers() { @keeps_timers() }

  dropped = @cluster.nodes[id].ledger.dropped
  for at in @machines[id].drops..dropped.size { @happenings.push(:dropped(id, dropped.key_at(at))) }
  @machines[id].drops = dropped.size
}

fn Simulation.note_deliveries(edit self, id: NodeId) {
  claim if (old self).keeps_timers() { @keeps_timers() }

  edit times = @machines[id].delivery_times
  for (_, message) in @cluster.nodes[id].ledger.delivered[times.size..] {
    @happenings.push(:delivered(id, message))
    times.push(@now)
  }
}

fn Simulation.time_out(edit self, id: NodeId, message: MessageId) {
  claim if (old @machines).get(id) is some(machine)
      and (old self).keeps_timers_during(:time_out(id, message, machine.crashes)) {
    @keeps_timers()
  }

  work = @cluster.time_out(id, message)
  if @cluster.nodes[id].coordinator.repeat(message) is some(repeat) {
    @happenings.push(:repeated(id, message, repeat.outcome))
  } else if not work.tickets.is_empty() {
    @happenings.push(:timed_out(id, message))
  }

  @follow(id, work)
}

fn Simulation.follow(edit self, id: NodeId, work: Work) {
  claim @only_adds_jobs(old self)
  claim every message in work.timers { @has_timer(id, message) }

  for ticket in work.tickets { @carry(ticket) }

  for message in work.timers {
    @schedule(@now + @timeout, :time_out(id, message, @machines[id].crashes))
  }
}

fn Simulation.carry(edit self, ticket: Ticket) {
  claim @only_adds_jobs(old self)

  envelope = @cluster.in_flight[ticket]
  delays = @network.delays(envelope.from, envelope.to)
  if delays.is_empty() {
    @happenings.push(:lost(envelope))
    @cluster.discard(ticket)
  }

  for index, delay in delays {
    @schedule(@now + delay, :arrive(ticket, index == delays.size - 1))
  }
}

fn Simulation.schedule(edit self, at: Duration, take job: Job) {
  proved require at >= @now

  claim @only_adds_jobs(old self)
  claim any due in @agenda.items() { due.at == at and due.job == old job }

  @agenda.push(Scheduled { at, sequence: @next_sequence, job }, is_sooner)
  @next_sequence += 1
}
