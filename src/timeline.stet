// Puts what happens during a run into words, for --trace.
import time
import ./protocol { Envelope, MessageId, NodeId }
import ./scenario { Link, Scenario }
import ./simulation { Happening }

pub fn line(scenario: Scenario, at: Duration, happening: Happening) -> Text {
  "{time.format_duration(at).pad_start(8)}  {describe(scenario, happening)}\n"
}

fn describe(scenario: Scenario, happening: Happening) -> Text {
  match happening {
    :sent(id) => by_sender(scenario, "sends", id)
    :withdrew(id) => by_sender(scenario, "withdraws", id)
    :too_late(id) => by_sender(scenario, "is too late to withdraw", id)
    :crashed(id) => "{scenario.node_name(id)} crashes"
    :restarted(id) => "{scenario.node_name(id)} restarts"
    :link_changed(a, b, link) =>
      "the link between {scenario.node_name(a)} and {scenario.node_name(b)} {describe_link(link)}"
    :arrived(envelope) => describe_envelope(scenario, envelope)
    :lost(envelope) => "{describe_envelope(scenario, envelope)} (lost)"
    :missed(envelope) =>
      "{describe_envelope(scenario, envelope)} ({scenario.node_name(envelope.to)} is down)"
    :timed_out(id, message) => on_timeout(scenario, id, message, "asks around")
    :repeated(id, message, :final(_)) =>
      on_timeout(scenario, id, message, "repeats the final timestamp")
    :repeated(id, message, :withdrawn(_)) =>
      on_timeout(scenario, id, message, "repeats the withdrawal")
    :dropped(id, message) => "{scenario.node_name(id)} drops {scenario.message_name(message)}"
    :delivered(id, message) => "{scenario.node_name(id)} delivers {scenario.message_name(message)}"
  }
}

fn by_sender(scenario: Scenario, verb: Str, id: MessageId) -> Text {
  "{scenario.node_name(scenario.labels[id].sender)} {verb} {scenario.message_name(id)}"
}

fn on_timeout(scenario: Scenario, id: NodeId, message: MessageId, deed: Str) -> Text {
  "{scenario.node_name(id)} times out on {scenario.message_name(message)}, and {deed}"
}

fn describe_link(link: Link) -> Text {
  match link {
    :normal => "is mended"
    :slow(delay) => "takes {time.format_duration(delay)}"
    :cut => "is cut"
  }
}

fn describe_envelope(scenario: Scenario, envelope: Envelope) -> Text {
  name = scenario.message_name(envelope.packet.message_id())
  contents = match envelope.packet {
    :ask(_) => "ask about {name}"
    :proposal(_, proposal) => "propose {proposal} for {name}"
    :seal(_) => "seal {name}"
    :sealed(_, told) => "sealed {name}, told {told.map(id => scenario.node_name(id)).join(" and ")}"
    :outcome(_, :final(final)) => "final {final} for {name}"
    :outcome(_, :withdrawn(_)) => "withdrawn {name}"
    :confirm(_) => "confirm {name}"
  }

  "{scenario.node_name(envelope.from)} -> {scenario.node_name(envelope.to)}: {contents}"
}
