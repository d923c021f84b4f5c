// Decides what becomes of each envelope: whether it's lost or repeated, and how long it takes.
import random
import ./protocol { NodeId }
import ./scenario { Conditions, Link, Percent }

pub type Network {
  conditions: Conditions,
  rng: random.Rng,
  links: Map<(NodeId, NodeId), Link> = Map(),
}

pub fn Network.new(conditions: Conditions, seed: Int) -> Network {
  Network { conditions, rng: random.new(seed) }
}

fn ends(a: NodeId, b: NodeId) -> (NodeId, NodeId) { (min(a, b), max(a, b)) }

pub fn Network.set_link(edit self, a: NodeId, b: NodeId, link: Link) { @links[ends(a, b)] = link }
pub fn Network.link(self, a: NodeId, b: NodeId) -> Link { @links.get(ends(a, b)) else :normal }

// Returns the delay of each copy that will arrive, soonest first.
pub fn Network.delays(edit self, from: NodeId, to: NodeId) -> List<Duration> {
  claim every delay in result { delay >= 0s }

  if from == to { return [0s] }  // What a node tells itself never goes on the network.
  if @happens(@conditions.loss) { return [] }

  copies = if @happens(@conditions.duplicates) { 2 } else { 1 }
  match @link(from, to) {
    :normal => List.filled_by(copies, _ => @random_delay()).sorted()
    :slow(delay) => List<Duration>.filled(copies, delay)
    :cut => []
  }
}

fn Network.happens(edit self, chance: Percent) -> Bool { @rng.below(100) < chance }

// This moves in whole milliseconds if those cover the range, to keep the printed times short.
fn Network.random_delay(edit self) -> Duration {
  spread = @conditions.most_delay - @conditions.least_delay
  step = if spread.round_down(1ms) == spread { 1ms } else { 1us }
  @conditions.least_delay + step * @rng.between(0, spread / step)
}
