// A kernel's periodic housekeeping, as the user describes it.
import ./units { Length, NodeRange, Ticks }

pub data Chore {
  name: Text,
  period: Length,
  length: Length,
  allowance: Ticks,      // how long after it falls due a run may start
  phase: Ticks? = none,  // when it falls due by each node's clock, or none if that's random
  nodes: NodeRange,      // where it runs
  leader: Size? = none,  // the position of an earlier chore, whose windows it's to join
}

// Returns a node whose chores take all of its time, so that a job would never finish there.
pub fn overloaded_node(chores: [Chore]) -> Int? {
  // Dividing in 128 bits is slow, so it's done once for each chore, and not again for each node.
  loads = chores.map(chore => chore.load())

  // A node's total only rises where some chore's range begins.
  for chore in chores {
    node = Int(chore.nodes.first)
    if fill_a_node(loads.filter(load => load.nodes.has(node))) { return node }
  }

  none
}

const full_share = i128(1 << 32) * (1 << 32)

// How much of each of these nodes' time a chore takes, out of `full_share`.
data Load { nodes: NodeRange, share: i128 }

// The share is rounded up, so that three thirds fill a node.
fn Chore.load(self) -> Load {
  Load { nodes: @nodes, share: (full_share * @length + @period - 1) / @period }
}

fn fill_a_node(loads: [Load]) -> Bool {
  var total = i128(0)
  for load in loads {
    total += load.share
    if total >= full_share { return true }
  }

  false
}
