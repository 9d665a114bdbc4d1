// A kernel's periodic housekeeping, as the user describes it.
import ./units { Length, NodeRange, Ticks }

pub data Chore {
  name: Text,
  period: Length,
  length: Length,
  allowance: Ticks,      // how long after it falls due a run may start
  phase: Ticks? = none,  // when it falls due by each node's clock, or none if that's random
  nodes: NodeRange,      // where it runs
  leader: Size? = none,  // the position of an earlier chore, whose windows it's to join
}

// All of a node's time. A node's load is the sum of its chores' shares of this.
const full_share = i128(1 << 32) * (1 << 32)

// Returns a node whose chores take all of its time, so that a job would never finish there. It's
// the first node of the earliest chore that begins on such a node.
pub fn overloaded_node(chores: [Chore]) -> Int? {
  // One pass along the nodes finds the loads. Adding up each one afresh would take time for chores
  // squared, which test/overload.sh rules out.
  loads = running_totals(load_changes(chores))

  // The load only rises where some chore's range begins.
  for chore in chores {
    node = Int(chore.nodes.first)
    if loads[node] >= full_share { return node }
  }

  none
}

// From this node on, the load is greater by `share`, which is negative after a range ends.
data LoadChange { node: Int, share: i128 }

// They're in order of their nodes.
fn load_changes(chores: [Chore]) -> List<LoadChange> {
  var changes = List<LoadChange>()
  for chore in chores {
    changes.push(LoadChange { node: chore.nodes.first, share: chore.share() })
    changes.push(LoadChange { node: chore.nodes.last + 1, share: -chore.share() })
  }

  changes.sorted_by(change => change.node)
}

// The load on each node that has a change. If a node has several, the last total is the one kept.
fn running_totals(changes: [LoadChange]) -> Map<Int, i128> {
  var total = i128(0), totals = Map<Int, i128>()
  for change in changes {
    total += change.share
    totals[change.node] = total
  }

  totals
}

// How much of each of its nodes' time a chore takes, out of `full_share`. It's rounded up, so that
// three thirds fill a node. It's at most all of the time, so that any sum of them fits in 128 bits.
fn Chore.share(self) -> i128 { (full_share * min(@length, @period) + @period - 1) / @period }
