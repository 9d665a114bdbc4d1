// A kernel's periodic housekeeping, as the user describes it.
import ./units { Length, NodeRange, Ticks }

pub data Chore {
  name: Text,
  period: Length,
  length: Length,
  allowance: Ticks,      // how long after it falls due a run may start
  phase: Ticks? = none,  // when it falls due by each node's clock, or none if that's random
  nodes: NodeRange,      // where it runs
  leader: Size? = none,  // the position of an earlier chore, whose windows it's to join
}

// All of a node's time. A node's load is the sum of its chores' shares of this.
const full_share = i128(1 << 32) * (1 << 32)

// Returns a node whose chores take all of its time, so that a job would never finish there. It's
// the first node of the earliest chore that begins on such a node.
pub fn overloaded_node(chores: [Chore]) -> Int? {
  claim (result is none) == every node: Int { load_on(chores, node) < full_share }
  claim if result is some(node) { load_on(chores, node) >= full_share }

  // One pass along the nodes finds the loads. Adding up each one afresh would take time for chores
  // squared, which test/overload.sh rules out.
  loads = running_totals(load_changes(chores))

  // The load only rises where some chore's range begins.
  for chore in chores {
    node = Int(chore.nodes.first)
    if loads[node] >= full_share { return node }
  }

  prove every node: Int { load_on(chores, node) < full_share } by {
    first_nodes_suffice(chores, node)
  }

  none
}

// From this node on, the load is greater by `share`, which is negative after a range ends.
data LoadChange { node: Int, share: i128 }

// They're in order of their nodes.
fn load_changes(chores: [Chore]) -> List<LoadChange> {
  claim every node: Int { total_at(result, node) == load_on(chores, node) }

  var changes = List<LoadChange>()
  for chore in chores {
    changes.push(LoadChange { node: chore.nodes.first, share: chore.share() })
    changes.push(LoadChange { node: chore.nodes.last + 1, share: -chore.share() })
  }

  changes.sorted_by(change => change.node)
}

// The load on each node that has a change. If a node has several, the last total is the one kept.
fn running_totals(changes: [LoadChange]) -> Map<Int, i128> {
  proved require changes.map(change => change.node).is_sorted()
  claim every node, total in result { total == total_at(changes, node) }

  var total = i128(0), totals = Map<Int, i128>()
  for done, change in changes {
    invariant every node, load in totals { load == total_at(changes[..done], node) }
    invariant every node, _ in totals {
      every later in changes[done..] { node <= later.node }
    }

    invariant every later in changes[done..] { total == total_at(changes[..done], later.node) }

    total += change.share
    totals[change.node] = total
  }

  totals
}

// How much of each of its nodes' time a chore takes, out of `full_share`. It's rounded up, so that
// three thirds fill a node. It's at most all of the time, so that any sum of them fits in 128 bits.
fn Chore.share(self) -> i128 {
  claim (result - 1) * @period < full_share * min(@length, @period) <= result * @period

  (full_share * min(@length, @period) + @period - 1) / @period
}

spec fn load_on(chores: [Chore], node: Int) -> Int {
  chores.sum(chore => if chore.nodes.has(node) { chore.share() } else { 0 })
}

spec fn total_at(changes: [LoadChange], node: Int) -> Int {
  changes.sum(change => if change.node <= node { change.share } else { 0 })
}

// If no chore's first node is overloaded, then no node is.
proof fn first_nodes_suffice(chores: [Chore], node: Int) {
  require every chore in chores { load_on(chores, chore.nodes.first) < full_share }
  claim load_on(chores, node) < full_share

  if node >= 0 { first_nodes_suffice(chores, node - 1) }
}
