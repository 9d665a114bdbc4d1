// A kernel's periodic housekeeping, as the user describes it.
import ./units { Length, NodeRange, Ticks }

pub data Chore {
  name: Text,
  period: Length,
  length: Length,
  allowance: Ticks,          // how long after it falls due a run may start
  phase: Ticks? = none,      // when it falls due by each node's clock, or none if that's random
  nodes: NodeRange? = none,  // where it runs, or none for everywhere
  leader: Size? = none,      // the position of an earlier chore, whose windows it's to join
}

pub fn Chore.runs_on(self, node: Int) -> Bool {
  if @nodes is some(range) { range.has(node) } else { true }
}

pub fn Chore.shares_a_node_with(self, other: Chore) -> Bool {
  claim result == any node: u32 { @runs_on(node) and other.runs_on(node) }

  spec first: u32 = max(@nodes?.first else 0, other.nodes?.first else 0)
  prove if @runs_on(first) and other.runs_on(first) {
    any node: u32 { @runs_on(node) and other.runs_on(node) }
  }

  @runs_on_any_of(other.nodes)
}

// As in a chore, none means all nodes.
pub fn Chore.runs_on_any_of(self, nodes: NodeRange?) -> Bool {
  (some(ours), some(theirs)) = (@nodes, nodes) else return true
  ours.first <= theirs.last and theirs.first <= ours.last
}

// Returns a node whose chores take all of its time, so that a job would never finish there.
pub fn overloaded_node(chores: [Chore]) -> Int? {
  // The load only rises where some chore's range begins.
  for chore in chores {
    node = Int(chore.nodes?.first else 0)
    if is_overloaded(chores, node) { return node }
  }

  none
}

// Each share is rounded up to a multiple of 2^-64, so that three thirds count as a full load.
fn is_overloaded(chores: [Chore], node: Int) -> Bool {
  full_load = i128(1 << 32) * (1 << 32)
  var load = i128(0)
  for chore in chores {
    if chore.runs_on(node) {
      load += (full_load * chore.length + chore.period - 1) / chore.period
    }

    if load >= full_load { return true }
  }

  false
}
